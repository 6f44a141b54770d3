// The lists that the examples in this folder start from. Each item is one letter, so that a list
// can be written as a word.

import inherit { Kind, ListId, Override, Tree }

// Returns a tree, its base, a list that's derived from the base, and one that's derived from that.
pub fn three_levels(letters: Str) -> (Tree<Char>, ListId, ListId, ListId) {
  var tree = Tree<Char>.new(letters.char_list())
  company = tree.base()
  region = tree.derive(company)
  branch = tree.derive(region)
  (tree, company, region, branch)
}

pub fn word(tree: Tree<Char>, list: ListId) -> Text {
  tree.values(list).map(letter => "{letter}").join("")
}

// Returns each override of a list as its kind and its item's letter.
pub fn differences(tree: Tree<Char>, list: ListId) -> List<(Kind, Char)> {
  tree.overrides(list).map(override => {
    letter = tree.value_of(list, override.item) else panic("an override's item has a value")
    (override.kind, letter)
  })
}

// Returns the first of a list's overrides that's of this kind.
pub fn first_override(tree: Tree<Char>, list: ListId, kind: Kind) -> Override {
  tree.overrides(list).first_where(override => override.kind == kind)
    else panic("there's no {kind}")
}

// Returns what each of these lists reads, with a space between them.
pub fn words(tree: Tree<Char>, lists: [ListId]) -> Text {
  lists.map(list => word(tree, list)).join(" ")
}
