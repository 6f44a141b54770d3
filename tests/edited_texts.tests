// Checks that an edited text only loads if it describes a tree that the calls could have built.

import inherit { ListId, Refusal, Tree }

const changes: List<Text> = [`{"added":0}`, `{"replaced":0}`, `{"orphaned":0}`, `"removed"`]

// Every way to write three levels that only name item 0 is tried. Item 1 is just something to move
// item 0 past.
test "a small tree loads just if calls can build it" {
  set_time_limit(120s)
  var loadable = Set<Text>()
  for base in all_lists("") {
    if not loads(text_of([base])) { continue }
    for region in all_lists(`"parent":0,`) {
      if not loads(text_of([base, region])) { continue }
      for branch in all_lists(`"parent":1,`) {
        text = text_of([base, region, branch])
        if loads(text) { loadable.add(text) }
      }
    }
  }

  built = Set.of(all_built().filter(text => not text.contains(`"item":1`)).keys())
  expect loadable.difference(built).keys() == [] and built.difference(loadable).keys() == []
}

fn loads(text: Str) -> Bool {
  tree = Tree<Int>.load(text) catch :impossible_tree(_, _) { return false }
  expect tree.save() == text
  true
}

fn text_of(lists: [Text]) -> Text {
  `{"version":1,"items_made":2,"lists":[` + lists.join(",") + "]}"
}

fn all_lists(parent: Str) -> List<Text> {
  rows = ["", `{"at":0,"item":0}`]
  var lists = List<Text>()
  for change in changes.map(kind => "\{\"item\":0,\"change\":{kind}}") + [""] {
    for skipped in rows {
      for placed in rows {
        lists.push(
          "\{{parent}\"skipped\":[{skipped}],\"placed\":[{placed}],\"changes\":[{change}]}"
        )
      }
    }
  }

  lists
}

// Returns the text of every tree that calls can build from three levels of two items.
fn all_built() -> Set<Text> {
  var first = Tree<Int>.new([0, 0])
  region = first.derive(first.base())
  lists = [first.base(), region, first.derive(region)]
  var seen = Set.of([first.save()]), pending: List<Tree<Int>> = [first]
  while pending.pop() is some(tree) {
    for next in lists.flat_map(list => after_each_call(tree, list)) {
      text = next.save()
      if seen.has(text) { continue }
      seen.add(text)
      pending.push(next)
    }
  }

  seen
}

fn after_each_call(tree: Tree<Int>, list: ListId) -> List<Tree<Int>> {
  var trees = List<Tree<Int>>()
  for at in 0..tree.size(list) {
    is_item_0 = tree.item_at(list, at) == tree.item_numbered(0)
    if is_item_0 or list == tree.base() { add(edit trees, tree, next => _ = next.remove(list, at)) }
    if is_item_0 {
      add(edit trees, tree, next => next.replace(list, at, 0))
      add(edit trees, tree, next => next.move(list, at, 1 - at))
    }
  }

  for override in tree.overrides(list) {
    add(edit trees, tree, next => _ = next.revert(override))
    add(edit trees, tree, next => _ = next.promote(override))
    add(edit trees, tree, next => next.keep(override))
  }

  trees
}

// Adds the tree that a call leaves, unless it's refused.
fn add(edit trees: List<Tree<Int>>, tree: Tree<Int>, call: fn(edit Tree<Int>) fails Refusal) {
  var next = copy tree
  call(edit next) catch _ { return }
  trees.push(next)
}
