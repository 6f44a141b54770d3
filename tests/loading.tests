import inherit { Origin, Tree }
import json { Json }

import ./lists { differences, first_override, three_levels, word, words }

fn reloaded<T: Owned + Copy + Json>(tree: Tree<T>) -> Tree<T> { Tree<T>.load(tree.save()) }

test "a loaded tree reads as it did, and its additions are attached as they were" {
  var (tree, company, region, branch) = three_levels("abc")
  tree.insert(branch, 1, 'x')
  tree.replace(region, 1, 'R')
  tree.move(branch, 3, 0)
  text = tree.save()
  tree = Tree<Char>.load(text)
  expect words(tree, [company, region, branch]) == "abc aRc caxR"
  expect tree.origin(branch, 0) == Origin { added_in: company, moved_in: branch }
  expect tree.origin(branch, 2) == Origin { added_in: branch }
  expect tree.origin(branch, 3) == Origin { added_in: company, replaced_in: region }
  expect tree.save() == text

  tree.move(company, 0, 1)
  expect word(tree, branch) == "cRax"
  tree = reloaded(tree)
  _ = tree.remove(company, 1)
  expect word(tree, branch) == "cRx"
}

test "an orphan is still waiting, and a kept one is still an addition" {
  var (tree, company, region, branch) = three_levels("abc")
  tree.replace(branch, 1, 'B')
  tree.replace(region, 1, 'R')
  _ = tree.remove(company, 1)
  orphan = first_override(tree, region, :orphan)
  replacement = first_override(tree, branch, :replacement)
  tree = reloaded(tree)
  expect tree.orphans() == [orphan]
  expect tree.promote(replacement) fails :in_the_way(orphan)

  tree.keep(orphan)
  tree = reloaded(tree)
  expect tree.orphans().is_empty() and differences(tree, region) == [(:addition, 'R')]
  _ = tree.promote(replacement)
  expect words(tree, [region, branch]) == "aBc aBc"
}

test "a removal of an item that the parent lacks is remembered" {
  var (tree, _, region, branch) = three_levels("abc")
  _ = tree.remove(branch, 1)
  _ = tree.remove(region, 1)
  removal = first_override(tree, region, :removal)
  tree = reloaded(tree)
  _ = tree.revert(removal)
  expect words(tree, [region, branch]) == "abc ac"
}

test "a move that happens to match the parent's order is still a move" {
  var (tree, company, region, branch) = three_levels("abc")
  tree.move(branch, 0, 1)
  tree.move(branch, 0, 1)
  tree = reloaded(tree)
  expect word(tree, branch) == "abc" and differences(tree, branch) == [(:move, 'a')]
  tree.move(company, 0, 2)
  expect words(tree, [company, region, branch]) == "bca bca abc"
}

test "numbers give the same ids, and none is given out again" {
  var (tree, company, region, branch) = three_levels("abc")
  b = tree.item_at(company, 1)
  x = tree.push(company, 'x')
  _ = tree.remove(company, 3)
  tree = reloaded(tree)
  for number, list in [company, region, branch] {
    expect tree.list_numbered(number) == list and tree.position_of(list, x) is none
  }

  expect tree.list_numbered(3) is none and tree.list_numbered(-1) is none
  expect tree.item_numbered(1) == b and x.number() == 3 and tree.item_numbered(3) == x
  expect tree.item_numbered(4) is none and tree.item_numbered(-1) is none
  expect tree.push(branch, 'y').number() == 4 and tree.derive(company).number() == 3
}

test "an empty base comes back as one empty list" {
  tree = reloaded(Tree<Text>.new([]))
  expect tree.size(tree.base()) == 0 and tree.list_numbered(1) is none
}

test "texts come back exactly" {
  texts: List<Text> = ["", `say "a\\b"`, "two\nlines", "Café ☕", "Café ☕"]
  tree = reloaded(Tree<Text>.new(texts))
  expect tree.values(tree.base()) == texts
  expect tree.item_at(tree.base(), 3) != tree.item_at(tree.base(), 4)
}
