// These tests look at what a tree stores. Those in tests/ see only what a user does.

// Counts the entries that a list keeps in memory.
fn Tree.entries(self, list: ListId) -> Int {
  layer = @layer(list)
  layer.changes.size + layer.order.skipped.marks.size + layer.order.placed.marks.size
}

test "a derived list stores only its differences" {
  var tree = Tree<Int>.new(List.filled_by(1000, n => n))
  branch = tree.derive(tree.base())
  expect tree.entries(branch) == 0
  tree.insert(branch, 500, -1)
  _ = tree.remove(branch, 10)
  for n in 0..100 { tree.insert(tree.base(), 7 * n, n) }
  expect tree.entries(branch) == 4
}

test "nothing is stored about an item that's gone for good" {
  var tree = Tree<Int>.new([1])
  region = tree.derive(tree.base())
  branch = tree.derive(region)
  for list in [branch, region, tree.base()] { _ = tree.remove(list, 0) }
  expect [branch, region, tree.base()].all(list => tree.entries(list) == 0)
}

test "a tree can be far deeper than the call stack" {
  var tree = Tree<Int>.new([1, 2])
  var leaf = tree.base()
  for _ in 0..100_000 { leaf = tree.derive(leaf) }
  tree.replace(leaf, 0, 9)
  tree.move(tree.base(), 0, 1)
  expect tree.remove(tree.base(), 1).size == 1 and tree.values(leaf) == [2, 9]
}

// A value that can't be copied.
unique type Token { number: Int }

test "values are moved, and never copied" {
  var tree = Tree<Token>.new([])
  branch = tree.derive(tree.base())
  item = tree.push(branch, Token { number: 7 })
  _ = tree.promote(Override { list: branch, item, kind: :addition })
  expect tree.get(tree.base(), 0)?.number == 7
  tree.replace(branch, 0, Token { number: 8 })
  _ = tree.adopt(branch)
  expect tree.get(tree.base(), 0)?.number == 8
}
