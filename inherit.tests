// These tests look at what a tree stores. Those in tests/ see only what a user does.

// Counts the entries that a list keeps in memory.
fn Tree.entries(self, list: ListId) -> Int {
  layer = @layer(list)
  layer.changes.size + layer.order.skipped.marks.size + layer.order.placed.marks.size
}

test "a derived list stores only its differences" {
  var tree = Tree<Int>.new(List.filled_by(1000, n => n))
  branch = tree.derive(tree.base())
  expect tree.entries(branch) == 0
  tree.insert(branch, 500, -1)
  _ = tree.remove(branch, 10)
  for n in 0..100 { tree.insert(tree.base(), 7 * n, n) }
  expect tree.entries(branch) == 4
}

test "nothing is stored about an item that's gone for good" {
  var tree = Tree<Int>.new([1])
  region = tree.derive(tree.base())
  branch = tree.derive(region)
  for list in [branch, region, tree.base()] { _ = tree.remove(list, 0) }
  expect [branch, region, tree.base()].all(list => tree.entries(list) == 0)
}
