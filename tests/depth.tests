import inherit { Tree }

test "a tree can be far deeper than the call stack" {
  var tree = Tree<Int>.new([1, 2])
  var leaf = tree.base()
  for _ in 0..100_000 { leaf = tree.derive(leaf) }
  tree.replace(leaf, 0, 9)
  tree.move(tree.base(), 0, 1)
  expect tree.remove(tree.base(), 1).size == 1 and tree.values(leaf) == [2, 9]
}
