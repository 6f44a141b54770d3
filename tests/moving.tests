import ./lists { differences, three_levels, word }

test "additions go with an anchor that an ancestor moves" {
  var (tree, company, region, branch) = three_levels("abc")
  tree.insert(region, 1, 'x')
  tree.insert(branch, 2, 'y')
  tree.insert(branch, 0, 'w')
  tree.move(company, 0, 2)
  expect word(tree, region) == "bcax" and word(tree, branch) == "wbcaxy"
  tree.move(company, 2, 1)
  expect word(tree, branch) == "wbaxyc"
}

test "a list's own move takes just one item, as in an ordinary list" {
  var (tree, _, _, branch) = three_levels("abc")
  tree.insert(branch, 1, 'x')
  tree.move(branch, 0, 3)
  expect word(tree, branch) == "xbca"
  tree.move(branch, 0, 1)
  expect word(tree, branch) == "bxca"
  expect differences(tree, branch) == [(:move, 'a'), (:addition, 'x')]
}

test "a moved item keeps its place, and still follows its value and its removal" {
  var (tree, company, _, branch) = three_levels("abcd")
  tree.move(branch, 3, 1)
  tree.insert(branch, 2, 'x')
  tree.move(company, 3, 0)
  tree.replace(company, 0, 'D')
  expect word(tree, branch) == "aDxbc"
  expect tree.remove(company, 0).is_empty()
  expect word(tree, branch) == "axbc" and differences(tree, branch) == [(:addition, 'x')]
}

test "an item can be both replaced and moved" {
  var (tree, company, _, branch) = three_levels("abc")
  tree.move(branch, 0, 2)
  tree.replace(branch, 2, 'A')
  expect differences(tree, branch) == [(:replacement, 'A'), (:move, 'A')]
  expect tree.remove(company, 0).size == 1
  expect word(tree, branch) == "bcA" and differences(tree, branch) == [(:orphan, 'A')]
}

test "an item that's moved back follows the parent again" {
  var (tree, company, _, branch) = three_levels("abc")
  tree.move(branch, 0, 2)
  tree.move(branch, 2, 0)
  expect differences(tree, branch).is_empty()
  tree.move(company, 0, 1)
  expect word(tree, branch) == "bac"
}

test "both ends of a move have to be in the list" {
  var (tree, _, _, branch) = three_levels("ab")
  at = each(-1, 2)
  expect tree.move(branch, at, 0) fails :no_such_position(at)
  expect tree.move(branch, 0, at) fails :no_such_position(at)
  expect word(tree, branch) == "ab" and differences(tree, branch).is_empty()
}

test "a move stays an override when other moves happen to restore the parent's order" {
  var (tree, company, _, branch) = three_levels("abc")
  tree.move(branch, 0, 1)
  tree.move(each(company, branch), 0, 1)
  expect word(tree, branch) == word(tree, company) and differences(tree, branch) == [(:move, 'a')]
}
