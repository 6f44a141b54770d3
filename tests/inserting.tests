import ./lists { three_levels, word }

test "a list without overrides reads as its parent does" {
  var (tree, company, region, branch) = three_levels("ac")
  tree.insert(company, 1, 'b')
  tree.push(company, 'd')
  expect word(tree, branch) == "abcd" and tree.size(branch) == 4
  expect tree.get(branch, 1) == 'b' and tree.item_at(branch, 1) == tree.item_at(company, 1)
  expect tree.parent(branch) == region and tree.parent(company) is none
  expect tree.children(company) == [region]
}

test "an addition flows down, and not up or across" {
  var (tree, company, region, branch) = three_levels("ab")
  other = tree.derive(company)
  tree.insert(region, 1, 'x')
  expect word(tree, region) == "axb" and word(tree, branch) == "axb"
  expect word(tree, company) == "ab" and word(tree, other) == "ab"
}

test "the parent's insertions don't come between an addition and its anchor" {
  var (tree, company, _, branch) = three_levels("ab")
  tree.insert(branch, 0, 'w')
  tree.insert(branch, 2, 'x')
  tree.push(branch, 'y')
  tree.push(company, '3')
  tree.insert(company, 1, '2')
  tree.insert(company, 0, '1')
  expect word(tree, branch) == "w1ax2by3"
}

test "a position outside the list is refused" {
  var (tree, _, _, branch) = three_levels("ab")
  at = each(-1, 3, Int.min_value(), Int.max_value())
  expect tree.insert(branch, at, 'x') fails :no_such_position(at)
  expect tree.get(branch, at) is none and tree.get(branch, 2) is none
  expect word(tree, branch) == "ab"
}
