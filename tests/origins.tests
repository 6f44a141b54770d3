import inherit { Origin }

import ./lists { three_levels, word }

test "an origin names the lists that added, replaced and moved an item" {
  var (tree, company, region, branch) = three_levels("abc")
  tree.push(region, 'x')
  tree.push(branch, 'y')
  tree.replace(region, 0, 'A')
  tree.move(branch, 0, 2)
  expect word(tree, branch) == "bcAxy"
  expect tree.origin(branch, 0) == Origin { added_in: company }
  expect tree.origin(branch, 2)
    == Origin { added_in: company, replaced_in: region, moved_in: branch }
  expect tree.origin(branch, 3) == Origin { added_in: region }
  expect tree.origin(branch, 4) == Origin { added_in: branch }
  expect tree.origin(branch, 5) is none and tree.origin(branch, -1) is none
}

test "the nearest replacement and the nearest move are the ones that count" {
  var (tree, company, region, branch) = three_levels("abc")
  tree.move(region, 0, 1)
  tree.move(branch, 1, 2)
  tree.replace(region, 1, 'R')
  tree.replace(branch, 2, 'B')
  expect tree.origin(branch, 2)
    == Origin { added_in: company, replaced_in: branch, moved_in: branch }
}

test "an orphan comes from the list that kept it" {
  var (tree, company, region, branch) = three_levels("a")
  tree.replace(region, 0, 'R')
  _ = tree.remove(company, 0)
  expect tree.origin(branch, 0) == Origin { added_in: region, is_orphan: true }
}

test "an item is found by its id in each list that has it" {
  var (tree, company, region, branch) = three_levels("ab")
  item = tree.push(company, 'c')
  tree.insert(region, 0, 'x')
  expect tree.position_of(company, item) == 2 and tree.position_of(branch, item) == 3
  tree.move(region, 3, 0)
  expect tree.position_of(branch, item) == 0
  _ = tree.remove(region, 0)
  expect tree.position_of(branch, item) is none and tree.position_of(company, item) == 2
}
