import ./lists { three_levels }

test "lists are numbered in the order that they were made" {
  var (tree, company, region, branch) = three_levels("abc")
  other_region = tree.derive(company)
  for number, list in [company, region, branch, other_region] {
    expect list.number() == number and tree.list_numbered(number) == list
  }

  expect tree.list_numbered(each(Int.min_value(), -1, 4, Int.max_value())) is none
}

test "items are numbered in the order that they were made, and keep their numbers when they go" {
  var (tree, company, _, branch) = three_levels("abc")
  x = tree.insert(branch, 0, 'x')
  _ = tree.remove(branch, 0)
  y = tree.push(company, 'y')
  expect x.number() == 3 and y.number() == 4
  expect tree.item_numbered(3) == x and tree.item_numbered(4) == y
  for at in 0..3 { expect tree.item_numbered(at) == tree.item_at(company, at) }
  expect tree.item_numbered(each(Int.min_value(), -1, 5, Int.max_value())) is none
}
