import ./lists { three_levels, word }

test "a removal flows down, and not up" {
  var (tree, company, region, branch) = three_levels("abc")
  _ = tree.remove(region, 1)
  expect word(tree, company) == "abc" and word(tree, branch) == "ac"
  _ = tree.remove(company, 0)
  expect word(tree, branch) == "c"
}

test "additions attach to the nearest earlier survivor, and keep their order" {
  var (tree, company, region, branch) = three_levels("abcd")
  for at, letter in ['w', 'x', 'y'] { tree.insert(branch, 2 * at + 1, letter) }
  tree.insert(branch, 6, 'z')
  expect word(tree, branch) == "awbxcyzd"

  remover = each(company, region)
  _ = tree.remove(remover, 2)
  _ = tree.remove(remover, 1)
  expect word(tree, branch) == "awxyzd"

  // They're all attached to a now, so what's inserted after a comes after them.
  tree.insert(remover, 1, 'n')
  expect word(tree, branch) == "awxyznd"
}

test "additions attach to the front if no earlier item survives" {
  var (tree, company, _, branch) = three_levels("ab")
  tree.insert(branch, 1, 'x')
  tree.push(branch, 'y')
  _ = tree.remove(company, 0)
  _ = tree.remove(company, 0)
  tree.insert(company, 0, 'n')
  expect word(tree, branch) == "xyn"
}

test "an item that the list removed itself isn't a survivor" {
  var (tree, company, _, branch) = three_levels("abc")
  tree.push(branch, 'x')
  _ = tree.remove(branch, 1)
  _ = tree.remove(company, 2)
  tree.insert(company, 1, 'n')
  expect word(tree, branch) == "axn"
}

test "removing an item that a list below already removed leaves that list as it was" {
  var (tree, company, region, branch) = three_levels("abc")
  _ = tree.remove(region, 1)
  _ = tree.remove(company, 1)
  expect word(tree, region) == "ac" and word(tree, branch) == "ac"
}

test "there's nothing to remove outside the list" {
  var (tree, _, _, branch) = three_levels("ab")
  at = each(-1, 2)
  expect tree.remove(branch, at) fails :no_such_position(at)
}
