import inherit { Override, Tree }

import ./lists { differences, three_levels, word }

test "a copy takes the ids that its tree had, and the two are then edited apart" {
  var (tree, company, _, branch) = three_levels("ab")
  item = tree.push(branch, 'x')
  var saved = copy tree
  _ = tree.remove(branch, 2)
  saved.move(company, 1, 0)
  expect word(tree, branch) == "ab" and differences(tree, branch).is_empty()
  expect word(saved, branch) == "bxa" and saved.position_of(branch, item) == 1
}

// A value that can't be copied.
unique type Token { number: Int }

test "values are moved, and never copied" {
  var tree = Tree<Token>.new([])
  branch = tree.derive(tree.base())
  item = tree.push(branch, Token { number: 7 })
  _ = tree.promote(Override { list: branch, item, kind: :addition })
  expect tree.get(tree.base(), 0)?.number == 7
  tree.replace(branch, 0, Token { number: 8 })
  _ = tree.adopt(branch)
  expect tree.get(tree.base(), 0)?.number == 8
}
