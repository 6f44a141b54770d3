import ./lists { differences, three_levels, word }

test "a copy takes the ids that its tree had, and the two are then edited apart" {
  var (tree, company, _, branch) = three_levels("ab")
  item = tree.push(branch, 'x')
  var saved = copy tree
  _ = tree.remove(branch, 2)
  saved.move(company, 1, 0)
  expect word(tree, branch) == "ab" and differences(tree, branch).is_empty()
  expect word(saved, branch) == "bxa" and saved.position_of(branch, item) == 1
}
