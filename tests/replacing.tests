import inherit { Override }

import ./lists { differences, first_override, three_levels, word }

test "a replacement flows down, until a list has its own" {
  var (tree, company, region, branch) = three_levels("ab")
  tree.replace(branch, 0, 'A')
  tree.replace(company, 0, '1')
  tree.replace(company, 1, '2')
  expect word(tree, region) == "12" and word(tree, branch) == "A2"
  expect differences(tree, branch) == [(:replacement, 'A')]
  expect differences(tree, company).is_empty() and differences(tree, region).is_empty()
}

test "a replacement is an override even if it has the parent's value" {
  var (tree, company, branch, _) = three_levels("abc")
  tree.replace(branch, 1, 'b')
  expect differences(tree, branch) == [(:replacement, 'b')]
  tree.replace(company, 1, 'N')
  expect word(tree, branch) == "abc"
  _ = tree.revert(first_override(tree, branch, :replacement))
  expect word(tree, branch) == "aNc"
}

test "an addition that's given a new value is still an addition" {
  var (tree, _, _, branch) = three_levels("a")
  tree.push(branch, 'x')
  tree.replace(branch, 1, 'y')
  expect differences(tree, branch) == [(:addition, 'y')]
  expect tree.replace(branch, 2, 'z') fails :no_such_position(2)
}

test "a replacement whose original disappears stays where it was, and is reported" {
  var (tree, company, region, branch) = three_levels("abc")
  tree.replace(branch, 1, 'B')
  tree.insert(branch, 2, 'x')
  orphan = Override { list: branch, item: try tree.item_at(branch, 1), kind: :orphan }
  expect tree.remove(each(company, region), 1) == [orphan]
  expect word(tree, region) == "ac" and word(tree, branch) == "aBxc"

  // It's still reported after more edits, even of its own value.
  expect tree.remove(company, 0).is_empty()
  tree.replace(branch, 0, 'Z')
  expect word(tree, branch) == "Zxc" and tree.orphans() == [orphan]
}

test "an orphan is the original for the lists below it" {
  var (tree, company, region, branch) = three_levels("a")
  tree.replace(region, 0, 'R')
  tree.replace(branch, 0, 'B')
  expect tree.remove(company, 0).map(orphan => orphan.list) == [region]
  expect differences(tree, branch) == [(:replacement, 'B')]
  expect tree.remove(region, 0).map(orphan => orphan.list) == [branch]
  expect differences(tree, region).is_empty() and differences(tree, branch) == [(:orphan, 'B')]
}

test "a list that removed an item doesn't get it from an orphan above" {
  var (tree, company, region, branch) = three_levels("a")
  tree.replace(region, 0, 'R')
  _ = tree.remove(branch, 0)
  _ = tree.remove(company, 0)
  expect word(tree, branch) == "" and differences(tree, branch) == [(:removal, 'R')]
}
