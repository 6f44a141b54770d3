import inherit { Kind, Override }

import ./lists { differences, first_override, three_levels, word }

test "each override is reverted by itself" {
  var (tree, _, region, branch) = three_levels("abc")
  tree.insert(region, 0, 'x')
  tree.replace(region, 1, 'A')
  _ = tree.remove(region, 2)
  tree.move(region, 1, 2)
  expect word(tree, branch) == "xcA"

  (kind, expected) =
    each((Kind.addition, "cA"), (:removal, "xbcA"), (:replacement, "xca"), (:move, "xAc"))
  override = first_override(tree, region, kind)
  expect tree.revert(override).is_empty()
  expect word(tree, branch) == expected and tree.overrides(region).size == 3
  expect tree.revert(override) fails :no_such_override
}

test "reverting an addition reports the replacements of it below" {
  var (tree, _, region, branch) = three_levels("a")
  item = tree.push(region, 'x')
  tree.replace(branch, 1, 'X')
  orphans = tree.revert(Override { list: region, item, kind: :addition })
  expect orphans == [Override { list: branch, item, kind: :orphan }]
  expect word(tree, region) == "a" and word(tree, branch) == "aX"
}

test "an orphan is reported until it's kept or reverted" {
  var (tree, company, _, branch) = three_levels("ab")
  tree.replace(branch, 0, 'A')
  tree.replace(branch, 1, 'B')
  expect tree.keep(first_override(tree, branch, :replacement)) fails :not_an_orphan
  first = tree.remove(company, 0)[0]
  second = tree.remove(company, 0)[0]
  tree.keep(first)
  expect tree.orphans() == [second]
  expect tree.keep(first) fails :no_such_override
  _ = tree.revert(second)
  expect word(tree, branch) == "A" and differences(tree, branch) == [(:addition, 'A')]
}

test "when its original comes back, an orphan is a replacement again and not a second item" {
  var (tree, _, region, branch) = three_levels("abc")
  tree.replace(branch, 1, 'B')
  orphan = tree.remove(region, 1)[0]
  if each(false, true) { tree.keep(orphan) }
  _ = tree.revert(first_override(tree, region, :removal))
  expect word(tree, branch) == "aBc" and differences(tree, branch) == [(:replacement, 'B')]
}

test "an orphan that was moved is a replacement and a move when its original comes back" {
  var (tree, _, region, branch) = three_levels("abc")
  tree.replace(branch, 1, 'B')
  _ = tree.remove(region, 1)
  tree.move(branch, 1, 0)
  _ = tree.revert(first_override(tree, region, :removal))
  expect word(tree, branch) == "Bac" and tree.orphans().is_empty()
  expect differences(tree, branch) == [(:replacement, 'B'), (:move, 'B')]
}

test "removing an orphan keeps its original out, and reverting the orphan lets that come back" {
  var (removed, _, region, branch) = three_levels("abc")
  removed.replace(branch, 1, 'B')
  orphan = removed.remove(region, 1)[0]
  region_removal = first_override(removed, region, :removal)
  var reverted = copy removed

  _ = removed.remove(branch, 1)
  _ = removed.revert(region_removal)
  expect word(removed, branch) == "ac" and differences(removed, branch) == [(:removal, 'b')]

  _ = reverted.revert(orphan)
  _ = reverted.revert(region_removal)
  expect word(reverted, branch) == "abc" and differences(reverted, branch).is_empty()
}

test "an addition doesn't go back to an anchor that returns, and a move that ended stays ended" {
  var (tree, _, region, branch) = three_levels("abc")
  tree.insert(branch, 2, 'x')
  tree.move(branch, 3, 0)
  expect word(tree, branch) == "cabx"
  for _ in 0..2 { _ = tree.remove(region, 1) }
  expect word(tree, branch) == "ax"

  for removal in tree.overrides(region) { _ = tree.revert(removal) }
  expect word(tree, branch) == "axbc" and differences(tree, branch) == [(:addition, 'x')]
}

test "a removal drops the list's replacement and move, so reverting it gives the parent's item" {
  var (tree, _, branch, _) = three_levels("abc")
  tree.replace(branch, 0, 'A')
  tree.move(branch, 0, 2)
  _ = tree.remove(branch, 2)
  expect differences(tree, branch) == [(:removal, 'a')]
  _ = tree.revert(first_override(tree, branch, :removal))
  expect word(tree, branch) == "abc" and differences(tree, branch).is_empty()
}

test "an item that I removed stays out when my parent removes it and brings it back" {
  var (tree, _, region, branch) = three_levels("ab")
  _ = tree.remove(branch, 0)
  _ = tree.remove(region, 0)
  _ = tree.revert(first_override(tree, region, :removal))
  expect word(tree, region) == "ab" and word(tree, branch) == "b"
}

test "reverting a removal doesn't bring back what the parent has removed too" {
  var (tree, _, region, branch) = three_levels("ab")
  _ = tree.remove(branch, 0)
  _ = tree.remove(region, 0)
  _ = tree.revert(first_override(tree, branch, :removal))
  expect word(tree, branch) == "b" and differences(tree, branch).is_empty()
}

test "the base's items aren't overrides" {
  var (tree, company, _, _) = three_levels("")
  item = tree.push(company, 'a')
  expect tree.revert(Override { list: company, item, kind: :addition }) fails :no_such_override
}

test "reverting a move takes just that item, and leaves its additions behind" {
  var (tree, _, _, branch) = three_levels("abc")
  tree.move(branch, 0, 2)
  tree.push(branch, 'x')
  _ = tree.revert(first_override(tree, branch, :move))
  expect word(tree, branch) == "abcx"
}
