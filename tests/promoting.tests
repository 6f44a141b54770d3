import inherit { Kind, Origin, Override }

import ./lists { differences, first_override, three_levels, word, words }

test "a promoted override reaches the parent and its other lists, and no higher" {
  var (tree, company, region, branch) = three_levels("abc")
  other = tree.derive(region)
  tree.insert(branch, 0, 'x')
  tree.replace(branch, 1, 'A')
  _ = tree.remove(branch, 2)
  tree.move(branch, 1, 2)

  (kind, expected) =
    each((Kind.addition, "xabc"), (:removal, "ac"), (:replacement, "Abc"), (:move, "bca"))
  override = first_override(tree, branch, kind)
  expect tree.promote(override).is_empty()
  expect word(tree, region) == expected and word(tree, other) == expected
  expect word(tree, branch) == "xcA" and word(tree, company) == "abc"
  expect tree.overrides(branch).size == 3
    and tree.has_override(Override { ..override, list: region })
  expect tree.promote(override) fails :no_such_override
}

test "additions that are promoted in any order end up in their own order" {
  var (tree, _, region, branch) = three_levels("ab")
  for at, letter in ['x', 'y', 'z'] { tree.insert(branch, at + 1, letter) }
  for left in reverse 1..4 { _ = tree.promote(tree.overrides(branch)[each(0..left)]) }
  expect word(tree, region) == "axyzb" and word(tree, branch) == "axyzb"
  expect tree.origin(branch, 2) == Origin { added_in: region }
}

test "promoting a removal reports the replacements in other lists" {
  var (tree, company, region, _) = three_levels("ab")
  other = tree.derive(company)
  tree.replace(other, 0, 'A')
  _ = tree.remove(region, 0)
  expect tree.promote(first_override(tree, region, :removal)).map(orphan => orphan.list) == [other]
  expect word(tree, company) == "b" and word(tree, other) == "Ab"
}

test "promoting an orphan puts the item back in the parent" {
  var (tree, company, region, branch) = three_levels("abc")
  tree.replace(branch, 1, 'B')
  (remover, kind) = each((company, Kind.addition), (region, Kind.replacement))
  _ = tree.promote(tree.remove(remover, 1)[0])
  expect word(tree, region) == "aBc" and word(tree, branch) == "aBc"
  expect differences(tree, region) == [(kind, 'B')] and differences(tree, branch).is_empty()
}

test "a promoted orphan reaches a list whose removal of the original has been forgotten" {
  var (tree, company, first, _) = three_levels("abc")
  second = tree.derive(company)
  lists = [company, first, second]
  tree.replace(first, 1, 'B')
  _ = tree.remove(second, 1)
  expect tree.promote(tree.remove(company, 1)[0]).is_empty()
  expect words(tree, lists) == "aBc aBc aBc" and lists.all(list => tree.overrides(list).is_empty())
}

test "a removal can be promoted while a higher list has removed the item too" {
  var (tree, _, region, branch) = three_levels("ab")
  desk = tree.derive(branch)
  _ = tree.remove(desk, 0)
  _ = tree.remove(region, 0)
  _ = tree.promote(first_override(tree, desk, :removal))
  _ = tree.revert(first_override(tree, region, :removal))
  expect word(tree, region) == "ab" and word(tree, branch) == "b" and word(tree, desk) == "b"
}

test "an addition that follows a moved item is promoted to after the nearest one that isn't" {
  var (tree, _, region, branch) = three_levels("abc")
  tree.move(branch, 2, 1)
  tree.insert(branch, 2, 'x')
  _ = tree.promote(first_override(tree, branch, :addition))
  expect word(tree, branch) == "acxb" and word(tree, region) == "axbc"
}
