// Promotions of an item that the parent has an override of too.

import inherit { ListId, Override, Refusal, Tree }

import ./lists { differences, first_override, three_levels, words }

// Returns a company's list a b c, its region, and the region's branch and shop.
fn four_lists() -> (Tree<Char>, ListId, ListId, ListId, ListId) {
  var (tree, company, region, branch) = three_levels("abc")
  shop = tree.derive(region)
  (tree, company, region, branch, shop)
}

test "a removal can't be promoted over the parent's orphan, until that's kept" {
  var (tree, company, region, branch, shop) = four_lists()
  lists = [company, region, branch, shop]
  _ = tree.remove(branch, 1)
  tree.replace(region, 1, 'R')
  _ = tree.remove(company, 1)
  removal = first_override(tree, branch, :removal)
  orphan = first_override(tree, region, :orphan)
  expect tree.promote(removal) fails :in_the_way(orphan)
  expect words(tree, lists) == "ac aRc ac aRc"
  expect tree.overrides(branch) == [removal] and tree.orphans() == [orphan]

  tree.keep(orphan)
  expect tree.promote(removal).is_empty() and tree.orphans().is_empty()
  expect words(tree, lists) == "ac ac ac ac"
  expect lists.all(list => tree.overrides(list).is_empty())
}

test "a removal can't be promoted over the parent's replacement, until that's reverted" {
  var (tree, company, region, branch, shop) = four_lists()
  _ = tree.remove(branch, 1)
  tree.replace(region, 1, 'R')
  removal = first_override(tree, branch, :removal)
  replacement = first_override(tree, region, :replacement)
  expect tree.promote(removal) fails :in_the_way(replacement)
  expect words(tree, [company, region, branch, shop]) == "abc aRc ac aRc"

  _ = tree.revert(replacement)
  expect tree.promote(removal).is_empty()
  expect words(tree, [company, region, branch, shop]) == "abc ac ac ac"
  expect differences(tree, region) == [(:removal, 'b')]
  expect [company, branch, shop].all(list => tree.overrides(list).is_empty())
}

test "a replacement can't be promoted over the parent's orphan, until that's reverted" {
  var (tree, company, region, branch, shop) = four_lists()
  tree.replace(branch, 1, 'B')
  tree.replace(region, 1, 'R')
  _ = tree.remove(company, 1)
  orphan = first_override(tree, region, :orphan)
  expect tree.promote(first_override(tree, branch, :replacement)) fails :in_the_way(orphan)
  expect words(tree, [company, region, branch, shop]) == "ac aRc aBc aRc"

  reported = tree.revert(orphan)
  expect reported == tree.overrides(branch) and differences(tree, branch) == [(:orphan, 'B')]
  expect tree.promote(reported[0]).is_empty()
  expect words(tree, [company, region, branch, shop]) == "ac aBc aBc aBc"
}

test "the refusal says what's in the way" {
  var (tree, company, region, _) = three_levels("a")
  tree.replace(region, 0, 'R')
  replaced = Refusal.in_the_way(first_override(tree, region, :replacement))
  orphaned = Refusal.in_the_way(tree.remove(company, 0)[0])
  expect "{replaced}" == "the parent has its own replacement of that item, which would be lost"
  expect "{orphaned}" == "the parent has that item as an orphan, which would be lost"
}

test "a promoted replacement overwrites the parent's replacement" {
  var (tree, company, region, branch, shop) = four_lists()
  tree.replace(branch, 1, 'B')
  tree.replace(region, 1, 'R')
  expect tree.promote(first_override(tree, branch, :replacement)).is_empty()
  expect words(tree, [company, region, branch, shop]) == "abc aBc aBc aBc"
}

test "a move of the parent's orphan can be promoted, and leaves it an orphan" {
  var (tree, company, region, branch, shop) = four_lists()
  tree.replace(region, 1, 'R')
  _ = tree.remove(company, 1)
  tree.move(branch, 1, 0)
  expect tree.promote(first_override(tree, branch, :move)).is_empty()
  expect words(tree, [company, region, branch, shop]) == "ac Rac Rac Rac"
  expect differences(tree, region) == [(:orphan, 'R')] and tree.orphans() == tree.overrides(region)
}

test "a promoted removal removes the parent's addition" {
  var (tree, company, region, branch, shop) = four_lists()
  lists = [company, region, branch, shop]
  tree.push(region, 'x')
  _ = tree.remove(branch, 3)
  expect tree.promote(first_override(tree, branch, :removal)).is_empty()
  expect words(tree, lists) == "abc abc abc abc"
  expect lists.all(list => tree.overrides(list).is_empty())
}

test "a promoted replacement overwrites the parent's addition, even one that was an orphan" {
  var (tree, company, region, branch, shop) = four_lists()
  tree.replace(branch, 1, 'B')
  tree.replace(region, 1, 'R')
  tree.keep(tree.remove(company, 1)[0])
  expect tree.promote(first_override(tree, branch, :replacement)).is_empty()
  expect words(tree, [company, region, branch, shop]) == "ac aBc aBc aBc"
  expect differences(tree, region) == [(:addition, 'B')]
}

test "the base has no overrides, so its new wording is never in the way" {
  var (tree, company, region, branch, shop) = four_lists()
  _ = tree.remove(region, 1)
  tree.replace(company, 1, 'C')
  expect tree.promote(first_override(tree, region, :removal)).is_empty()
  expect words(tree, [company, region, branch, shop]) == "ac ac ac ac"
}

test "a higher list's replacement is only in the way once the removal has come up to its child" {
  var (tree, _, region, branch) = three_levels("abc")
  desk = tree.derive(branch)
  _ = tree.remove(desk, 1)
  tree.replace(region, 1, 'R')
  replacement = first_override(tree, region, :replacement)
  expect tree.promote(first_override(tree, desk, :removal)).is_empty()
  expect tree.promote(first_override(tree, branch, :removal)) fails :in_the_way(replacement)
  expect words(tree, [region, branch, desk]) == "aRc ac ac"
}

test "an override that doesn't exist is refused as such, whatever the parent has" {
  var (tree, company, region, branch) = three_levels("a")
  tree.replace(region, 0, 'R')
  orphan = tree.remove(company, 0)[0]
  missing = Override { ..orphan, list: branch, kind: each(:removal, :replacement) }
  expect tree.promote(missing) fails :no_such_override
}
