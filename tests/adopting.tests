import inherit { ListId, Override, Tree }

import ./actions { Step, World, long_history }
import ./lists { differences, first_override, three_levels, word, words }

// Returns a company's list a b c d, and a branch that reads d a x B.
fn one_of_each_change() -> (Tree<Char>, ListId, ListId) {
  var tree = Tree<Char>.new("abcd".char_list())
  company = tree.base()
  branch = tree.derive(company)
  tree.insert(branch, 1, 'x')
  tree.replace(branch, 2, 'B')
  _ = tree.remove(branch, 3)
  tree.move(branch, 3, 0)
  (tree, company, branch)
}

// Returns a company's list a b c, a branch that reads c a, and one that reads a b y c.
fn two_branches(is_a_newest: Bool) -> (Tree<Char>, ListId, ListId, ListId) {
  var tree = Tree<Char>.new((if is_a_newest { "bc" } else { "abc" }).char_list())
  company = tree.base()
  if is_a_newest { tree.insert(company, 0, 'a') }
  first = tree.derive(company)
  second = tree.derive(company)
  _ = tree.remove(first, 1)
  tree.move(first, 0, 1)
  tree.insert(second, 2, 'y')
  (tree, company, first, second)
}

test "an adopted list has no overrides, keeps its ids, and follows its parent" {
  var (tree, company, branch) = one_of_each_change()
  expect word(tree, branch) == "daxB"
  expect tree.adopt(branch).is_empty()
  expect words(tree, [company, branch]) == "daxB daxB" and tree.overrides(branch).is_empty()
  expect tree.item_at(company, 2)?.number() == 4 and tree.item_at(branch, 2)?.number() == 4
  var later = copy tree
  expect later.push(company, 'y').number() == 5

  _ = tree.remove(company, 1)
  expect words(tree, [company, branch]) == "dxB dxB"
}

test "the changes flow down to the other lists, whose new orphans come in the tree's order" {
  var tree = Tree<Char>.new("abcd".char_list())
  company = tree.base()
  first = tree.derive(company)
  second = tree.derive(company)
  third = tree.derive(company)
  for _ in 0..2 { _ = tree.remove(first, 1) }
  tree.move(first, 0, 1)
  tree.replace(second, 2, 'C')
  tree.insert(second, 1, 'y')
  tree.replace(third, 1, 'B')

  reported = tree.adopt(first)
  expect words(tree, [company, first, second, third]) == "da da dayC daB"
  expect reported == [first_override(tree, second, :orphan), first_override(tree, third, :orphan)]
  expect reported.map(orphan => tree.value_of(orphan.list, orphan.item) else ' ') == ['C', 'B']

  text = tree.save()
  expect tree.adopt(first).is_empty() and tree.save() == text
}

test "an addition that loses its anchor follows the nearest earlier survivor, of any age" {
  var (tree, company, first, second) = two_branches(is_a_newest: each(false, true))
  expect tree.adopt(first).is_empty()
  expect words(tree, [company, first, second]) == "ca ca cay"

  tree.move(company, 1, 0)
  expect word(tree, second) == "ayc"
}

test "an addition with no earlier survivor goes to the front, and not behind a moved item" {
  var tree = Tree<Char>.new("bc".char_list())
  company = tree.base()
  tree.insert(company, 0, 'a')
  first = tree.derive(company)
  second = tree.derive(company)
  _ = tree.remove(first, 0)
  tree.move(first, 1, 0)
  tree.insert(second, 1, 'y')

  expect tree.adopt(first).is_empty()
  expect words(tree, [company, first, second]) == "cb cb ycb"
}

test "additions follow the nearest earlier survivor at any depth" {
  var (tree, company, region, branch) = three_levels("abcd")
  shop = tree.derive(region)
  kiosk = tree.derive(shop)
  for _ in 0..2 { _ = tree.remove(branch, 1) }
  tree.move(branch, 0, 1)
  tree.insert(shop, 1, 'x')
  tree.insert(shop, 3, 'y')
  tree.insert(kiosk, 5, 'k')
  expect word(tree, kiosk) == "axbyckd"

  expect tree.adopt(branch).is_empty()
  expect words(tree, [company, region, branch, shop, kiosk]) == "abcd da da daxy daxyk"
}

test "a moved item that loses its anchor is attached to the nearest earlier survivor" {
  var (tree, company, first, _) = three_levels("abcd")
  second = tree.derive(company)
  _ = tree.remove(first, 1)
  tree.move(first, 0, 2)
  tree.move(second, 3, 2)
  expect word(tree, second) == "abdc"

  expect tree.adopt(first).is_empty()
  expect words(tree, [company, second]) == "cda cad" and differences(tree, second) == [(:move, 'd')]
  tree.move(company, 2, 0)
  expect word(tree, second) == "adc"
}

test "a single promotion goes by how the lists read just before it" {
  var (tree, _, first, second) = two_branches(is_a_newest: false)
  expect tree.promote(first_override(tree, first, :move)).is_empty()
  expect word(tree, second) == "byca"
  expect tree.promote(first_override(tree, first, :removal)).is_empty()
  expect word(tree, second) == "yca"
}

test "one list's new orphans come oldest item first, without those that were waiting" {
  var (tree, company, region, _) = three_levels("abcd")
  other = tree.derive(company)
  for at, letter in ['A', 'B', 'C'] { tree.replace(other, at, letter) }
  tree.move(company, 0, 3)
  waiting = tree.remove(company, 0)
  _ = tree.remove(region, 0)
  _ = tree.remove(region, 1)

  reported = tree.adopt(region)
  expect words(tree, [company, other]) == "d BCdA"
  expect reported.map(orphan => orphan.item.number()) == [0, 2]
  expect tree.orphans() == [reported[0], waiting[0], reported[1]]
}

test "the changes go up one level, and become the parent's own" {
  var (tree, company, region, branch) = three_levels("abc")
  kiosk = tree.derive(branch)
  tree.push(region, 'r')
  tree.replace(region, 0, 'A')
  tree.replace(branch, 0, 'Z')
  _ = tree.remove(branch, 3)
  _ = tree.remove(branch, 1)
  tree.push(branch, 'x')
  tree.insert(kiosk, 1, 'k')

  expect tree.adopt(branch).is_empty()
  expect words(tree, [company, region, branch, kiosk]) == "abc Zcx Zcx Zkcx"
  expect differences(tree, region) == [(:replacement, 'Z'), (:removal, 'b'), (:addition, 'x')]

  expect tree.adopt(region).is_empty()
  expect words(tree, [company, region, branch, kiosk]) == "Zcx Zcx Zcx Zkcx"
}

test "an adopted orphan brings the original back for the other lists" {
  var (tree, company, first, _) = three_levels("abc")
  second = tree.derive(company)
  tree.replace(first, 1, 'P')
  tree.replace(second, 1, 'Q')
  expect tree.remove(company, 1).size == 2

  expect tree.adopt(first).is_empty()
  expect words(tree, [company, first, second]) == "aPc aPc aQc"
  expect differences(tree, second) == [(:replacement, 'Q')] and tree.orphans().is_empty()
}

test "overrides are adopted even if the list already reads as its parent does" {
  var (tree, company, region, branch) = three_levels("abc")
  _ = tree.remove(branch, 2)
  _ = tree.remove(region, 2)
  for _ in 0..2 { tree.move(branch, 0, 1) }
  expect words(tree, [region, branch]) == "ab ab" and tree.overrides(branch).size == 2

  expect tree.adopt(branch).is_empty()
  expect tree.overrides(branch).is_empty() and differences(tree, region) == [(:removal, 'c')]
  _ = tree.revert(first_override(tree, region, :removal))
  expect words(tree, [company, region, branch]) == "abc abc abc"
}

test "adopting the base, or a list without overrides, changes nothing" {
  var (tree, company, _) = one_of_each_change()
  list = if each(true, false) { company } else { tree.derive(company) }
  text = tree.save()
  expect tree.adopt(list).is_empty() and tree.save() == text
}

test "nothing is adopted while any of the parent's overrides is in the way" {
  var (tree, company, region, branch) = three_levels("abcd")
  tree.replace(branch, 0, 'A')
  tree.replace(branch, 3, 'D')
  for _ in 0..2 { _ = tree.remove(branch, 1) }
  tree.push(branch, 'x')
  for at, letter in ['R', 'S', 'T'] { tree.replace(region, at + 1, letter) }
  for _ in 0..2 { _ = tree.remove(company, 2) }
  expect differences(tree, region) == [(:replacement, 'R'), (:orphan, 'S'), (:orphan, 'T')]

  // They're given oldest first, and each can be dealt with in turn.
  for own in tree.overrides(region) {
    text = tree.save()
    expect tree.adopt(branch) fails :in_the_way(own)
    expect tree.save() == text
    if own.kind == :orphan { tree.keep(own) } else { _ = tree.revert(own) }
  }

  expect tree.adopt(branch).is_empty()
  expect words(tree, [company, region, branch]) == "ab ADx ADx"
}

test "the refusal is for the oldest item, though a removal would be promoted first" {
  var (tree, company, region, branch) = three_levels("abc")
  tree.replace(branch, 0, 'Z')
  _ = tree.remove(branch, 1)
  tree.replace(region, 0, 'A')
  tree.replace(region, 1, 'R')
  orphan = tree.remove(company, 0)[0]

  text = tree.save()
  expect tree.adopt(branch) fails :in_the_way(orphan)
  expect tree.save() == text
}

test "the parent's orphan outlasts an adoption if the branch gives way, but not if it's kept" {
  var (tree, company, region, branch) = three_levels("abc")
  _ = tree.remove(branch, 1)
  tree.replace(region, 1, 'R')
  orphan = tree.remove(company, 1)[0]
  expect tree.adopt(branch) fails :in_the_way(orphan)
  var kept = copy tree

  _ = tree.revert(first_override(tree, branch, :removal))
  expect tree.adopt(branch).is_empty()
  expect words(tree, [company, region, branch]) == "ac aRc aRc" and tree.orphans() == [orphan]

  kept.keep(orphan)
  expect kept.adopt(branch).is_empty()
  expect words(kept, [company, region, branch]) == "ac ac ac"
}

test "a kept orphan whose original is adopted follows the parent from then on" {
  var (tree, company, first, _) = three_levels("ab")
  second = tree.derive(company)
  tree.replace(first, 1, 'P')
  tree.replace(second, 1, 'Q')
  tree.keep(tree.remove(company, 1)[1])
  tree.insert(first, 1, 'x')

  expect tree.adopt(first).is_empty()
  expect words(tree, [company, second]) == "axP axQ"
  expect differences(tree, second) == [(:replacement, 'Q')]
}

test "adopting is promoting one by one in any history" (steps: List<Step>) {
  _ = adopt_after_each_step(steps)
}

test "adopting is promoting one by one in long histories" {
  set_time_limit(120s)
  var outcomes = Set<Outcome>()
  for seed in 5000..5100 { outcomes.extend(adopt_after_each_step(long_history(seed))) }
  expect outcomes == Set.of(Outcome.all)
}

type Outcome = refused | no_orphans | one_orphan | several_orphans

// After each step, this tries adopting every list, in a copy of the tree.
fn adopt_after_each_step(steps: [Step]) -> List<Outcome> {
  var world = World.new(), outcomes = List<Outcome>()
  world.play(steps, (now, _) => {
    for list in now.lists { outcomes.push(compare_with_loop(now.tree, list)) }
  })

  outcomes
}

fn compare_with_loop(tree: Tree<Int>, list: ListId) -> Outcome {
  // The refusal is that of the oldest item, whatever kind of override meets it.
  var adopted = copy tree, oldest_first = copy tree
  for override in tree.overrides(list) {
    _ = oldest_first.promote(override) catch refusal {
      expect adopted.adopt(list) fails refusal
      expect adopted.save() == tree.save()
      check_giving_way(tree, list)
      return :refused
    }
  }

  var looped = copy tree
  for override in tree.overrides(list) {
    if override.kind == :removal { _ = looped.promote(override) }
  }

  for override in looped.overrides(list) { _ = looped.promote(override) }
  reported = adopted.adopt(list)
  expect adopted.save() == looped.save()
  expect reported == looped.orphans().filter(orphan => not tree.has_override(orphan))
  match reported.size {
    0 => :no_orphans
    1 => :one_orphan
    else => :several_orphans
  }
}

// This follows README.md's advice for a refusal. Reverting the list's own removal or replacement
// gets past it, and leaves the parent its override and its value.
fn check_giving_way(before: Tree<Int>, list: ListId) {
  var tree = copy before, spared = List<Override>()
  loop {
    _ = tree.adopt(list) catch :in_the_way(own) {
      spared.push(own)
      mine = tree.overrides(list).first_where(mine => mine.item == own.item and mine.kind != :move)
      _ = tree.revert(mine else panic("the list has an override of that item"))
      continue
    }

    break
  }

  for own in spared {
    expect tree.has_override(own)
    expect tree.value_of(own.list, own.item) == before.value_of(own.list, own.item)
  }
}
