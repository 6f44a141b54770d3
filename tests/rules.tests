// Checks the rules in NOTES.md after every step of many histories, by comparing the tree with a
// copy from before the step.

import inherit { ItemId, ListId, Override, Tree }

import ./actions { Action, Step, Turn, World, busy_adoption, long_history }

test "the rules hold in any history" (steps: List<Step>) { check_rules(World.new(), steps) }

test "the rules hold in long histories" {
  set_time_limit(120s)
  for seed in 0..100 { check_rules(World.new(), long_history(seed)) }
}

test "the rules hold when lists with many overrides are adopted" {
  set_time_limit(120s)
  for seed in 6000..6200 { check_rules(World.new(), busy_adoption(seed)) }
}

pub fn check_rules(take start: World, steps: [Step]) {
  var world = start
  world.play(steps, (now, turn) => check_turn(now, turn))

  // Whatever has happened, reverting every override leads back to the base.
  for list in world.lists {
    while world.tree.overrides(list).first() is some(override) { _ = world.tree.revert(override) }
    expect world.tree.values(list) == world.tree.values(world.tree.base())
  }
}

fn check_turn(world: World, turn: Turn) {
  (before, after, edited, action) = (turn.before.tree, world.tree, turn.list, turn.action)
  check_edited_list(before, after, edited, action)
  expect turn.reported == after.orphans().filter(orphan => not before.has_override(orphan))
  expect after.orphans() == world.lists.flat_map(
    list => after.overrides(list).filter(override => override.kind == :orphan)
  )

  // A promotion is an edit of the parent.
  is_promotion = action is :promote(_) | :adopt
  top = if is_promotion { after.parent(edited) else edited } else { edited }
  for list in turn.before.lists {
    check_list(after, list)
    if list == edited { continue }
    check_replaced_items_stay(before, after, list)
    if list == top { continue }
    check_own_work_is_kept(before, after, list)
    check_attached_items_follow(before, after, list)

    // A list that promotes an override reads as it did, and so do the lists below it.
    is_shielded = is_promotion and is_below(after, list, edited)
    if is_below(after, list, top) and not is_shielded {
      (was, now) = (items(before, list), items(after, list))
      if action is :adopt {
        check_only_adopted_items_change(was, now, before.overrides(edited))
      } else {
        check_order_is_kept(was, now, action)
      }
    } else {
      expect items(after, list) == items(before, list)
      expect after.values(list) == before.values(list)
    }
  }
}

// A list's own edits do what they would to an ordinary list.
fn check_edited_list(before: Tree<Int>, after: Tree<Int>, list: ListId, action: Action) {
  var expected = before.values(list)
  match action {
    :insert(at, value) => expected.insert(at, value)
    :remove(at) => _ = expected.remove(at)
    :replace(at, value) => expected[at] = value
    :move(from, to) => {
      value = expected.remove(from)
      expected.insert(to, value)
    }
    :derive => {}
    :promote(override) | :keep(override) => expect not after.has_override(override)
    :adopt => {
      parent = after.parent(list) else list
      expect after.overrides(list).is_empty()
      expect items(after, parent) == items(before, list) and after.values(parent) == expected
    }
    :revert(override) => {
      expect after.overrides(list) == before.overrides(list).filter(other => other != override)
      return
    }
  }

  expect after.values(list) == expected
}

pub fn check_list(tree: Tree<Int>, list: ListId) {
  for at, item in items(tree, list) { expect tree.position_of(list, item) == at }
  if tree.parent(list) is some(parent) and tree.overrides(list).is_empty() {
    expect tree.values(list) == tree.values(parent)
  }
}

// No call on another list, even a child's promotion, takes out an item that I've replaced, or
// changes the value of my orphan.
fn check_replaced_items_stay(before: Tree<Int>, after: Tree<Int>, list: ListId) {
  for override in before.overrides(list) {
    if override.kind is :replacement | :orphan {
      expect after.position_of(list, override.item) is not none
    }

    if override.kind == :orphan {
      expect after.value_of(list, override.item) == before.value_of(list, override.item)
    }
  }
}

// Nothing that an ancestor does takes away a value of mine, or brings back what I've removed.
fn check_own_work_is_kept(before: Tree<Int>, after: Tree<Int>, list: ListId) {
  for override in before.overrides(list) {
    position = after.position_of(list, override.item)
    match override.kind {
      :addition | :replacement | :orphan => {
        expect position is some(at) and after.get(list, at) == before.value_of(list, override.item)
      }
      :removal => expect position is none
      :move => {}
    }

    parent = parent_of(after, list)
    if override.kind == :replacement and after.position_of(parent, override.item) is none {
      expect after.orphans().has(Override { ..override, kind: :orphan })
    }
  }
}

// Each of my additions, moved items and orphans comes just after the nearest earlier item of my
// list that survived the call, or at the front.
fn check_attached_items_follow(before: Tree<Int>, after: Tree<Int>, list: ListId) {
  (was, now) = (items(before, list), items(after, list))
  for override in after.overrides(list) {
    if override.kind is :removal | :replacement { continue }
    was_at = was.find(override.item) else panic("only a list's own edit gives it such an item")
    at = now.find(override.item) else panic("a list has what it added, moved or has as an orphan")
    expect now.get(at - 1) == was[..was_at].last_where(item => now.has(item))
  }
}

// Only a move in an ancestor changes the order of what a list already had.
fn check_order_is_kept(before: [ItemId], after: [ItemId], action: Action) {
  is_move = match action {
    :move(_, _) => true
    :revert(override) | :promote(override) => override.kind == :move
    else => false
  }

  if is_move {
    expect before.sorted() == after.sorted()
  } else {
    expect before.filter(item => after.has(item)) == after.filter(item => before.has(item))
    expect (before.size - after.size).abs() <= 1
  }
}

// An adoption only brings or takes the items that it's about, and only its moves change the order.
fn check_only_adopted_items_change(before: [ItemId], after: [ItemId], adopted: [Override]) {
  for item in before.filter(item => not after.has(item)) {
    expect adopted.any(override => override.item == item and override.kind == :removal)
  }

  for item in after.filter(item => not before.has(item)) {
    expect adopted.any(override => override.item == item and override.kind is :addition | :orphan)
  }

  if adopted.all(override => override.kind != :move) {
    expect before.filter(item => after.has(item)) == after.filter(item => before.has(item))
  }
}

fn items(tree: Tree<Int>, list: ListId) -> List<ItemId> {
  List.filled_by(tree.size(list), at => tree.item_at(list, at) else panic("it's within the size"))
}

fn parent_of(tree: Tree<Int>, list: ListId) -> ListId {
  tree.parent(list) else panic("a list with overrides has a parent")
}

fn is_below(tree: Tree<Int>, list: ListId, ancestor: ListId) -> Bool {
  tree.parent(list) is some(parent) and (parent == ancestor or is_below(tree, parent, ancestor))
}
