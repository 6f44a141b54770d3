// Makes every kind of bad call after each step of many histories. Each has to be refused for the
// right reason, and leave all that a user can see as it was.

import inherit { ItemId, Kind, ListId, Override, Tree }

import ./actions { Step, World, long_history, view_of }

test "a refused call changes nothing in any history" (steps: List<Step>) { try_bad_calls(steps) }

test "a refused call changes nothing in long histories" {
  set_time_limit(120s)
  for seed in 2000..2020 { try_bad_calls(long_history(seed)) }
}

fn try_bad_calls(steps: [Step]) {
  var start = World.new()
  start.play(steps, (world, turn) => {
    views = world.lists.map(list => view_of(world.tree, list))
    for list in world.lists { try_blocked_promotions(edit world.tree, list) }
    try_bad_positions(edit world.tree, turn.list)

    // This tries the items that are long gone too, since a caller may still hold their overrides.
    var number = 0
    while world.tree.item_numbered(number) is some(item) {
      try_bad_overrides(edit world.tree, turn.list, item)
      number += 1
    }

    expect world.lists.map(list => view_of(world.tree, list)) == views
  })
}

fn try_bad_positions(edit tree: Tree<Int>, list: ListId) {
  size = tree.size(list)
  for at in [Int.min_value(), -1, size, size + 1, Int.max_value()] {
    if at != size { expect tree.insert(list, at, -1) fails :no_such_position(at) }
    expect tree.remove(list, at) fails :no_such_position(at)
    expect tree.replace(list, at, -1) fails :no_such_position(at)
    expect tree.move(list, at, 0) fails :no_such_position(at)
    if size > 0 { expect tree.move(list, 0, at) fails :no_such_position(at) }
  }
}

fn try_bad_overrides(edit tree: Tree<Int>, list: ListId, item: ItemId) {
  overrides = tree.overrides(list)
  for kind in Kind.all {
    override = Override { list, item, kind }
    expect tree.has_override(override) == overrides.has(override)
    if not overrides.has(override) {
      expect tree.revert(override) fails :no_such_override
      expect tree.promote(override) fails :no_such_override
      expect tree.keep(override) fails :no_such_override
    } else if kind != :orphan {
      expect tree.keep(override) fails :not_an_orphan
    }
  }
}

fn try_blocked_promotions(edit tree: Tree<Int>, list: ListId) {
  parent = tree.parent(list) else return
  for own in tree.overrides(parent) {
    removal = Override { list, item: own.item, kind: :removal }
    if own.kind is :replacement | :orphan and tree.has_override(removal) {
      expect tree.promote(removal) fails :in_the_way(own)
    }

    replacement = Override { ..removal, kind: :replacement }
    if own.kind == :orphan and tree.has_override(replacement) {
      expect tree.promote(replacement) fails :in_the_way(own)
    }
  }
}
