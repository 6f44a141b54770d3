// Lemmas about promoting a list's overrides one after another.
//
// A list has at most one change of each item, and a promotion leaves all other items alone. So each
// change is promoted in a tree that, for its item, is still as it was at the start.

part of inherit

// What holds of an adoption between one promotion and the next.
spec fn Tree.is_adopting(self, start: Tree<T>, list: ListId) -> Bool {
  identical(@shape, start.shape)
    and @has_list(list)
    and @reads_as(start, list)
    and (every override: Override {
      if override.list == list and @holds(override) { start.holds(override) }
    })
    and every item: ItemId {
      @has_handed_up(start, list, item) or @leaves_alone(start, item)
    }
}

// Whether a list's change of an item has been promoted by now.
spec fn Tree.has_handed_up(self, start: Tree<T>, list: ListId, item: ItemId) -> Bool {
  start.has_changed(list, item) and not @has_changed(list, item)
}

// What holds for as long as only removals have been promoted.
spec fn Tree.has_only_thinned(self, start: Tree<T>, adopted: ListId) -> Bool {
  every list: ListId {
    if @is_bystander(list, adopted) { is_thinned(start.items(list), @items(list)) }
  }
}

proof fn starts_adopting<T: Owned>(tree: Tree<T>, list: ListId) {
  require tree.has_list(list)

  claim tree.is_adopting(tree, list), tree.all_work_outlasts_adoption(tree, list)
  claim tree.has_only_thinned(tree, list), tree.all_follow_survivors(tree, list)
}

proof fn stays_unblocked<T: Owned>(start: Tree<T>, tree: Tree<T>, override: Override) {
  require tree.is_adopting(start, override.list), tree.holds(override)
  require not start.is_blocked(override)

  claim every own: Override { not tree.is_in_the_way(own, override) }

  // Nothing is ever in a move's way, and no earlier promotion has touched a change's item.
  prove override.kind == :move or tree.leaves_alone(start, override.item)
}

proof fn promotion_leaves_alone<T: Owned>(
  before: Tree<T>,
  after: Tree<T>,
  promoted: Override,
  list: ListId,
  item: ItemId,
) {
  require after.is_promotion_of(before, promoted), touched_by(promoted) != item
  require after.has_list(list)
  decreases list.index

  claim after.leaves_alone_in(before, list, item)

  (was, now) = (before.layers[list.index], after.layers[list.index])
  if after.shape.parent_of(list) is some(parent) {
    promotion_leaves_alone(before, after, promoted, parent, item)
  }

  prove fits(after.shape, after.layers, list), fits(before.shape, before.layers, list)
  if list == promoted.list {
    keeps_other_changes(before, after, promoted, item)
  } else if after.shape.parent_of(promoted.list) != list {
    prove now.keeps_value(was, item), now.has_removed(item) == was.has_removed(item)
  }
}

proof fn is_touched_once<T: Owned>(
  start: Tree<T>,
  before: Tree<T>,
  after: Tree<T>,
  promoted: Override,
  item: ItemId,
) {
  require before.is_adopting(start, promoted.list), after.is_promotion_of(before, promoted)

  claim if touched_by(promoted) == item {
    before.leaves_alone(start, item)
  } else {
    after.leaves_alone(before, item)
  }

  if touched_by(promoted) != item {
    prove every list: ListId {
      if after.has_list(list) { after.leaves_alone_in(before, list, item) }
    } by {
      promotion_leaves_alone(before, after, promoted, list, item)
    }
  }
}

proof fn adopts_one_more<T: Owned>(
  start: Tree<T>,
  before: Tree<T>,
  after: Tree<T>,
  promoted: Override,
) {
  list = promoted.list

  require before.is_adopting(start, list), after.is_promotion_of(before, promoted)

  claim after.is_adopting(start, list)
  claim every orphan: Override {
    is_new_orphan(start.layers, after.layers, orphan)
      == (is_new_orphan(start.layers, before.layers, orphan)
        or is_new_orphan(before.layers, after.layers, orphan))
  }

  prove every item: ItemId {
    after.leaves_alone(before, item) or touched_by(promoted) == item
  } by {
    is_touched_once(start, before, after, promoted, item)
  }

  if touched_by(promoted) is some(item) {
    prove before.leaves_alone(start, item)
    if after.layers[list.index].changes.get(item) is some(change) {
      prove not after.holds(Override { list, item, kind: kind_of(change) })
    }

    prove after.has_handed_up(start, list, item)
  }
}

proof fn work_outlasts_one_more<T: Owned>(
  start: Tree<T>,
  before: Tree<T>,
  after: Tree<T>,
  promoted: Override,
) {
  adopted = promoted.list

  require before.is_adopting(start, adopted), after.is_promotion_of(before, promoted)
  require before.all_work_outlasts_adoption(start, adopted)

  claim after.all_work_outlasts_adoption(start, adopted)

  prove every list: ListId {
    if after.has_list(list) and list != adopted {
      after.work_outlasts_adoption(start, adopted, list)
    }
  } by {
    prove before.work_outlasts_adoption(start, adopted, list)
    if after.shape.parent_of(adopted) == list {
      prove every item: ItemId { after.keeps_orphan_or_replaced(start, list, item) } by {
        is_touched_once(start, before, after, promoted, item)
      }
    } else if after.shape.parent_of(adopted) is some(parent)
        and after.shape.is_below(list, parent) {
      prove every item: ItemId {
        after.keeps_value_or_removal(start, list, item)
          and after.keeps_move_or_addition(start, list, item)
      } by {
        override_outlasts_one_more(start, before, after, promoted, list, item)
      }
    }
  }
}

proof fn override_outlasts_one_more<T: Owned>(
  start: Tree<T>,
  before: Tree<T>,
  after: Tree<T>,
  promoted: Override,
  list: ListId,
  item: ItemId,
) {
  require before.is_adopting(start, promoted.list), after.is_promotion_of(before, promoted)
  require list != promoted.list, after.shape.parent_of(promoted.list) != list
  require before.keeps_value_or_removal(start, list, item),
    before.keeps_move_or_addition(start, list, item)

  claim after.keeps_value_or_removal(start, list, item),
    after.keeps_move_or_addition(start, list, item)

  is_touched_once(start, before, after, promoted, item)
  prove after.keeps_value_or_removal(before, list, item),
    after.keeps_move_or_addition(before, list, item)
  if after.shape.parent_of(list) is some(parent) {
    prove before.leaves_alone_in(start, parent, item) or after.leaves_alone_in(before, parent, item)
  }
}

// The removals come first, and reorder nothing, so they leave every item just after its nearest
// earlier survivor. The other promotions take nothing out, and never part an item from its anchor.
proof fn stays_attached_once_more<T: Owned>(
  start: Tree<T>,
  before: Tree<T>,
  after: Tree<T>,
  promoted: Override,
) {
  adopted = promoted.list

  require before.is_adopting(start, adopted), after.is_promotion_of(before, promoted)
  require before.all_follow_survivors(start, adopted)
  require promoted.kind != :removal or before.has_only_thinned(start, adopted)

  claim after.all_follow_survivors(start, adopted)
  claim promoted.kind != :removal or after.has_only_thinned(start, adopted)

  if promoted.kind == :removal {
    prove every list: ListId {
      if after.is_bystander(list, adopted) { is_thinned(start.items(list), after.items(list)) }
    } by {
      if after.items(list) != before.items(list) {
        thinned_twice(start.items(list), before.items(list), after.items(list))
      }
    }

    attached_if_thinned(start, after, adopted)
  } else {
    prove every list: ListId {
      if after.is_bystander(list, adopted) { after.follows_survivors(start, list) }
    } by {
      // An item that has gone doesn't come back.
      prove every item in start.items(list) {
        before.items(list).has(item) == after.items(list).has(item)
      } by {
        is_touched_once(start, before, after, promoted, item)
      }

      attached_if_none_leave(start, before, after, list)
    }
  }
}

proof fn attached_if_thinned<T: Owned>(start: Tree<T>, tree: Tree<T>, adopted: ListId) {
  require tree.has_only_thinned(start, adopted)

  claim every list: ListId {
    if tree.is_bystander(list, adopted) { tree.follows_survivors(start, list) }
  } by {
    (was, now) = (start.items(list), tree.items(list))
    prove every was_at in 0..was.size {
      every at in 0..now.size {
        if was[was_at] == now[at] { now.get(at - 1) == nearest_survivor(was, now, was_at) }
      }
    } by {
      thinning_closes_up(was, now, was_at, at, was_at)
    }
  }
}

proof fn attached_if_none_leave<T: Owned>(
  start: Tree<T>,
  before: Tree<T>,
  after: Tree<T>,
  list: ListId,
) {
  (first, was, now) = (start.items(list), before.items(list), after.items(list))

  require before.follows_survivors(start, list), after.keeps_own_work(before, list)
  require every item in first { was.has(item) == now.has(item) }
  require every item in was { now.has(item) }
  require every item: ItemId {
    if after.layers[list.index].is_orphan(item) { before.layers[list.index].is_orphan(item) }
  }

  claim after.follows_survivors(start, list)

  order = before.layers[list.index].order
  prove every first_at in 0..first.size {
    every at in 0..now.size {
      if first[first_at] == now[at] and after.layers[list.index].order.places(now[at]) {
        now.get(at - 1) == nearest_survivor(first, now, first_at)
      }
    }
  } by {
    same_survivor(first, was, now, first_at)
    inherited_items(order, now[at])
    prove order.places(now[at])
    if was.find(now[at]) is some(was_at) {
      prove order.is_attached(was_at)
      unfold order.stays_attached_in(now)
      prove now.get(at - 1) == was.get(was_at - 1)
      prove was.get(was_at - 1) == nearest_survivor(first, was, first_at)
    }
  }
}

proof fn ends_adopting<T: Owned>(start: Tree<T>, tree: Tree<T>, list: ListId) {
  require tree.is_adopting(start, list)
  require every override: Override { override.list != list or not tree.holds(override) }

  claim tree.has_adopted(start, list)

  if tree.shape.parent_of(list) is not none { no_overrides_equals_parent(tree, list) }
}

// These are for proved.stet, which can't look inside a tree.

internal proof fn adoption_keeps_mine<T: Owned>(
  before: Tree<T>,
  after: Tree<T>,
  adopted: ListId,
  mine: Override,
) {
  require after.has_adopted(before, adopted), after.all_work_outlasts_adoption(before, adopted)
  require before.holds(mine), mine.list != adopted

  item = mine.item

  claim if mine.kind == :orphan
      or before.shape.parent_of(adopted) != mine.list
      or every kind: Kind { not before.holds(Override { list: adopted, item, kind }) } {
    after.keeps_value_or_removal(before, mine.list, item)
  }

  if before.shape.parent_of(adopted) == mine.list {
    prove after.keeps_orphan_or_replaced(before, mine.list, item)
  }
}

internal proof fn adoption_keeps_mine_attached<T: Owned>(
  before: Tree<T>,
  after: Tree<T>,
  adopted: ListId,
  mine: Override,
  was_at: Int,
) {
  (list, item, kind) = (mine.list, mine.item, mine.kind)
  (was, now) = (before.items(list), after.items(list))

  require after.has_adopted(before, adopted), after.all_work_outlasts_adoption(before, adopted)
  require after.all_follow_survivors(before, adopted), after.is_bystander(list, adopted)
  require before.holds(mine), kind != :removal, was.get(was_at) == item

  claim kind == :move or now.has(item)
  claim every at in 0..now.size {
    if now[at] == item
        and (kind == :move
          or not items_above(after.layers, after.shape.parent_of(list)).has(item)) {
      now.get(at - 1) == nearest_survivor(was, now, was_at)
    }
  }

  prove after.work_outlasts_adoption(before, adopted, list)
  prove after.keeps_value_or_removal(before, list, item),
    after.keeps_move_or_addition(before, list, item)
  inherited_items(after.layers[list.index].order, item)
  prove after.follows_survivors(before, list)
}
