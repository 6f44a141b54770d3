// Adopting a list, which promotes all of its overrides in one call.

part of inherit

// Promotes all of a list's overrides, so that its parent reads as it does. The removals go first
// and then the others, each group in the order that `overrides` gives them. The orphans that this
// makes in other lists are returned, in the order that `orphans` gives them. If any of the
// promotions would be refused, none is made, and the refusal is that of the oldest item.
pub fn Tree.adopt(edit self, list: ListId) -> List<Override> fails Refusal {
  claim if any override: Override { override.list == list and (old self).is_blocked(override) } {
    fails :in_the_way(own) and (old self).is_oldest_in_the_way(own, list)
  } else {
    succeeds
  }

  claim @reads_as(old self, list) and @items_made == old @items_made
  claim if succeeds {
    @has_adopted(old self, list)
      and @all_work_outlasts_adoption(old self, list)
      and @all_follow_survivors(old self, list)
      and reports(old @layers, @layers, result)
  }

  claim if every override: Override { override.list != list or not (old self).holds(override) } {
    identical(self, old self)
  }

  var overrides = @overrides(list)

  // No promotion puts anything in the way of a later one, so they can all be checked first.
  for at, override in overrides {
    invariant every i in 0..at { not @is_blocked(overrides[i]) }

    if @in_the_way_of(override) is some(own) { fail :in_the_way(own) }
  }

  // An item that loses its anchor has to find the nearest earlier survivor before anything moves.
  overrides.sort_by(override => override.kind != :removal)

  var orphans = List<Override>()
  proof starts_adopting(self, list)
  for at, override in overrides {
    invariant @is_adopting(old self, list) and reports(old @layers, @layers, orphans)
    invariant @all_work_outlasts_adoption(old self, list) and @all_follow_survivors(old self, list)
    invariant @has_only_thinned(old self, list)
      or every i in at..overrides.size { overrides[i].kind != :removal }
    invariant @items_made == old @items_made and (at > 0 or identical(self, old self))
    invariant every i in 0..overrides.size { @holds(overrides[i]) == (i >= at) }

    spec before = self
    proof stays_unblocked(old self, self, override)
    orphans.append(@promote(override))
    proof adopts_one_more(old self, before, self, override)
    proof work_outlasts_one_more(old self, before, self, override)
    proof stays_attached_once_more(old self, before, self, override)
  }

  proof ends_adopting(old self, self, list)

  // The sort is stable, so each list's orphans stay in the order of their items.
  orphans.sort_by(orphan => orphan.list.index)
  orphans
}

// Claims are written in terms of these definitions, which are never compiled.

// Whether an override exists, and one of the parent's is in its way.
spec fn Tree.is_blocked(self, promoted: Override) -> Bool {
  @holds(promoted) and any own: Override { @is_in_the_way(own, promoted) }
}

// Whether the parent's override is in the way of one of a list's, and no older item is blocked.
spec fn Tree.is_oldest_in_the_way(self, own: Override, list: ListId) -> Bool {
  (any override: Override {
    override.list == list and @holds(override) and @is_in_the_way(own, override)
  })
    and every override: Override {
      if override.list == list and @is_blocked(override) { own.item <= override.item }
    }
}

// Whether this is `before` with all of a list's overrides made in the parent instead.
spec fn Tree.has_adopted(self, before: Tree<T>, list: ListId) -> Bool {
  identical(@shape, before.shape)
    and (every override: Override { override.list != list or not @holds(override) })
    and (if @shape.parent_of(list) is some(parent) {
      @items(parent) == before.items(list) and every item in @items(parent) {
        identical(@value(parent, item), before.value(list, item))
      }
    } else {
      true
    })
    and every item: ItemId {
      before.has_changed(list, item) or @leaves_alone(before, item)
    }
}

// Whether a list has an override of an item, apart from a move.
spec fn Tree.has_changed(self, list: ListId, item: ItemId) -> Bool {
  @shape.parent_of(list) is not none and @layers[list.index].changes.has(item)
}

// Whether nothing about an item has changed in any list, apart from where it is.
spec fn Tree.leaves_alone(self, before: Tree<T>, item: ItemId) -> Bool {
  every list: ListId {
    if @has_list(list) { @leaves_alone_in(before, list, item) }
  }
}

spec fn Tree.leaves_alone_in(self, before: Tree<T>, list: ListId, item: ItemId) -> Bool {
  if not (@has_list(list) and before.has_list(list)) { return false }
  (was, now) = (before.layers[list.index], @layers[list.index])
  identical(now.changes.get(item), was.changes.get(item))
    and now.has(item) == was.has(item)
    and identical(@value(list, item), before.value(list, item))
}

// Whether every other list's own work has outlasted the adoption of one.
spec fn Tree.all_work_outlasts_adoption(self, before: Tree<T>, adopted: ListId) -> Bool {
  every list: ListId {
    if @has_list(list) and list != adopted { @work_outlasts_adoption(before, adopted, list) }
  }
}

// Whether one list's own work has outlasted the adoption of another. The parent only has to keep
// its orphans and the items that it has replaced. A list that isn't below it doesn't change at all.
spec fn Tree.work_outlasts_adoption(self, before: Tree<T>, adopted: ListId, list: ListId) -> Bool {
  if not (@has_list(list) and before.has_list(list)) { return false }
  if @shape.parent_of(adopted) == list {
    every item: ItemId { @keeps_orphan_or_replaced(before, list, item) }
  } else if @shape.parent_of(adopted) is some(parent) and @shape.is_below(list, parent) {
    every item: ItemId {
      @keeps_value_or_removal(before, list, item) and @keeps_move_or_addition(before, list, item)
    }
  } else {
    identical(@layers[list.index], before.layers[list.index]) and @reads_as(before, list)
  }
}

// Whether a list's move of an item has lasted if the parent has the item, and its addition has if
// the parent doesn't.
spec fn Tree.keeps_move_or_addition(self, before: Tree<T>, list: ListId, item: ItemId) -> Bool {
  is_in_parent = items_above(@layers, @shape.parent_of(list)).has(item)
  override = Override { list, item, kind: if is_in_parent { :move } else { :addition } }
  @holds(override) or not before.holds(override)
}

// Whether adopting a list has kept the attached items of all the other lists in their places, apart
// from the parent's.
spec fn Tree.all_follow_survivors(self, before: Tree<T>, adopted: ListId) -> Bool {
  every list: ListId {
    if @is_bystander(list, adopted) { @follows_survivors(before, list) }
  }
}

// Whether a list is neither the adopted one nor its parent.
spec fn Tree.is_bystander(self, list: ListId, adopted: ListId) -> Bool {
  @has_list(list) and list != adopted and @shape.parent_of(adopted) != list
}

// Whether each of a list's additions, moved items and orphans comes just after the nearest earlier
// item of `before` that the list still has, or at the front if there's none.
spec fn Tree.follows_survivors(self, before: Tree<T>, list: ListId) -> Bool {
  opaque

  (was, now) = (before.items(list), @items(list))
  @has_list(list) and every was_at in 0..was.size {
    every at in 0..now.size {
      if was[was_at] == now[at] and @layers[list.index].order.places(now[at]) {
        now.get(at - 1) == nearest_survivor(was, now, was_at)
      }
    }
  }
}
