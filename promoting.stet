// Promoting an override, which makes it in the parent instead.

part of inherit

// Makes an override in the parent instead, from where it flows down to the parent's other lists.
// This list reads as it did. An added or moved item goes just after the nearest earlier item that
// this list inherits in place, or to the front. The orphans that a removal makes in other lists are
// returned.
//
// A removal is refused while the parent has its own replacement of the item, or has it as an
// orphan, and a replacement is refused while the parent has it as an orphan. Otherwise they drop or
// overwrite the parent's own value, even an orphan that it has kept. To hold on to that value,
// revert this list's override instead.
pub fn Tree.promote(edit self, override: Override) -> List<Override> fails Refusal {
  claim if not (old self).holds(override) {
    fails :no_such_override
  } else if any own: Override { (old self).is_in_the_way(own, override) } {
    fails :in_the_way(_)
  } else {
    succeeds
  }

  claim if fails :in_the_way(own) { (old self).is_in_the_way(own, override) }
  claim if succeeds {
    @is_promotion_of(old self, override) and reports(old @layers, @layers, result)
  }

  if not @has_override(override) { fail :no_such_override }
  if @in_the_way_of(override) is some(own) { fail :in_the_way(own) }
  parent = @parent(override.list) else panic("the base has no overrides")
  match override.kind {
    :addition | :orphan => @promote_addition(override, parent)
    :removal => return @promote_removal(override, parent)
    :replacement => @promote_replacement(override, parent)
    :move => @promote_move(override, parent)
  }

  []
}

// Returns the parent's own replacement or orphan that promoting an override would discard.
fn Tree.in_the_way_of(self, override: Override) -> Override? {
  claim every own: Override { (result == own) == @is_in_the_way(own, override) }

  orphan = Override { list: try @parent(override.list), item: override.item, kind: :orphan }
  replacement = Override { ..orphan, kind: :replacement }
  if override.kind is :removal | :replacement and @has_override(orphan) { return orphan }
  if override.kind is :removal and @has_override(replacement) { replacement } else { none }
}

fn Tree.promote_addition(edit self, override: Override, parent: ListId) {
  proved require @holds(override) and @shape.parent_of(override.list) == parent
  proved require override.kind is :addition | :orphan

  claim @has_made_in_parent(old self, override) and reports(old @layers, @layers, [])

  Override { list, item, .. } = override
  proof inherited_items(@layer(list).order, item)
  at = @layer(list).order.after_anchor(@layer(list).position_of_placed(item))
  value = @layers[list.index].take_value(item) else panic("an addition has a value")
  insertion = @layers[parent.index].insert(at, item, value)
  proof others_keep_their_order((old self).items(parent), insertion)
  pass_down(@shape, edit @layers, parent, insertion)
  proof no_removal_goes_stale(@shape, old @layers, @layers)
  proof values_stay(@shape, old @layers, @layers, parent, item)

  // These steps make the proof quicker.
  prove @reads_as(old self, list)
  prove @has_dropped(old self, override)
}

fn Tree.promote_removal(edit self, override: Override, parent: ListId) -> List<Override> {
  proved require @holds(override) and @shape.parent_of(override.list) == parent
  proved require override.kind is :removal

  claim @has_made_in_parent(old self, override) and reports(old @layers, @layers, result)

  Override { list, item, .. } = override
  var orphans = List<Override>()
  proof inherited_items(@layer(list).order, item)
  if @layer(list).order.skipped.find(item) is some(at) {
    proof others_keep_their_order(@items(parent), :removed(at, item))
    orphans = @take_out(parent, at, item, :removal)
  } else {
    // The parent lacks the item just now, so there's nothing to take out. But a higher list has it,
    // or this removal would have been forgotten, so the parent has to keep it from coming back.
    @layers[parent.index].remember_removal(item)
    proof same_values(@shape, old @layers, @layers, item)
    proof no_removal_goes_stale(@shape, old @layers, @layers)
    proof nothing_to_pass_down(old self, self, parent, item)
  }

  // These steps make the proof several times quicker.
  prove @affects_no_other_item(old self, parent, item) and @items(list) == (old self).items(list)
  prove every other: ListId {
    if @has_list(other) and other != parent { @work_outlasts_edit(old self, parent, other, item) }
  }

  prove not @items(parent).has(item)

  spec removed_above = @layers
  @layers[list.index].forget_removal(item)
  proof no_removal_goes_stale(@shape, removed_above, @layers)
  proof values_stay(@shape, old @layers, @layers, parent, item)
  proof same_values(@shape, removed_above, @layers, item)
  prove @has_dropped(old self, override) by { loses_just_a_removal(old self, self, override) }
  orphans
}

fn Tree.promote_replacement(edit self, override: Override, parent: ListId) {
  proved require @holds(override) and @shape.parent_of(override.list) == parent
  proved require override.kind is :replacement

  claim @has_made_in_parent(old self, override) and reports(old @layers, @layers, [])
  claim @keeps_to_its_kind(old self, :replacement)

  Override { list, item, .. } = override
  value = @layers[list.index].take_value(item) else panic("a replacement has a value")
  proof is_older(old self, list, item)
  @layers[parent.index].replace(item, value)
  proof no_removal_goes_stale(@shape, old @layers, @layers)
  proof values_stay(@shape, old @layers, @layers, parent, item)
  prove every layer in old @layers { layer.keeps_own_work(layer, item) } by {
    unchanged_keeps_own_work(layer, item)
  }
}

fn Tree.promote_move(edit self, override: Override, parent: ListId) {
  proved require @holds(override) and @shape.parent_of(override.list) == parent
  proved require override.kind is :move

  claim @has_made_in_parent(old self, override) and reports(old @layers, @layers, [])
  claim @keeps_to_its_kind(old self, :move)
    and @keeps_orphan_or_replaced(old self, parent, override.item)
  claim identical(@layers[parent.index].changes, (old @layers)[parent.index].changes)

  Override { list, item, .. } = override
  order = @layer(list).order
  proof inherited_items(order, item)
  from = order.skipped.find(item) else panic("the parent has every moved item")
  gap = order.after_anchor(@layer(list).position_of_placed(item))
  to = if from < gap { gap - 1 } else { gap }
  proof move_keeps_others(@items(parent), from, to)
  swap = @layers[parent.index].move(from, to, item)
  pass_down(@shape, edit @layers, parent, swap)
  @layers[list.index].settle(item)
  proof no_removal_goes_stale(@shape, old @layers, @layers)
  proof values_stay(@shape, old @layers, @layers, parent, item)
  proof same_values(@shape, old @layers, @layers, item)

  // These steps make the proof quicker.
  prove @reads_as(old self, list)
  prove @has_dropped(old self, override) by { loses_just_a_move(old self, self, override) }
  prove every other: ListId {
    other == parent or goes_one_way((old self).items(other), @items(other), is_removal: false)
  }
}

// Claims are written in terms of these definitions, which are never compiled.

// Whether the parent has an override that stops a list from promoting its own.
spec fn Tree.is_in_the_way(self, own: Override, promoted: Override) -> Bool {
  @holds(own)
    and @shape.parent_of(promoted.list) == own.list
    and own.item == promoted.item
    and match own.kind {
      :orphan => promoted.kind is :removal | :replacement
      :replacement => promoted.kind == :removal
      :addition | :removal | :move => false
    }
}

// All that a promotion guarantees of the tree that it leaves.
spec fn Tree.is_promotion_of(self, before: Tree<T>, promoted: Override) -> Bool {
  parent = @shape.parent_of(promoted.list) else return false
  before.holds(promoted)
    and @has_made_in_parent(before, promoted)
    and @keeps_orphan_or_replaced(before, parent, promoted.item)
    and @keeps_to_its_kind(before, promoted.kind)
    and @items_made == before.items_made
    and (promoted.kind == :removal or reports(before.layers, @layers, []))
    and (promoted.kind != :move
      or identical(@layers[parent.index].changes, before.layers[parent.index].changes))
}

// Whether this is `before` with an override made in the parent instead. For every other list, it's
// an edit of that parent.
spec fn Tree.has_made_in_parent(self, before: Tree<T>, override: Override) -> Bool {
  parent = @shape.parent_of(override.list) else return false
  @reads_as(before, override.list)
    and @has_dropped(before, override)
    and @affects_no_other_item(before, parent, override.item)
    and same_but(before.items(parent), @items(parent), override.item)
    and every list: ListId {
      if @has_list(list) and list != parent and list != override.list {
        @work_outlasts_edit(before, parent, list, touched_by(override))
          and goes_one_way(before.items(list), @items(list), override.kind == :removal)
      }
    }
}

// Whether a list still has its orphan of an item, with the same value, or still has the item if it
// had replaced it. Even a child's promotion leaves it this much.
spec fn Tree.keeps_orphan_or_replaced(self, before: Tree<T>, list: ListId, item: ItemId) -> Bool {
  orphan = Override { list, item, kind: :orphan }
  if before.holds(orphan) {
    @holds(orphan) and identical(@value(list, item), before.value(list, item))
  } else {
    @items(list).has(item) or not before.holds(Override { list, item, kind: :replacement })
  }
}
