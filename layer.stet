// All that one list stores, which is how it differs from its parent. The base is a layer over an
// empty list.

part proofs/layer

import ./item_id { ItemId }
import ./items {
  can_edit, edit_goes_one_way, edited, goes_one_way, has_no_repeats, inserted, is_like, moved,
  move_keeps_others, others_keep_their_order, removed, same_but, subject, swapped,
}
import ./order {
  Edit, Order, Swap, attached_if_not_split, attached_if_unchanged, has_its_rows, inherited_items,
  same_if_nothing_is_marked,
}

// What a list has done to an item, apart from moving it. An orphan is a replacement whose original
// is no longer in the parent.
pub type Change<T: Owned> = added(T) | replaced(T) | orphaned(T) | removed

// What an edit of the parent does to a list.
pub type Effect = unchanged | edited(Edit) | orphaned(ItemId)

pub type Layer<T: Owned> { pub readonly order: Order, pub readonly changes: Map<ItemId, Change<T>> }

internal fn Layer.new(parent_size: Int, take parent: ProofOnly<List<ItemId>>) -> Layer<T> {
  proved require parent.size == parent_size and has_no_repeats(parent)

  claim result.order.parent == parent and result.order.items == parent
  claim result.changes.is_empty() and every item: ItemId { not result.order.places(item) }

  Layer { order: Order.new(parent_size, parent), changes: Map() }
}

internal fn Layer.of_parts(take order: Order, take changes: Map<ItemId, Change<T>>) -> Layer<T> {
  claim identical(result.order, order) and identical(result.changes, changes)

  Layer { order, changes }
}

// Returns the value that this list gives an item, or none if it leaves that to its ancestors.
internal fn Layer.value(self, item: ItemId) -> read T? {
  match try @changes.get(item) {
    :added(value) | :replaced(value) | :orphaned(value) => value
    :removed => none
  }
}

// Returns the parent's items that this list has in a place of its own.
internal fn Layer.moved_items(self) -> List<ItemId> {
  proved require @is_sound()

  claim every item: ItemId { result.has(item) == @moves(item) } by { inherited_items(@order, item) }
  claim result.all_distinct(item => item)

  proof has_its_rows(@order)
  @order.skipped.items().filter(item => not @has_removed(item))
}

// Returns the position of an item that this list added, moved or has as an orphan.
internal fn Layer.position_of_placed(self, item: ItemId) -> Int {
  proved require @order.places(item)

  claim 0 <= result < @order.items.size
    and @order.items[result] == item
    and @order.placed.cell(result) == item

  @order.placed.find(item) else panic("an addition, a move or an orphan has a place of its own")
}

internal fn Layer.has_moved(self, item: ItemId) -> Bool {
  proved require @is_sound()

  claim result == @moves(item)

  proof inherited_items(@order, item)
  @order.skipped.find(item) is not none and not @has_removed(item)
}

internal fn Layer.has_removed(self, item: ItemId) -> Bool { @changes.get(item) is some(:removed) }

// Inserts an item that this list doesn't have. The parent only has it if it's an orphan that was
// promoted to the list that had removed its original.
internal fn Layer.insert(edit self, at: Int, item: ItemId, take value: T) -> Edit {
  proved require @is_sound() and can_edit(@order.items, :inserted(at, item))

  claim result == :inserted(at, item) and @has_made(old self, result, item)
  claim identical(@value(item), some(value)) and not @is_orphan(item)

  proof inherited_items(@order, item)
  @changes[item] = if @order.skipped.find(item) is none { :added(value) } else { :replaced(value) }
  @order.place(at, item)
  :inserted(at, item)
}

// Gives an item of this list a new value. An addition or an orphan is still one afterward.
internal fn Layer.replace(edit self, item: ItemId, take value: T) {
  proved require @is_sound() and @has(item)

  claim identical(@order, old @order) and @keeps_other_overrides(old self, item)
  claim identical(@value(item), some(value)) and @is_orphan(item) == (old self).is_orphan(item)

  change: Change<T> = match @changes.get(item) {
    some(:added(_)) => :added(value)
    some(:orphaned(_)) => :orphaned(value)
    else => :replaced(value)
  }

  @changes[item] = change
}

// Removes the item at a position. A removal that's an override is remembered, so that the item
// stays out of this list if the parent removes it too and then brings it back.
internal fn Layer.remove(edit self, at: Int, item: ItemId, is_override: Bool) -> Edit {
  proved require @is_sound() and can_edit(@order.items, :removed(at, item))
  proved require is_override or not @order.parent.has(item)

  claim result == :removed(at, item) and @has_made(old self, result, item)
  claim @value(item) is none and @has_removed(item) == is_override

  if is_override { @changes[item] = :removed } else { _ = @changes.swap_remove(item) }
  @order.remove(at, item)
  :removed(at, item)
}

internal fn Layer.move(edit self, from: Int, to: Int, item: ItemId) -> Edit {
  proved require @is_sound() and can_edit(@order.items, :removed(from, item))
  proved require 0 <= to < @order.items.size

  claim result == :swapped(Swap.of_move(from, to)) and @has_made(old self, result, item)
  claim @order.items == moved(old @order.items, from, to) and identical(@changes, old @changes)

  @order.remove(from, item)
  @order.place(to, item)
  :swapped(Swap.of_move(from, to))
}

internal fn Layer.revert_replacement(edit self, item: ItemId) {
  proved require @is_sound() and @changes.get(item) is some(:replaced(_))

  claim identical(@order, old @order) and @keeps_other_overrides(old self, item)
  claim not @changes.has(item)

  _ = @changes.swap_remove(item)
}

// Returns none if the item doesn't come back yet, because the parent doesn't have it either.
internal fn Layer.revert_removal(edit self, item: ItemId) -> Edit? {
  proved require @is_sound() and @has_removed(item)

  claim if result is some(insertion) {
    insertion is :inserted(_, restored)
      and restored == item
      and @has_made(old self, insertion, item)
  } else {
    @order.items == old @order.items and @keeps_other_overrides(old self, item)
  }

  claim not @changes.has(item) and not @order.places(item)

  @forget_removal(item)
  :inserted(try @order.restore(item), item)
}

internal fn Layer.revert_move(edit self, item: ItemId) -> Edit {
  proved require @is_sound() and @moves(item)

  claim result is :swapped(_) and @has_made(old self, result, item)
  claim same_but(old @order.items, @order.items, item)
  claim identical(@changes, old @changes) and not @order.places(item)

  from = @position_of_placed(item)
  @order.remove(from, item)
  to = @order.restore(item) else panic("the parent has every moved item")
  proof move_keeps_others(old @order.items, from, to)
  :swapped(Swap.of_move(from, to))
}

// Turns an orphan into an addition.
internal fn Layer.keep(edit self, item: ItemId) {
  proved require @is_sound() and @is_orphan(item)

  claim identical(@order, old @order) and @keeps_other_overrides(old self, item)
  claim identical(@value(item), (old self).value(item)) and @is_added(item)

  if @take_value(item) is some(value) { @changes[item] = :added(value) }
}

// Stops counting an item as moved, if it's where the parent now has it.
internal fn Layer.settle(edit self, item: ItemId) {
  proved require @is_sound() and @order.places(item)

  claim @order.items == old @order.items and @keeps_other_overrides(old self, item)
  claim identical(@changes, old @changes)
  claim if (old self).order.could_inherit(item) { not @order.places(item) }

  @order.settle(@position_of_placed(item), item)
}

// Records the removal of an item that the parent doesn't have at present.
internal fn Layer.remember_removal(edit self, item: ItemId) {
  proved require @is_sound() and not @has(item)

  claim identical(@order, old @order)
    and @keeps_other_overrides(old self, item)
    and @has_removed(item)

  @changes[item] = :removed
}

// Forgets the removal of an item that the parent doesn't have at present.
internal fn Layer.forget_removal(edit self, item: ItemId) {
  claim identical(@order, old @order) and same_changes_but(old @changes, @changes, item)
  claim identical(@value(item), (old self).value(item)) and not @has_removed(item)
  claim (old self).has_removed(item) or identical(self, old self)

  if @has_removed(item) { _ = @changes.swap_remove(item) }
}

internal fn Layer.follow(edit self, parent_edit: Edit) -> Effect {
  proved require @can_follow(parent_edit)

  claim @has_followed(old self, parent_edit) and @is_told_by(old self, result)
  claim if result is :edited(change) { is_like(change, parent_edit) }
  claim if result is :orphaned(_) { parent_edit is :removed(_, _) }

  match parent_edit {
    :inserted(parent_at, item) => @follow_insertion(parent_at, item)
    :removed(parent_at, item) => @follow_removal(parent_at, item)
    :swapped(swap) => {
      change = Edit.swapped(@order.follow_swap(swap))

      // The swap only cuts the list just before an inherited item, so additions go with their
      // anchors.
      proof attached_if_not_split(old @order, change)
      :edited(change)
    }
  }
}

// The item may be one that's coming back, which this list already removed or has its own version
// of.
fn Layer.follow_insertion(edit self, parent_at: Int, item: ItemId) -> Effect {
  proved require @can_follow(:inserted(parent_at, item))

  claim @has_followed(old self, :inserted(parent_at, item)) and @is_told_by(old self, result)
  claim result is :unchanged or (result is :edited(:inserted(_, same)) and same == item)

  proof inherited_items(@order, item)
  proof attached_if_unchanged(@order)
  if @has_removed(item) {
    @order.skip(parent_at, item)
    return :unchanged
  }

  at = @order.placed.find(item) else {
    new_at = @order.inherit(parent_at, item)
    proof attached_if_not_split(old @order, :inserted(new_at, item))
    proof others_keep_their_order(old @order.items, :inserted(new_at, item))
    proof edit_goes_one_way(old @order.items, :inserted(new_at, item))
    return :edited(:inserted(new_at, item))
  }

  @order.skip(parent_at, item)
  @order.settle(at, item)
  if @take_value(item) is some(value) { @changes[item] = :replaced(value) }
  :unchanged
}

fn Layer.follow_removal(edit self, parent_at: Int, item: ItemId) -> Effect {
  proved require @can_follow(:removed(parent_at, item))

  claim @has_followed(old self, :removed(parent_at, item)) and @is_told_by(old self, result)
  claim if result is :edited(change) { change is :removed(_, same) and same == item }

  proof attached_if_unchanged(@order)
  at = @order.take_over(parent_at, item) else return :unchanged
  if @take_value(item) is some(value) {
    @changes[item] = :orphaned(value)
    return :orphaned(item)
  }

  @order.remove(at, item)
  proof attached_if_not_split(old @order, :removed(at, item))
  proof others_keep_their_order(old @order.items, :removed(at, item))
  proof edit_goes_one_way(old @order.items, :removed(at, item))
  :edited(:removed(at, item))
}

// Forgets what this list has done to an item, and returns the value that it gave it.
internal fn Layer.take_value(edit self, item: ItemId) -> T? {
  claim identical(@order, old @order) and same_changes_but(old @changes, @changes, item)
  claim identical(result, (old self).value(item)) and not @changes.has(item)

  match take (try @changes.swap_remove(item)) {
    :added(value) | :replaced(value) | :orphaned(value) => value
    :removed => none
  }
}

// Claims are written in terms of these definitions, which are never compiled.

pub spec fn Layer.has(self, item: ItemId) -> Bool { @order.items.has(item) }

pub spec fn Layer.is_added(self, item: ItemId) -> Bool { @changes.get(item) is some(:added(_)) }

pub spec fn Layer.is_orphan(self, item: ItemId) -> Bool { @changes.get(item) is some(:orphaned(_)) }

pub spec fn Layer.moves(self, item: ItemId) -> Bool {
  @order.places(item) and @order.parent.has(item)
}

// Whether what the list has recorded about an item explains which of it and its parent have the
// item.
pub spec fn Layer.accounts_for(self, item: ItemId) -> Bool {
  is_in_parent = @order.parent.has(item)
  match @changes.get(item) {
    none => @has(item) == is_in_parent
    some(:removed) => not @has(item)
    some(:replaced(_)) => @has(item) and is_in_parent
    some(:added(_) | :orphaned(_)) => @has(item) and not is_in_parent
  }
}

// This isn't a claim on the type, since a promotion breaks it while a value is on its way up.
pub spec fn Layer.is_sound(self) -> Bool {
  every item: ItemId { @accounts_for(item) }
}

// Whether the list has edited itself, and left its overrides of all other items alone.
pub spec fn Layer.keeps_other_overrides(self, before: Layer<T>, item: ItemId) -> Bool {
  @is_sound()
    and @order.parent == before.order.parent
    and @order.places_the_same_but(before.order, item)
    and same_changes_but(before.changes, @changes, item)
}

// The same, for an edit that the lists below have to follow.
pub spec fn Layer.has_made(self, before: Layer<T>, change: Edit, item: ItemId) -> Bool {
  can_edit(before.order.items, change)
    and @order.items == edited(before.order.items, change)
    and @keeps_other_overrides(before, item)
}

pub spec fn same_changes_but<T: Owned>(
  before: Map<ItemId, Change<T>>,
  after: Map<ItemId, Change<T>>,
  item: ItemId,
) -> Bool {
  every other: ItemId {
    other == item or identical(after.get(other), before.get(other))
  }
}

// The item that the parent inserts may be one whose value this list has just handed up to it.
pub spec fn Layer.can_follow(self, parent_edit: Edit) -> Bool {
  can_edit(@order.parent, parent_edit) and every item: ItemId {
    @accounts_for(item)
      or (parent_edit is :inserted(_, new_item) and new_item == item and not @changes.has(item))
  }
}

// Whether the list has followed an edit of its parent.
pub spec fn Layer.has_followed(self, before: Layer<T>, parent_edit: Edit) -> Bool {
  @is_sound()
    and @order.parent == edited(before.order.parent, parent_edit)
    and @keeps_own_work(before, subject(parent_edit))
    and @has_same_removals(before)
    and goes_one_way(before.order.items, @order.items, parent_edit is :removed(_, _))
    and (not before.order.ignores(parent_edit) or @order.items == before.order.items)
    and @order.is_ready_to_settle(before.order, parent_edit)
}

// Whether an effect says what has happened to the list.
pub spec fn Layer.is_told_by(self, before: Layer<T>, effect: Effect) -> Bool {
  (every item: ItemId {
    (effect == :orphaned(item)) == (@is_orphan(item) and not before.is_orphan(item))
  })
    and if effect is :edited(change) {
      can_edit(before.order.items, change) and @order.items == edited(before.order.items, change)
    } else {
      @order.items == before.order.items
    }
}

// What holds of a list whatever its ancestors do. If they only inserted or removed an item, which
// is `touched`, the list's other items also keep their order.
pub spec fn Layer.keeps_own_work(self, before: Layer<T>, touched: ItemId?) -> Bool {
  (every item: ItemId {
    @keeps_value(before, item) and @is_placed_as_before(before, item)
  })
    and before.order.stays_attached_in(@order.items)
    and if touched is some(item) { same_but(before.order.items, @order.items, item) } else { true }
}

// An addition only stops being one if the parent comes to have the item too.
pub spec fn Layer.keeps_value(self, before: Layer<T>, item: ItemId) -> Bool {
  identical(@value(item), before.value(item))
    and @is_added(item) == (before.is_added(item) and not @order.parent.has(item))
}

// A move lasts while the parent has the item, and only an orphan gets a new place of its own.
pub spec fn Layer.is_placed_as_before(self, before: Layer<T>, item: ItemId) -> Bool {
  if before.order.parent.has(item) and @order.parent.has(item) {
    @order.places(item) == before.order.places(item)
  } else {
    before.order.places(item) or @is_orphan(item) or not @order.places(item)
  }
}

pub spec fn Layer.has_same_removals(self, before: Layer<T>) -> Bool {
  every item: ItemId { @has_removed(item) == before.has_removed(item) }
}
