// All that one list stores, which is how it differs from its parent. The base is a layer over an
// empty list.

import ./item_id { ItemId }
import ./order { Edit, Order, Swap }

// What a list has done to an item, apart from moving it. An orphan is a replacement whose original
// is no longer in the parent.
pub type Change<T: Owned> = added(T) | replaced(T) | orphaned(T) | removed

// What an edit of the parent does to a list.
pub type Effect = unchanged | edited(Edit) | orphaned(ItemId)

pub type Layer<T: Owned> { pub readonly order: Order, pub readonly changes: Map<ItemId, Change<T>> }

pub fn Layer.new(parent_size: Int, take parent: ProofOnly<List<ItemId>>) -> Layer<T> {
  Layer { order: Order.new(parent_size, parent), changes: Map() }
}

// Returns the value that this list gives an item, or none if it leaves that to its ancestors.
pub fn Layer.value(self, item: ItemId) -> read T? {
  match try @changes.get(item) {
    :added(value) | :replaced(value) | :orphaned(value) => value
    :removed => none
  }
}

// Returns the parent's items that this list has in a place of its own.
pub fn Layer.moved_items(self) -> List<ItemId> {
  @order.skipped.marks.map(mark => mark.item).filter(item => not @has_removed(item))
}

// Returns the position of an item that this list added, moved or has as an orphan.
pub fn Layer.position_of_placed(self, item: ItemId) -> Int {
  @order.placed.find(item) else panic("an addition, a move or an orphan has a place of its own")
}

pub fn Layer.has_moved(self, item: ItemId) -> Bool {
  @order.skipped.find(item) is not none and not @has_removed(item)
}

pub fn Layer.has_removed(self, item: ItemId) -> Bool { @changes.get(item) is some(:removed) }

// Inserts an item that this list doesn't have. The parent only has it if it's an orphan that was
// promoted to the list that had removed its original.
pub fn Layer.insert(edit self, at: Int, item: ItemId, take value: T) -> Edit {
  @changes[item] = if @order.skipped.find(item) is none { :added(value) } else { :replaced(value) }
  @order.place(at, item)
  :inserted(at, item)
}

// Gives an item of this list a new value. An addition or an orphan is still one afterward.
pub fn Layer.replace(edit self, item: ItemId, take value: T) {
  change: Change<T> = match @changes.get(item) {
    some(:added(_)) => :added(value)
    some(:orphaned(_)) => :orphaned(value)
    else => :replaced(value)
  }

  @changes[item] = change
}

// Removes the item at a position. A removal that's an override is remembered, so that the item
// stays out of this list if the parent removes it too and then brings it back.
pub fn Layer.remove(edit self, at: Int, item: ItemId, is_override: Bool) -> Edit {
  if is_override { @changes[item] = :removed } else { _ = @changes.swap_remove(item) }
  @order.remove(at, item)
  :removed(at, item)
}

pub fn Layer.move(edit self, from: Int, to: Int, item: ItemId) -> Edit {
  @order.remove(from, item)
  @order.place(to, item)
  :swapped(Swap.of_move(from, to))
}

pub fn Layer.revert_replacement(edit self, item: ItemId) { _ = @changes.swap_remove(item) }

// Returns none if the item doesn't come back yet, because the parent doesn't have it either.
pub fn Layer.revert_removal(edit self, item: ItemId) -> Edit? {
  @forget_removal(item)
  :inserted(try @order.restore(item), item)
}

pub fn Layer.revert_move(edit self, item: ItemId) -> Edit {
  from = @position_of_placed(item)
  @order.remove(from, item)
  to = @order.restore(item) else panic("the parent has every moved item")
  :swapped(Swap.of_move(from, to))
}

// Turns an orphan into an addition.
pub fn Layer.keep(edit self, item: ItemId) {
  if @take_value(item) is some(value) { @changes[item] = :added(value) }
}

// Stops counting an item as moved, if it's where the parent now has it.
pub fn Layer.settle(edit self, item: ItemId) { @order.settle(@position_of_placed(item), item) }

// Records the removal of an item that the parent doesn't have at present.
pub fn Layer.remember_removal(edit self, item: ItemId) { @changes[item] = :removed }

// Forgets the removal of an item that the parent doesn't have at present.
pub fn Layer.forget_removal(edit self, item: ItemId) {
  if @has_removed(item) { _ = @changes.swap_remove(item) }
}

pub fn Layer.follow(edit self, parent_edit: Edit) -> Effect {
  match parent_edit {
    :inserted(parent_at, item) => @follow_insertion(parent_at, item)
    :removed(parent_at, item) => @follow_removal(parent_at, item)
    :swapped(swap) => :edited(:swapped(@order.follow_swap(swap)))
  }
}

// The item may be one that's coming back, which this list already removed or has its own version
// of.
fn Layer.follow_insertion(edit self, parent_at: Int, item: ItemId) -> Effect {
  if @has_removed(item) {
    @order.skip(parent_at, item)
    return :unchanged
  }

  at = @order.placed.find(item)
    else return :edited(:inserted(@order.inherit(parent_at, item), item))
  @order.skip(parent_at, item)
  @order.settle(at, item)
  if @take_value(item) is some(value) { @changes[item] = :replaced(value) }
  :unchanged
}

fn Layer.follow_removal(edit self, parent_at: Int, item: ItemId) -> Effect {
  at = @order.take_over(parent_at, item) else return :unchanged
  if @take_value(item) is some(value) {
    @changes[item] = :orphaned(value)
    return :orphaned(item)
  }

  @order.remove(at, item)
  :edited(:removed(at, item))
}

// Forgets what this list has done to an item, and returns the value that it gave it.
pub fn Layer.take_value(edit self, item: ItemId) -> T? {
  match take (try @changes.swap_remove(item)) {
    :added(value) | :replaced(value) | :orphaned(value) => value
    :removed => none
  }
}
