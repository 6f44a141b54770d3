// All that one list stores, which is how it differs from its parent. The base is a layer over an
// empty list.

import ./item_id { ItemId }
import ./order { Edit, Order }

// What a list has done to an item, apart from moving it.
pub type Change<T: Owned> = added(T) | removed

pub type Layer<T: Owned> { pub readonly order: Order, pub readonly changes: Map<ItemId, Change<T>> }

pub fn Layer.new(parent_size: Int) -> Layer<T> {
  Layer { order: Order.new(parent_size), changes: Map() }
}

// Returns the value that this list gives an item, or none if it leaves that to its ancestors.
pub fn Layer.value(self, item: ItemId) -> read T? {
  match try @changes.get(item) {
    :added(value) => value
    :removed => none
  }
}

pub fn Layer.insert(edit self, at: Int, item: ItemId, take value: T) -> Edit {
  @changes[item] = :added(value)
  @order.place(at, item)
  :inserted(at, item)
}

// Removes the item at a position. If an ancestor has the item, the removal is an override, which
// has to be remembered.
pub fn Layer.remove(edit self, at: Int, item: ItemId, is_override: Bool) -> Edit {
  if is_override { @changes[item] = :removed } else { _ = @changes.swap_remove(item) }
  @order.remove(at, item)
  :removed(at, item)
}

// Forgets the removal of an item that no ancestor has any more.
pub fn Layer.forget_removal(edit self, item: ItemId) {
  if @changes.get(item) is some(:removed) { _ = @changes.swap_remove(item) }
}

// Follows an edit of the parent, and returns the edit that it makes to this list, if any.
pub fn Layer.follow(edit self, parent_edit: Edit) -> Edit? {
  match parent_edit {
    :inserted(parent_at, item) => :inserted(@order.inherit(parent_at), item)
    :removed(parent_at, item) => {
      at = try @order.take_over(parent_at, item)
      @order.remove(at, item)
      :removed(at, item)
    }
  }
}
