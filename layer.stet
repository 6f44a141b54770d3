// All that one list stores, which is how it differs from its parent. The base is a layer over an
// empty list.

import ./item_id { ItemId }
import ./order { Edit, Order }

// What a list has done to an item, apart from moving it.
pub type Change<T: Owned> = added(T)

pub type Layer<T: Owned> { pub readonly order: Order, pub readonly changes: Map<ItemId, Change<T>> }

pub fn Layer.new(parent_size: Int) -> Layer<T> {
  Layer { order: Order.new(parent_size), changes: Map() }
}

// Returns the value that this list gives an item, or none if it leaves that to its ancestors.
pub fn Layer.value(self, item: ItemId) -> read T? {
  match try @changes.get(item) {
    :added(value) => value
  }
}

pub fn Layer.insert(edit self, at: Int, item: ItemId, take value: T) -> Edit {
  @changes[item] = :added(value)
  @order.place(at, item)
  :inserted(at, item)
}

// Follows an edit of the parent, and returns the edit that it makes to this list.
pub fn Layer.follow(edit self, parent_edit: Edit) -> Edit {
  match parent_edit {
    :inserted(parent_at, item) => :inserted(@order.inherit(parent_at), item)
  }
}
