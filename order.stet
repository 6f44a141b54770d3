// The order of a list's items, as a difference from its parent's order.
//
// Most of the parent's items are *inherited*, which means that they come in the order that the
// parent gives them. The others are skipped. Among the inherited items, the list has some that it
// placed itself.
//
//     the parent   a b c d
//     skipped      _ b _ _
//     placed       _ x y _ _
//     this list    a x y c d
//
// The blanks of the two rows pair up, in order. A placed item is attached to the nearest blank
// before it, or to the front if there's none, so an anchor is never stored and can't dangle.

import ./item_id { ItemId }
import ./sparse { Sparse }

pub type Order { pub readonly skipped: Sparse, pub readonly placed: Sparse }

// What is at a position: an item that the list placed there, or the one at a position of the
// parent.
pub type Source = placed(ItemId) | inherited(Int)

// A change to a list's order, which the lists derived from it have to follow.
pub type Edit = inserted(Int, ItemId) | removed(Int, ItemId)

pub fn Order.new(parent_size: Int) -> Order {
  Order { skipped: Sparse.blank(parent_size), placed: Sparse.blank(parent_size) }
}

pub fn Order.size(self) -> Int { @placed.size }

pub fn Order.source(self, at: Int) -> Source {
  if @placed.get(at) is some(item) { :placed(item) } else { :inherited(@position_in_parent(at)) }
}

// Inserts an item that the list doesn't have.
pub fn Order.place(edit self, at: Int, item: ItemId) { @placed.insert(at, item) }

// Takes out the item at a position. Whatever was attached to it is then attached to the nearest
// earlier item, or to the front.
pub fn Order.remove(edit self, at: Int, item: ItemId) {
  if @source(at) is :inherited(parent_at) { @skipped.set(parent_at, item) }
  @placed.remove(at)
}

// Inherits the item that the parent inserted, and returns its position here. It goes after whatever
// is attached to the item before it.
pub fn Order.inherit(edit self, parent_at: Int) -> Int {
  at = @position_here(parent_at)
  @skipped.insert(parent_at, none)
  @placed.insert(at, none)
  at
}

// Takes over the item that the parent removed, so that this list reads as it did. Returns the
// item's position here, or none if this list doesn't have it.
pub fn Order.take_over(edit self, parent_at: Int, item: ItemId) -> Int? {
  if @skipped.get(parent_at) is not none {
    @skipped.remove(parent_at)
    return @placed.find(item)
  }

  at = @position_here(parent_at)
  @skipped.remove(parent_at)
  @placed.set(at, item)
  at
}

// Returns the parent's position for the first inherited item at or after a position of this list.
// If there's none, it returns the parent's size.
fn Order.position_in_parent(self, at: Int) -> Int {
  @skipped.after_blanks(@placed.blanks_before(at))
}

// The reverse of `position_in_parent`.
fn Order.position_here(self, parent_at: Int) -> Int {
  @placed.after_blanks(@skipped.blanks_before(parent_at))
}
