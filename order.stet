// The order of a list's items, as a difference from its parent's order.
//
// Most of the parent's items are *inherited*, which means that they come in the order that the
// parent gives them. The others are skipped. Among the inherited items, the list has some that it
// placed itself.
//
//     the parent   a b c d e
//     skipped      _ b _ _ e
//     placed       _ x e _ _
//     this list    a x e c d
//
// Here b was removed, x was added, and e, which is in both rows, was moved.
//
// The blanks of the two rows pair up, in order. A placed item is attached to the nearest blank
// before it, or to the front if there's none, so an anchor is never stored and can't dangle.

import ./item_id { ItemId }
import ./sparse { Sparse }

pub type Order { pub readonly skipped: Sparse, pub readonly placed: Sparse }
  claim @skipped.blanks(@skipped.size) == @placed.blanks(@placed.size)

// What is at a position: an item that the list placed there, or the one at a position of the
// parent.
pub type Source = placed(ItemId) | inherited(Int)

// A change to a list's order, which the lists derived from it have to follow. A move is a swap of
// two neighboring ranges, since an item that's moved in one list brings its additions in the next.
pub type Edit = inserted(Int, ItemId) | removed(Int, ItemId) | swapped(Swap)

// The items in start..middle trade places with those in middle..end.
pub data Swap { start: Int, middle: Int, end: Int }

// Returns the swap that moves one item.
pub fn Swap.of_move(from: Int, to: Int) -> Swap {
  if from < to {
    Swap { start: from, middle: from + 1, end: to + 1 }
  } else {
    Swap { start: to, middle: from, end: from + 1 }
  }
}

pub fn Order.new(parent_size: Int) -> Order {
  Order { skipped: Sparse.blank(parent_size), placed: Sparse.blank(parent_size) }
}

pub fn Order.size(self) -> Int { @placed.size }

pub fn Order.source(self, at: Int) -> Source {
  if @placed.get(at) is some(item) { :placed(item) } else { :inherited(@position_in_parent(at)) }
}

// Returns the position here of the item at a position of the parent, or none if it's skipped.
pub fn Order.inherited_position(self, parent_at: Int) -> Int? {
  if @skipped.get(parent_at) is none { @position_here(parent_at) } else { none }
}

// Returns the parent's position just after the item that a position here is attached to, or 0 if
// it's attached to the front.
pub fn Order.after_anchor(self, at: Int) -> Int {
  inherited = @placed.blanks_before(at)
  if inherited == 0 { 0 } else { @skipped.after_blanks(inherited - 1) + 1 }
}

// Inserts an item that the list doesn't have.
pub fn Order.place(edit self, at: Int, item: ItemId) {
  @placed.insert(at, item)
  @settle(at, item)
}

// If a placed item is somewhere that it could be without a move, then that's no difference from the
// parent, so it's inherited instead. The list reads as it did.
pub fn Order.settle(edit self, at: Int, item: ItemId) {
  proved require @placed.cell(at) == item

  parent_at = @skipped.find(item) else return
  if @skipped.blanks_before(parent_at) == @placed.blanks_before(at) {
    @skipped.set(parent_at, none)
    @placed.set(at, none)
  }
}

// Takes out the item at a position. Whatever was attached to it is then attached to the nearest
// earlier item, or to the front.
pub fn Order.remove(edit self, at: Int, item: ItemId) {
  if @source(at) is :inherited(parent_at) { @skipped.set(parent_at, item) }
  @placed.remove(at)
}

// Inherits the item that the parent inserted, and returns its position here. It goes after whatever
// is attached to the item before it.
pub fn Order.inherit(edit self, parent_at: Int) -> Int {
  at = @position_here(parent_at)
  @skipped.insert(parent_at, none)
  @placed.insert(at, none)
  at
}

// Skips the item that the parent inserted, so that this list reads as it did.
pub fn Order.skip(edit self, parent_at: Int, item: ItemId) { @skipped.insert(parent_at, item) }

// Inherits a skipped item again, and returns its position here. Returns none if it wasn't skipped.
pub fn Order.restore(edit self, item: ItemId) -> Int? {
  parent_at = try @skipped.find(item)
  @skipped.remove(parent_at)
  @inherit(parent_at)
}

// Takes over the item that the parent removed, so that this list reads as it did. Returns the
// item's position here, or none if this list doesn't have it.
pub fn Order.take_over(edit self, parent_at: Int, item: ItemId) -> Int? {
  inherited = @inherited_position(parent_at)
  @skipped.remove(parent_at)
  at = inherited else return @placed.find(item)
  @placed.set(at, item)
  at
}

// Follows a swap in the parent, and returns the swap that it makes here. Each inherited item brings
// whatever is attached to it.
pub fn Order.follow_swap(edit self, swap: Swap) -> Swap {
  start = @position_here(swap.start)
  middle = @position_here(swap.middle)
  end = @position_here(swap.end)
  @skipped.swap(swap.start, swap.middle, swap.end)
  @placed.swap(start, middle, end)
  Swap { start, middle, end }
}

// Returns the parent's position for the first inherited item at or after a position of this list.
// If there's none, it returns the parent's size.
fn Order.position_in_parent(self, at: Int) -> Int {
  @skipped.after_blanks(@placed.blanks_before(at))
}

// The reverse of `position_in_parent`.
fn Order.position_here(self, parent_at: Int) -> Int {
  @placed.after_blanks(@skipped.blanks_before(parent_at))
}

// Whether this order gives `list` when the parent's items are `parent`. The claims in proved.stet
// are written in terms of it.
pub spec fn Order.gives(self, parent: [ItemId], list: [ItemId]) -> Bool {
  parent.size == @skipped.size
    and list.size == @placed.size
    and (every p in 0..parent.size {
      if @skipped.cell(p) is some(item) { parent[p] == item }
    })
    and (every i in 0..list.size {
      if @placed.cell(i) is some(item) { list[i] == item }
    })
    and every i in 0..list.size {
      every p in 0..parent.size {
        if @pairs(i, p) { list[i] == parent[p] }
      }
    }
}

// Whether a position of this list inherits the item at a position of the parent.
pub spec fn Order.pairs(self, at: Int, parent_at: Int) -> Bool {
  @placed.cell(at) is none
    and @skipped.cell(parent_at) is none
    and @placed.blanks(at) == @skipped.blanks(parent_at)
}
