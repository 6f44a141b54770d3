// The order of a list's items, as a difference from its parent's order.
//
// Most of the parent's items are *inherited*, which means that they come in the order that the
// parent gives them. The others are skipped. Among the inherited items, the list has some that it
// placed itself.
//
//     the parent   a b c d e
//     skipped      _ b _ _ e
//     placed       _ x e _ _
//     this list    a x e c d
//
// Here b was removed, x was added, and e, which is in both rows, was moved.
//
// The blanks of the two rows pair up, in order. A placed item is attached to the nearest blank
// before it, or to the front if there's none, so an anchor is never stored and can't dangle.

part proofs/order

import ./item_id { ItemId }
import ./items { can_edit, edited, has_no_repeats, inserted, removed, swapped }
import ./sparse { Sparse, blank_exists, has_first_mark, marks_are_cells }

pub type Order {
  pub readonly skipped: Sparse,
  pub readonly placed: Sparse,

  // The top and bottom rows above. Only claims can read them, and they take no memory.
  pub readonly parent: ProofOnly<List<ItemId>>,
  pub readonly items: ProofOnly<List<ItemId>>,
}
  claim @skipped.blanks(@skipped.size) == @placed.blanks(@placed.size)
  claim gives(@skipped, @placed, @parent, @items)
  claim has_no_repeats(@parent), has_no_repeats(@items)

// What is at a position: an item that the list placed there, or the one at a position of the
// parent.
pub type Source = placed(ItemId) | inherited(Int)

// A change to a list's order, which the lists derived from it have to follow. A move is a swap of
// two neighboring ranges, since an item that's moved in one list brings its additions in the next.
pub type Edit = inserted(Int, ItemId) | removed(Int, ItemId) | swapped(Swap)

// The items in start..middle trade places with those in middle..end.
pub data Swap { start: Int, middle: Int, end: Int }

// Returns the swap that moves one item.
internal fn Swap.of_move(from: Int, to: Int) -> Swap {
  if from < to {
    Swap { start: from, middle: from + 1, end: to + 1 }
  } else {
    Swap { start: to, middle: from, end: from + 1 }
  }
}

internal fn Order.new(parent_size: Int, take parent: ProofOnly<List<ItemId>>) -> Order {
  proved require parent.size == parent_size and has_no_repeats(parent)

  claim result.parent == parent and result.items == parent
  claim every item: ItemId { not result.places(item) }

  blank = Sparse.blank(parent_size)
  Order { skipped: blank, placed: blank, parent, items: parent }
}

internal fn Order.of_rows(
  take skipped: Sparse,
  take placed: Sparse,
  take parent: ProofOnly<List<ItemId>>,
) -> Order {
  proved require are_rows_over(skipped, placed, parent) and has_no_repeats(parent)
  proved require every item: ItemId {
    if placed.has(item) and parent.has(item) { skipped.has(item) }
  }

  claim identical(result.skipped, skipped) and identical(result.placed, placed)
  claim result.parent == parent

  spec items = filled_in(skipped, placed, parent)
  proof rows_give_a_list(skipped, placed, parent)
  Order { skipped, placed, parent, items: proof_only(items) }
}

internal fn Order.size(self) -> Int {
  claim result == @items.size

  @placed.size
}

internal fn Order.source(self, at: Int) -> Source {
  proved require 0 <= at < @items.size

  claim match result {
    :placed(item) => item == @items[at] and @placed.cell(at) == item
    :inherited(parent_at) => 0 <= parent_at < @parent.size
      and @parent[parent_at] == @items[at]
      and @inherits(parent_at, at)
  }

  if @placed.get(at) is some(item) { :placed(item) } else { :inherited(@position_in_parent(at)) }
}

// Returns the position here of the item at a position of the parent, or none if it's skipped.
internal fn Order.inherited_position(self, parent_at: Int) -> Int? {
  proved require 0 <= parent_at < @parent.size

  claim if result is some(at) {
    0 <= at < @items.size and @items[at] == @parent[parent_at] and @inherits(parent_at, at)
  } else {
    @skipped.cell(parent_at) == @parent[parent_at]
  }

  if @skipped.get(parent_at) is none { @position_here(parent_at) } else { none }
}

// Returns the parent's position just after the item that a position here is attached to, or 0 if
// it's attached to the front.
internal fn Order.after_anchor(self, at: Int) -> Int {
  proved require 0 <= at < @items.size

  claim 0 <= result <= @parent.size and @skipped.blanks(result) == @placed.blanks(at)

  inherited = @placed.blanks_before(at)
  if inherited == 0 { 0 } else { @skipped.after_blanks(inherited - 1) + 1 }
}

// Inserts an item that the list doesn't have.
internal fn Order.place(edit self, at: Int, item: ItemId) {
  proved require can_edit(@items, :inserted(at, item))

  claim @items == inserted(old @items, at, item) and @parent == old @parent
  claim @places_the_same_but(old self, item)

  @placed.insert(at, item)
  @items = proof_only(inserted(@items, at, item))
  @settle(at, item)
}

// If a placed item is somewhere that it could be without a move, then that's no difference from the
// parent, so it's inherited instead. The list reads as it did.
internal fn Order.settle(edit self, at: Int, item: ItemId) {
  proved require @placed.cell(at) == item

  claim @items == old @items and @parent == old @parent
  claim @places_the_same_but(old self, item)
  claim if (old self).could_inherit(item) { not @places(item) }

  parent_at = @skipped.find(item) else return
  if @skipped.blanks_before(parent_at) == @placed.blanks_before(at) {
    @skipped.set(parent_at, none)
    @placed.set(at, none)
  }
}

// Takes out the item at a position. Whatever was attached to it is then attached to the nearest
// earlier item, or to the front.
internal fn Order.remove(edit self, at: Int, item: ItemId) {
  proved require can_edit(@items, :removed(at, item))

  claim @items == removed(old @items, at) and @parent == old @parent
  claim @places_the_same_but(old self, item)

  if @source(at) is :inherited(parent_at) { @skipped.set(parent_at, item) }
  @placed.remove(at)
  @items = proof_only(removed(@items, at))
}

// Inherits the item that the parent inserted, and returns its position here. It goes after whatever
// is attached to the item before it.
internal fn Order.inherit(edit self, parent_at: Int, item: ItemId) -> Int {
  proved require can_edit(@parent, :inserted(parent_at, item)) and not @items.has(item)

  claim @parent == inserted(old @parent, parent_at, item)
  claim 0 <= result <= old @items.size and @items == inserted(old @items, result, item)
  claim @places_the_same_but(old self, item) and not @places(item)
  claim not (old self).is_attached(result)

  at = @position_here(parent_at)
  @skipped.insert(parent_at, none)
  @placed.insert(at, none)
  @parent = proof_only(inserted(@parent, parent_at, item))
  @items = proof_only(inserted(@items, at, item))
  at
}

// Skips the item that the parent inserted, so that this list reads as it did.
internal fn Order.skip(edit self, parent_at: Int, item: ItemId) {
  proved require can_edit(@parent, :inserted(parent_at, item))

  claim @parent == inserted(old @parent, parent_at, item) and @items == old @items
  claim identical(@placed, old @placed)
  claim @skipped.cell(parent_at) == item
    and @skipped.blanks(parent_at) == (old @skipped).blanks(parent_at)

  @skipped.insert(parent_at, item)
  @parent = proof_only(inserted(@parent, parent_at, item))
}

// Inherits a skipped item again, and returns its position here. Returns none if it wasn't skipped.
internal fn Order.restore(edit self, item: ItemId) -> Int? {
  proved require not @items.has(item)

  claim @parent == old @parent and (result is not none) == @parent.has(item)
  claim if result is some(at) {
    0 <= at <= old @items.size and @items == inserted(old @items, at, item)
  } else {
    @items == old @items
  }

  claim @places_the_same_but(old self, item) and not @places(item)

  proof inherited_items(self, item)
  parent_at = try @skipped.find(item)
  @skipped.remove(parent_at)
  @parent = proof_only(removed(@parent, parent_at))
  @inherit(parent_at, item)
}

// Takes over the item that the parent removed, so that this list reads as it did. Returns the
// item's position here, or none if this list doesn't have it.
internal fn Order.take_over(edit self, parent_at: Int, item: ItemId) -> Int? {
  proved require can_edit(@parent, :removed(parent_at, item))

  claim @parent == removed(old @parent, parent_at) and @items == old @items
  claim if result is some(at) {
    0 <= at < @items.size and @items[at] == item
  } else {
    not @items.has(item)
  }

  claim @places_the_same_but(old self, item)

  proof inherited_items(self, item)
  inherited = @inherited_position(parent_at)
  @skipped.remove(parent_at)
  @parent = proof_only(removed(@parent, parent_at))
  at = inherited else return @placed.find(item)
  @placed.set(at, item)
  at
}

// Follows a swap in the parent, and returns the swap that it makes here. Each inherited item brings
// whatever is attached to it.
internal fn Order.follow_swap(edit self, swap: Swap) -> Swap {
  proved require can_edit(@parent, :swapped(swap))

  claim @parent == swapped(old @parent, swap)
  claim can_edit(old @items, :swapped(result)) and @items == swapped(old @items, result)
  claim every item: ItemId { @places(item) == (old self).places(item) }
  claim not (old self).is_split_by(:swapped(result))
  claim if (old self).ignores(:swapped(swap)) { @items == old @items }
  claim every item: ItemId {
    if (old self).has_made_move(swap, item) { @could_inherit(item) }
  }

  start = @position_here(swap.start)
  middle = @position_here(swap.middle)
  end = @position_here(swap.end)
  @skipped.swap(swap.start, swap.middle, swap.end)
  @placed.swap(start, middle, end)
  here = Swap { start, middle, end }
  @parent = proof_only(swapped(@parent, swap))
  @items = proof_only(swapped(@items, here))
  here
}

// Returns the parent's position for the first inherited item at or after a position of this list.
// If there's none, it returns the parent's size.
fn Order.position_in_parent(self, at: Int) -> Int {
  proved require 0 <= at <= @items.size

  @skipped.after_blanks(@placed.blanks_before(at))
}

// The reverse of `position_in_parent`.
fn Order.position_here(self, parent_at: Int) -> Int {
  proved require 0 <= parent_at <= @parent.size

  @placed.after_blanks(@skipped.blanks_before(parent_at))
}

// Claims are written in terms of these definitions, which are never compiled.

// Whether the list has an item in a place of its own, and not where the parent puts it.
pub spec fn Order.places(self, item: ItemId) -> Bool { @placed.has(item) }

pub spec fn Order.places_the_same_but(self, before: Order, item: ItemId) -> Bool {
  every other: ItemId { other == item or @places(other) == before.places(other) }
}

// Whether the item at a position is attached to the one before it, or to the front.
pub spec fn Order.is_attached(self, at: Int) -> Bool { @placed.cell(at) is not none }

// Whether each attached item that's in `later` comes just after the same item there as it does
// here, unless that one has gone. One that's at the front here is at the front there.
pub spec fn Order.stays_attached_in(self, later: [ItemId]) -> Bool {
  opaque

  every was_at in 0..@items.size {
    every at in 0..later.size {
      if @is_attached(was_at) and later[at] == @items[was_at] {
        item_before(later, at) == item_before(@items, was_at)
          or (item_before(@items, was_at) is some(anchor) and not later.has(anchor))
      }
    }
  }
}

spec fn item_before(items: [ItemId], at: Int) -> ItemId? {
  if 0 < at <= items.size { items[at - 1] } else { none }
}

// Whether an edit of this list would come between an attached item and the one before it.
pub spec fn Order.is_split_by(self, change: Edit) -> Bool {
  match change {
    :inserted(at, _) => @is_attached(at)
    :removed(_, _) => false
    :swapped(swap) =>
      @is_attached(swap.start) or @is_attached(swap.middle) or @is_attached(swap.end)
  }
}

// Whether a placed item is somewhere that it could be without a move.
pub spec fn Order.could_inherit(self, item: ItemId) -> Bool {
  any parent_at in 0..@parent.size {
    @skipped.cell(parent_at) == item and @is_placed_at(item, parent_at)
  }
}

// Whether a placed item comes between the same inherited items as a position of the parent does.
pub spec fn Order.is_placed_at(self, item: ItemId, parent_at: Int) -> Bool {
  any at in 0..@items.size {
    @placed.cell(at) == item and @placed.blanks(at) == @skipped.blanks(parent_at)
  }
}

// Whether a swap in the parent just moves an item to where this list has moved it.
pub spec fn Order.has_made_move(self, swap: Swap, item: ItemId) -> Bool {
  Swap { start, middle, end } = swap
  (middle == start + 1 and @skipped.cell(start) == item and @is_placed_at(item, end))
    or (end == middle + 1 and @skipped.cell(middle) == item and @is_placed_at(item, start))
}

// Whether an item that the parent has just put where this list had it is inherited, or could be.
pub spec fn Order.is_ready_to_settle(self, before: Order, parent_edit: Edit) -> Bool {
  match parent_edit {
    :inserted(parent_at, item) => not (before.is_placed_at(item, parent_at) and @places(item))
    :removed(_, _) => true
    :swapped(swap) => every item: ItemId {
      if before.has_made_move(swap, item) { @could_inherit(item) }
    }
  }
}

// Whether an edit of the parent is one that the list has made already.
pub spec fn Order.ignores(self, parent_edit: Edit) -> Bool {
  match parent_edit {
    :inserted(_, item) => @items.has(item)
    :removed(_, item) => not @items.has(item)
    :swapped(swap) => @skipped.blanks(swap.middle) == @skipped.blanks(swap.start)
      or @skipped.blanks(swap.middle) == @skipped.blanks(swap.end)
  }
}

pub spec fn Order.inherits(self, parent_at: Int, at: Int) -> Bool {
  pairs(@skipped, @placed, parent_at, at)
}

// Whether the two rows turn the parent's items into the list's.
spec fn gives(skipped: Sparse, placed: Sparse, parent: [ItemId], items: [ItemId]) -> Bool {
  parent.size == skipped.size
    and items.size == placed.size
    and (every p in 0..parent.size {
      if skipped.cell(p) is some(item) { parent[p] == item }
    })
    and (every i in 0..items.size {
      if placed.cell(i) is some(item) { items[i] == item }
    })
    and every i in 0..items.size {
      every p in 0..parent.size {
        if pairs(skipped, placed, p, i) { items[i] == parent[p] }
      }
    }
}

// Whether two rows have the sizes that a parent needs, skip its items and place no item twice.
pub spec fn are_rows_over(skipped: Sparse, placed: Sparse, parent: [ItemId]) -> Bool {
  skipped.size == parent.size
    and skipped.size - skipped.marks.size == placed.size - placed.marks.size
    and (every mark in skipped.marks { parent.get(mark.at) == mark.item })
    and every j in 0..placed.marks.size {
      every i in 0..j { placed.marks[i].item != placed.marks[j].item }
    }
}

// The items that the two rows turn the parent's into.
spec fn filled_in(skipped: Sparse, placed: Sparse, parent: [ItemId]) -> [ItemId] {
  range_list(0, placed.size)
    .map(at => placed.cell(at) else paired_item(skipped, placed, parent, at))
}

// The parent's item for a blank of `placed`. Every blank has one, so the default is never used.
spec fn paired_item(skipped: Sparse, placed: Sparse, parent: [ItemId], at: Int) -> ItemId {
  found = range_list(0, parent.size).find_where(parent_at => pairs(skipped, placed, parent_at, at))
  if found is some(parent_at) { parent[parent_at] } else { ItemId(0) }
}

// Whether a position of the list inherits the item at a position of the parent.
spec fn pairs(skipped: Sparse, placed: Sparse, parent_at: Int, at: Int) -> Bool {
  placed.cell(at) is none
    and skipped.cell(parent_at) is none
    and placed.blanks(at) == skipped.blanks(parent_at)
}
