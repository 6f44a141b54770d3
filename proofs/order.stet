// Lemmas about a list's order.

part of order

// The items that the list doesn't place are just those of the parent's that it doesn't skip.
pub proof fn inherited_items(order: Order, item: ItemId) {
  claim if order.places(item) { order.items.has(item) }
  claim if order.skipped.has(item) { order.parent.has(item) }
  claim (order.items.has(item) and not order.places(item))
    == (order.parent.has(item) and not order.skipped.has(item))

  if order.items.find(item) is some(at) {
    blank_exists(order.skipped, order.placed.blanks(at), order.skipped.size)
  }

  if order.parent.find(item) is some(parent_at) {
    blank_exists(order.placed, order.skipped.blanks(parent_at), order.placed.size)
  }
}

pub proof fn attached_if_unchanged(order: Order) { claim order.stays_attached_in(order.items) }

pub proof fn attached_if_not_split(order: Order, change: Edit) {
  claim if can_edit(order.items, change) and not order.is_split_by(change) {
    order.stays_attached_in(edited(order.items, change))
  }
}

pub proof fn same_if_nothing_is_marked(order: Order) {
  require every item: ItemId { not order.places(item) and not order.skipped.has(item) }

  claim order.items == order.parent

  has_first_mark(order.placed)
  has_first_mark(order.skipped)
}

pub proof fn inherited_position(order: Order, parent_at: Int, at: Int) {
  require 0 <= at < order.items.size, order.parent.get(parent_at) == order.items[at]
  require not order.places(order.items[at])

  claim order.inherits(parent_at, at)

  blank_exists(order.skipped, order.placed.blanks(at), order.skipped.size)
}

proof fn rows_give_a_list(skipped: Sparse, placed: Sparse, parent: [ItemId]) {
  require are_rows_over(skipped, placed, parent), has_no_repeats(parent)
  require every item: ItemId {
    if placed.has(item) and parent.has(item) { skipped.has(item) }
  }

  items = filled_in(skipped, placed, parent)

  claim gives(skipped, placed, parent, items), has_no_repeats(items)

  prove gives(skipped, placed, parent, items)
  prove every j in 0..items.size {
    every i in 0..j { items[i] != items[j] }
  } by {
    blank_exists(skipped, placed.blanks(i), skipped.size)
    blank_exists(skipped, placed.blanks(j), skipped.size)
  }
}

// A list's items depend only on its parent's, and on its marks.
pub proof fn same_rows(a: Order, b: Order) {
  require a.parent == b.parent, a.skipped.marks == b.skipped.marks, a.placed.marks == b.placed.marks

  claim a.items == b.items, identical(a.skipped, b.skipped), identical(a.placed, b.placed)

  prove every at in 0..a.items.size { a.items[at] == b.items[at] } by {
    blank_exists(a.skipped, a.placed.blanks(at), a.skipped.size)
  }
}

pub proof fn has_its_rows(order: Order) {
  claim are_rows_over(order.skipped, order.placed, order.parent)

  marks_are_cells(order.placed)
}
