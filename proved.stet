// The laws of one list and its parent. This file is only here for its proofs, and the package's
// users can't import it.
//
// Each law takes the parent's items and the list's items written out in full, which the package
// never stores, and says what one real call does to them.

import ./item_id { ItemId }
import ./layer { Effect, Layer }
import ./order { Edit, Order, Swap }
import ./sparse { blank_exists }

// Reading a position finds the item that the other laws say is there.
pub fn read_item(order: Order, parent: [ItemId], list: [ItemId], at: Int) -> ItemId {
  proved require order.gives(parent, list) and 0 <= at < list.size

  claim result == list[at]

  match order.source(at) {
    :placed(item) => item
    :inherited(parent_at) => parent[parent_at]
  }
}

pub fn derive(parent: [ItemId]) -> Layer<Int> {
  claim result.order.gives(parent, parent) and result.changes.is_empty()

  Layer.new(parent.size, proof_only(parent))
}

// A list that has added, removed and moved nothing has its parent's items, in its parent's order.
pub proof fn no_overrides_equals_parent(order: Order, parent: [ItemId], list: [ItemId]) {
  require order.gives(parent, list)
  require order.skipped.marks.is_empty(), order.placed.marks.is_empty()

  claim list == parent
}

// A list's own edits are those of an ordinary list, and are passed down as what they were.

pub fn insert(
  edit layer: Layer<Int>,
  parent: [ItemId],
  list: [ItemId],
  at: Int,
  item: ItemId,
  value: Int,
) -> Edit {
  proved require layer.order.gives(parent, list)

  claim result == :inserted(at, item) and layer.value(item) == value
  claim layer.order.gives(parent, inserted(list, at, item))

  layer.insert(at, item, value)
}

pub fn remove(
  edit layer: Layer<Int>,
  parent: [ItemId],
  list: [ItemId],
  at: Int,
  is_override: Bool,
) -> Edit {
  proved require layer.order.gives(parent, list) and 0 <= at < list.size

  claim result == :removed(at, list[at])
  claim layer.order.gives(parent, list.without(at))

  layer.remove(at, list[at], is_override)
}

pub fn move(edit layer: Layer<Int>, parent: [ItemId], list: [ItemId], from: Int, to: Int) -> Edit {
  proved require layer.order.gives(parent, list) and 0 <= from < list.size and 0 <= to < list.size

  spec moved = inserted(list.without(from), to, list[from])

  claim layer.order.gives(parent, moved)
  claim result is :swapped(swap) and swapped(list, swap) == moved

  layer.move(from, to, list[from])
}

// An item that the parent inserts appears in the list, unless the list removed it or has it
// already. It never comes between an addition and the item before that.
pub fn follow_insertion(
  edit layer: Layer<Int>,
  parent: [ItemId],
  list: [ItemId],
  parent_at: Int,
  item: ItemId,
) -> Effect {
  proved require layer.order.gives(parent, list)

  spec new_parent = inserted(parent, parent_at, item)

  claim if result is :edited(:inserted(at, new_item)) {
    new_item == item
      and layer.order.gives(new_parent, inserted(list, at, item))
      and layer.order.pairs(at, parent_at)
      and not is_attached((old layer).order, at)
      and not (old layer).has_removed(item)
  } else {
    result is :unchanged
      and layer.order.gives(new_parent, list)
      and ((old layer).has_removed(item) or list.has(item))
  }

  layer.follow(:inserted(parent_at, item))
}

// An item that the parent removes leaves the list, and everything else keeps its order. But if the
// list has its own value for it, it stays where it is, and is reported as an orphan.
pub fn follow_removal(
  edit layer: Layer<Int>,
  parent: [ItemId],
  list: [ItemId],
  parent_at: Int,
) -> Effect {
  proved require layer.order.gives(parent, list) and 0 <= parent_at < parent.size
  proved require every p in 0..parent.size { p == parent_at or parent[p] != parent[parent_at] }

  spec item = parent[parent_at]
  spec new_parent = parent.without(parent_at)

  claim if not list.has(item) {
    result is :unchanged and layer.order.gives(new_parent, list)
  } else if (old layer).value(item) is some(value) {
    result == :orphaned(item)
      and layer.order.gives(new_parent, list)
      and layer.changes.get(item) == :orphaned(value)
  } else {
    result is :edited(:removed(at, removed))
      and removed == item
      and 0 <= at < list.size
      and list[at] == item
      and layer.order.gives(new_parent, list.without(at))
  }

  prove every i in 0..list.size {
    list[i] != item or layer.order.placed.cell(i) == item or layer.order.pairs(i, parent_at)
  } by {
    has_source(layer.order, i)
  }

  layer.follow(:removed(parent_at, parent[parent_at]))
}

// When the parent reorders its items the list does too, and no addition is parted from the item
// before it.
pub fn follow_swap(edit layer: Layer<Int>, parent: [ItemId], list: [ItemId], swap: Swap) -> Effect {
  proved require layer.order.gives(parent, list)

  claim result is :edited(:swapped(here))
    and layer.order.gives(swapped(parent, swap), swapped(list, here))
    and not is_attached((old layer).order, here.start)
    and not is_attached((old layer).order, here.middle)
    and not is_attached((old layer).order, here.end)

  layer.follow(:swapped(swap))
}

// No edit of the parent changes or drops a value that the list added or replaced. Nor does it
// loosen an attached item, unless that's the very item that the parent inserted or removed.
pub fn follow_any_edit(edit layer: Layer<Int>, parent_edit: Edit) -> Effect {
  claim every item: ItemId { layer.value(item) == (old layer).value(item) }
  claim every at: Int {
    if (old layer).order.placed.cell(at) is some(item) and not is_about(parent_edit, item) {
      layer.order.placed.cell(position_after(result, at)) == item
    }
  }

  layer.follow(parent_edit)
}

proof fn has_source(order: Order, at: Int) {
  require 0 <= at < order.placed.size

  claim order.placed.cell(at) is not none or any p in 0..order.skipped.size { order.pairs(at, p) }

  blank_exists(order.skipped, order.placed.blanks(at), order.skipped.size)
}

// Whether the item at a position is attached to the one before it, or to the front.
spec fn is_attached(order: Order, at: Int) -> Bool { order.placed.cell(at) is not none }

spec fn is_about(parent_edit: Edit, item: ItemId) -> Bool {
  match parent_edit {
    :inserted(_, subject) | :removed(_, subject) => subject == item
    :swapped(_) => false
  }
}

spec fn position_after(effect: Effect, at: Int) -> Int {
  match effect {
    :edited(:inserted(new_at, _)) if at >= new_at => at + 1
    :edited(:removed(old_at, _)) if at > old_at => at - 1
    :edited(:swapped(swap)) if swap.start <= at < swap.middle => at + swap.end - swap.middle
    :edited(:swapped(swap)) if swap.middle <= at < swap.end => at + swap.start - swap.middle
    else => at
  }
}

spec fn inserted(items: [ItemId], at: Int, item: ItemId) -> [ItemId] {
  if 0 <= at <= items.size { items[..at] + [item] + items[at..] } else { [] }
}

spec fn swapped(items: [ItemId], swap: Swap) -> [ItemId] {
  Swap { start, middle, end } = swap
  if not 0 <= start <= middle <= end <= items.size { return [] }
  items[..start] + items[middle..end] + items[start..middle] + items[end..]
}
