// What an edit does to a list whose items are written out in full. These definitions are only for
// claims, and are never compiled.

import ./item_id { ItemId }
import ./order { Edit, Swap }
import ./sparse { before_swap }

pub spec fn edited(items: [ItemId], change: Edit) -> [ItemId] {
  match change {
    :inserted(at, item) => inserted(items, at, item)
    :removed(at, _) => removed(items, at)
    :swapped(swap) => swapped(items, swap)
  }
}

// Whether an edit could be made in a list.
pub spec fn can_edit(items: [ItemId], change: Edit) -> Bool {
  match change {
    :inserted(at, item) => 0 <= at <= items.size and not items.has(item)
    :removed(at, item) => 0 <= at < items.size and items[at] == item
    :swapped(swap) => 0 <= swap.start <= swap.middle <= swap.end <= items.size
  }
}

// The item that an edit inserts or removes.
pub spec fn subject(change: Edit) -> ItemId? {
  match change {
    :inserted(_, item) | :removed(_, item) => item
    :swapped(_) => none
  }
}

// Whether two edits do the same to the same item, wherever that is.
pub spec fn is_like(a: Edit, b: Edit) -> Bool {
  subject(a) == subject(b) and (a is :removed(_, _)) == (b is :removed(_, _))
}

// Whether two lists are the same, in the same order, apart from one item.
pub spec fn same_but(before: [ItemId], after: [ItemId], item: ItemId) -> Bool {
  opaque

  before.filter(other => other != item) == after.filter(other => other != item)
}

pub spec fn has_no_repeats(items: [ItemId]) -> Bool {
  every j in 0..items.size {
    every i in 0..j { items[i] != items[j] }
  }
}

pub spec fn inserted(items: [ItemId], at: Int, item: ItemId) -> [ItemId] {
  opaque

  claim if 0 <= at <= items.size {
    result.size == items.size + 1
      and result[at] == item
      and (every i in 0..result.size {
        i == at or result[i] == items[if i < at { i } else { i - 1 }]
      })
      and every other: ItemId { result.has(other) == (other == item or items.has(other)) }
  }

  if 0 <= at <= items.size { items[..at] + [item] + items[at..] } else { [] }
}

pub spec fn removed(items: [ItemId], at: Int) -> [ItemId] {
  opaque

  claim if 0 <= at < items.size {
    result.size == items.size - 1
      and (every i in 0..result.size {
        result[i] == items[if i < at { i } else { i + 1 }]
      })
      and every other: ItemId { other == items[at] or result.has(other) == items.has(other) }
  }

  if 0 <= at < items.size { items[..at] + items[at + 1..] } else { [] }
}

pub spec fn moved(items: [ItemId], from: Int, to: Int) -> [ItemId] {
  if 0 <= from < items.size { inserted(removed(items, from), to, items[from]) } else { [] }
}

pub spec fn swapped(items: [ItemId], swap: Swap) -> [ItemId] {
  opaque

  claim if 0 <= swap.start <= swap.middle <= swap.end <= items.size {
    result.size == items.size
      and (every i in 0..result.size {
        result[i] == items[before_swap(i, swap.start, swap.middle, swap.end)]
      })
      and every item: ItemId { result.has(item) == items.has(item) }
  }

  Swap { start, middle, end } = swap
  if not 0 <= start <= middle <= end <= items.size { return [] }
  items[..start] + items[middle..end] + items[start..middle] + items[end..]
}

pub proof fn others_keep_their_order(items: [ItemId], change: Edit) {
  require can_edit(items, change)

  claim if subject(change) is some(item) { same_but(items, edited(items, change), item) }
}

pub proof fn move_keeps_others(items: [ItemId], from: Int, to: Int) {
  require 0 <= from < items.size, 0 <= to < items.size

  claim same_but(items, moved(items, from, to), items[from])

  item = items[from]
  rest = removed(items, from)
  prove same_but(items, rest, item)
}
