// What an edit does to a list whose items are written out in full. These definitions are only for
// claims, and are never compiled.

import ./item_id { ItemId }
import ./order { Edit, Swap }
import ./sparse { before_swap }

pub spec fn edited(items: [ItemId], change: Edit) -> [ItemId] {
  match change {
    :inserted(at, item) => inserted(items, at, item)
    :removed(at, _) => removed(items, at)
    :swapped(swap) => swapped(items, swap)
  }
}

// Whether an edit could be made in a list.
pub spec fn can_edit(items: [ItemId], change: Edit) -> Bool {
  match change {
    :inserted(at, item) => 0 <= at <= items.size and not items.has(item)
    :removed(at, item) => 0 <= at < items.size and items[at] == item
    :swapped(swap) => 0 <= swap.start <= swap.middle <= swap.end <= items.size
  }
}

// The item that an edit inserts or removes.
pub spec fn subject(change: Edit) -> ItemId? {
  match change {
    :inserted(_, item) | :removed(_, item) => item
    :swapped(_) => none
  }
}

// Whether two edits do the same to the same item, wherever that is.
pub spec fn is_like(a: Edit, b: Edit) -> Bool {
  subject(a) == subject(b) and (a is :removed(_, _)) == (b is :removed(_, _))
}

// Whether two lists are the same, in the same order, apart from one item.
pub spec fn same_but(before: [ItemId], after: [ItemId], item: ItemId) -> Bool {
  opaque

  before.filter(other => other != item) == after.filter(other => other != item)
}

// Whether a list has only lost items, so that the rest are in the order that they were.
pub spec fn is_thinned(before: [ItemId], after: [ItemId]) -> Bool {
  opaque

  (every item in after { before.has(item) }) and every j in 0..after.size {
    every i in 0..j { comes_before(before, after[i], after[j]) }
  }
}

spec fn comes_before(items: [ItemId], first: ItemId, second: ItemId) -> Bool {
  every j in 0..items.size {
    every i in 0..items.size {
      if items[i] == first and items[j] == second { i < j }
    }
  }
}

// Whether a removal has only thinned a list, or any other edit has left it all of its items.
pub spec fn goes_one_way(before: [ItemId], after: [ItemId], is_removal: Bool) -> Bool {
  after == before or if is_removal { is_thinned(before, after) } else { keeps_all(before, after) }
}

spec fn keeps_all(before: [ItemId], after: [ItemId]) -> Bool {
  opaque

  every item in before { after.has(item) }
}

// Returns the last item before a position of `before` that's still in `after`.
pub spec fn nearest_survivor(before: [ItemId], after: [ItemId], at: Int) -> ItemId? {
  decreases at

  claim if 0 <= at <= before.size { result == before[..at].last_where(item => after.has(item)) }

  if at <= 0 { return none }
  earlier = try before.get(at - 1)
  if after.has(earlier) { earlier } else { nearest_survivor(before, after, at - 1) }
}

pub spec fn has_no_repeats(items: [ItemId]) -> Bool {
  every j in 0..items.size {
    every i in 0..j { items[i] != items[j] }
  }
}

pub spec fn inserted(items: [ItemId], at: Int, item: ItemId) -> [ItemId] {
  opaque

  claim if 0 <= at <= items.size {
    result.size == items.size + 1
      and result[at] == item
      and (every i in 0..result.size {
        i == at or result[i] == items[if i < at { i } else { i - 1 }]
      })
      and every other: ItemId { result.has(other) == (other == item or items.has(other)) }
  }

  if 0 <= at <= items.size { items[..at] + [item] + items[at..] } else { [] }
}

pub spec fn removed(items: [ItemId], at: Int) -> [ItemId] {
  opaque

  claim if 0 <= at < items.size {
    result.size == items.size - 1
      and (every i in 0..result.size {
        result[i] == items[if i < at { i } else { i + 1 }]
      })
      and every other: ItemId { other == items[at] or result.has(other) == items.has(other) }
  }

  if 0 <= at < items.size { items[..at] + items[at + 1..] } else { [] }
}

pub spec fn moved(items: [ItemId], from: Int, to: Int) -> [ItemId] {
  if 0 <= from < items.size { inserted(removed(items, from), to, items[from]) } else { [] }
}

pub spec fn swapped(items: [ItemId], swap: Swap) -> [ItemId] {
  opaque

  claim if 0 <= swap.start <= swap.middle <= swap.end <= items.size {
    result.size == items.size
      and (every i in 0..result.size {
        result[i] == items[before_swap(i, swap.start, swap.middle, swap.end)]
      })
      and every item: ItemId { result.has(item) == items.has(item) }
  }

  Swap { start, middle, end } = swap
  if not 0 <= start <= middle <= end <= items.size { return [] }
  items[..start] + items[middle..end] + items[start..middle] + items[end..]
}

pub proof fn others_keep_their_order(items: [ItemId], change: Edit) {
  require can_edit(items, change)

  claim if subject(change) is some(item) { same_but(items, edited(items, change), item) }
}

pub proof fn move_keeps_others(items: [ItemId], from: Int, to: Int) {
  require 0 <= from < items.size, 0 <= to < items.size

  claim same_but(items, moved(items, from, to), items[from])

  item = items[from]
  rest = removed(items, from)
  prove same_but(items, rest, item)
}

pub proof fn edit_goes_one_way(items: [ItemId], change: Edit) {
  require has_no_repeats(items), can_edit(items, change)

  claim goes_one_way(items, edited(items, change), change is :removed(_, _))
}

pub proof fn thinned_twice(first: [ItemId], second: [ItemId], third: [ItemId]) {
  require is_thinned(first, second), is_thinned(second, third)

  claim is_thinned(first, third)
}

// In a list that has only been thinned, every item comes just after its nearest earlier survivor.
// The items in `from..was_at` are known to have gone.
pub proof fn thinning_closes_up(
  before: [ItemId],
  after: [ItemId],
  was_at: Int,
  at: Int,
  from: Int,
) {
  require has_no_repeats(before), is_thinned(before, after)
  require 0 <= from <= was_at < before.size, after.get(at) == before[was_at]
  require every i in from..was_at { not after.has(before[i]) }
  decreases from

  claim after.get(at - 1) == nearest_survivor(before, after, from)

  if from > 0 and not after.has(before[from - 1]) {
    thinning_closes_up(before, after, was_at, at, from - 1)
  }
}

pub proof fn same_survivor(before: [ItemId], one: [ItemId], other: [ItemId], at: Int) {
  require every item in before { one.has(item) == other.has(item) }
  decreases at

  claim nearest_survivor(before, one, at) == nearest_survivor(before, other, at)

  if at > 0 { same_survivor(before, one, other, at - 1) }
}
