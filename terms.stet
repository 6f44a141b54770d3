// The terms that the claims on a tree share. They're never compiled. A term that belongs to one
// subject, such as adopting, is at the end of that subject's file.
//
// Some take a tree's parts and not the tree, since they're also needed in the middle of an edit,
// when the claims on `Tree` don't hold.

part of inherit

// What a list reads

internal spec fn Tree.has_list(self, list: ListId) -> Bool { @shape.has(list) }

internal spec fn Tree.items(self, list: ListId) -> [ItemId] { items_of(@layers, list) }

// A list's items, in order.
spec fn items_of<T: Owned>(layers: [Layer<T>], list: ListId) -> [ItemId] {
  if list.index < layers.size { layers[list.index].order.items } else { [] }
}

// The items of a list's parent. The base is a layer over an empty list.
spec fn items_above<T: Owned>(layers: [Layer<T>], parent: ListId?) -> [ItemId] {
  if parent is some(list) { items_of(layers, list) } else { [] }
}

spec fn Tree.value(self, list: ListId, item: ItemId) -> read T? {
  value_in(@shape, @layers, list, item)
}

spec fn Tree.value_at(self, list: ListId, at: Int) -> read T? {
  @value(list, try @items(list).get(at))
}

// An item's value in a list is the one that the list gives it, or else its value in the parent.
spec fn value_in<T: Owned>(
  shape: Shape,
  layers: [Layer<T>],
  list: ListId,
  item: ItemId,
) -> read T? {
  decreases list.index

  if list.index >= layers.size { return none }
  if layers[list.index].value(item) is some(value) { return value }
  value_in(shape, layers, try shape.parent_of(list), item)
}

// Whether any ancestor of a list has the item.
spec fn is_above<T: Owned>(shape: Shape, layers: [Layer<T>], list: ListId, item: ItemId) -> Bool {
  shape.parent_of(list) is some(parent) and value_in(shape, layers, parent, item) is not none
}

// Whether two lists both have an item, with the same value.
spec fn Tree.shares(self, a: ListId, b: ListId, item: ItemId) -> Bool {
  @items(a).has(item) and @items(b).has(item) and identical(@value(a, item), @value(b, item))
}

// What holds of every tree

// Whether every list fits its parent.
spec fn is_in_step<T: Owned>(shape: Shape, layers: [Layer<T>]) -> Bool {
  layers.size == shape.size() and every list: ListId {
    if shape.has(list) { fits(shape, layers, list) }
  }
}

// Whether a list's differences are sound, and are differences from what its parent has now.
spec fn fits<T: Owned>(shape: Shape, layers: [Layer<T>], list: ListId) -> Bool {
  list.index < layers.size
    and layers[list.index].is_sound()
    and layers[list.index].order.parent
      == if shape.parent_of(list) is some(parent) { items_of(layers, parent) } else { [] }
}

// Whether no list has recorded anything about an item.
spec fn is_unused<T: Owned>(layers: [Layer<T>], item: ItemId) -> Bool {
  every list: ListId {
    if list.index < layers.size {
      layers[list.index].value(item) is none and not layers[list.index].has_removed(item)
    }
  }
}

// Whether every removal is of an item that some ancestor still has.
spec fn has_no_stale_removals<T: Owned>(shape: Shape, layers: [Layer<T>]) -> Bool {
  opaque

  every list: ListId {
    every item: ItemId {
      if list.index < layers.size and layers[list.index].has_removed(item) {
        is_above(shape, layers, list, item)
      }
    }
  }
}

// What an edit does

// Whether this is `before` after an edit of one item in the list `top`. Unless the edit is a move,
// that item is also `touched`.
spec fn Tree.is_edit_of(
  self,
  before: Tree<T>,
  top: ListId,
  item: ItemId,
  touched: ItemId?,
) -> Bool {
  @affects_no_other_item(before, top, item) and every list: ListId {
    if @has_list(list) and list != top { @work_outlasts_edit(before, top, list, touched) }
  }
}

// Whether no list has a new value for any other item, and `top` has kept its overrides of them.
spec fn Tree.affects_no_other_item(self, before: Tree<T>, top: ListId, item: ItemId) -> Bool {
  identical(@shape, before.shape)
    and @has_list(top)
    and @layers[top.index].keeps_other_overrides(before.layers[top.index], item)
    and every list: ListId {
      every other: ItemId {
        other == item or identical(@value(list, other), before.value(list, other))
      }
    }
}

// Whether another list's own work has outlasted one edit of `top`. A removal is only forgotten once
// no ancestor has its item, and a list that isn't below `top` doesn't change at all.
spec fn Tree.work_outlasts_edit(
  self,
  before: Tree<T>,
  top: ListId,
  list: ListId,
  touched: ItemId?,
) -> Bool {
  if not (@has_list(list) and before.has_list(list)) { return false }
  (was, now) = (before.layers[list.index], @layers[list.index])
  now.keeps_own_work(was, touched)
    and (every item: ItemId {
      now.has_removed(item) == was.has_removed(item)
        or (touched == item and was.has_removed(item) and not is_above(@shape, @layers, list, item))
    })
    and (@shape.is_below(list, top) or (identical(now, was) and @reads_as(before, list)))
}

// Whether this is `before` with a new item at a position of a list.
spec fn Tree.has_inserted(self, before: Tree<T>, list: ListId, at: Int, item: ItemId) -> Bool {
  before.items_made <= Int(item) < @items_made
    and is_unused(before.layers, item)
    and @items(list) == inserted(before.items(list), at, item)
    and @is_edit_of(before, list, item, item)
    and reports(before.layers, @layers, [])
    and every below: ListId {
      if @shape.is_below(below, list) { @shares(below, list, item) }
    }
}

// What a call leaves as it was

// Whether a list has the items that it had before, in the same order and with the same values.
spec fn Tree.reads_as(self, before: Tree<T>, list: ListId) -> Bool {
  @items(list) == before.items(list)
    and every item in @items(list) { identical(@value(list, item), before.value(list, item)) }
}

// Whether every item has the value that it had before, in every list.
spec fn Tree.keeps_all_values(self, before: Tree<T>) -> Bool {
  every list: ListId {
    every item: ItemId { identical(@value(list, item), before.value(list, item)) }
  }
}

// Whether a list gives an item the value that it did, and keeps any removal while that's needed.
internal spec fn Tree.keeps_value_or_removal(
  self,
  before: Tree<T>,
  list: ListId,
  item: ItemId,
) -> Bool {
  if not (identical(@shape, before.shape) and @has_list(list)) { return false }
  (was, now) = (before.layers[list.index], @layers[list.index])
  identical(now.value(item), was.value(item))
    and (was.is_added(item) or not now.is_added(item))
    and (now.has_removed(item)
      or not was.has_removed(item)
      or not is_above(@shape, @layers, list, item))
}

// Whether a list has kept the values that it gave, its moves, and the anchors of its attached
// items.
internal spec fn Tree.keeps_own_work(self, before: Tree<T>, list: ListId) -> Bool {
  @has_list(list)
    and before.has_list(list)
    and @layers[list.index].keeps_own_work(before.layers[list.index], none)
}

// Which orphans a call reports

spec fn is_orphan<T: Owned>(layers: [Layer<T>], override: Override) -> Bool {
  override.kind == :orphan
    and override.list.index < layers.size
    and layers[override.list.index].is_orphan(override.item)
}

spec fn is_new_orphan<T: Owned>(before: [Layer<T>], after: [Layer<T>], override: Override) -> Bool {
  is_orphan(after, override) and not is_orphan(before, override)
}

// Whether a report has every new orphan, and nothing else.
spec fn reports<T: Owned>(before: [Layer<T>], after: [Layer<T>], report: [Override]) -> Bool {
  every override: Override {
    report.has(override) == is_new_orphan(before, after, override)
  }
}

// The same, for proved.stet, which can't look inside a tree.
internal spec fn Tree.is_reported(self, before: Tree<T>, report: [Override]) -> Bool {
  reports(before.layers, @layers, report)
}
