// Lemmas about the values in a tree, and how an edit or a new list leaves them. Those that belong
// to one subject, such as loading, are in the file of that name.

part of inherit

// Which items have values

proof fn has_a_value<T: Owned>(shape: Shape, layers: [Layer<T>], list: ListId, item: ItemId) {
  require is_in_step(shape, layers), shape.has(list)
  decreases list.index

  claim if items_of(layers, list).has(item) { value_in(shape, layers, list, item) is not none }
  claim if layers[list.index].order.parent.has(item) { is_above(shape, layers, list, item) }

  if shape.parent_of(list) is some(parent) { has_a_value(shape, layers, parent, item) }
}

proof fn has_no_value<T: Owned>(shape: Shape, layers: [Layer<T>], list: ListId, item: ItemId) {
  require is_unused(layers, item)
  decreases list.index

  claim value_in(shape, layers, list, item) is none

  if shape.parent_of(list) is some(parent) { has_no_value(shape, layers, parent, item) }
}

proof fn is_older<T: Owned>(tree: Tree<T>, list: ListId, item: ItemId) {
  require tree.has_list(list)

  claim if tree.items(list).has(item) { 0 <= Int(item) < tree.items_made }

  has_a_value(tree.shape, tree.layers, list, item)
  if not 0 <= Int(item) < tree.items_made { has_no_value(tree.shape, tree.layers, list, item) }
}

// Which values an edit changes

// Whether each list gives an item the value that it did, or none if it gave it none.
spec fn has_same_own_values<T: Owned>(before: [Layer<T>], after: [Layer<T>], item: ItemId) -> Bool {
  before.size == after.size and every list: ListId {
    if list.index < after.size {
      identical(after[list.index].value(item), before[list.index].value(item))
    }
  }
}

proof fn same_value<T: Owned>(
  shape: Shape,
  before: [Layer<T>],
  after: [Layer<T>],
  list: ListId,
  item: ItemId,
) {
  require has_same_own_values(before, after, item)
  decreases list.index

  claim identical(value_in(shape, after, list, item), value_in(shape, before, list, item))

  if shape.parent_of(list) is some(parent) { same_value(shape, before, after, parent, item) }
}

proof fn same_values<T: Owned>(shape: Shape, before: [Layer<T>], after: [Layer<T>], item: ItemId) {
  require has_same_own_values(before, after, item)

  claim every list: ListId {
    identical(value_in(shape, after, list, item), value_in(shape, before, list, item))
  } by {
    same_value(shape, before, after, list, item)
  }
}

// Whether the lists that aren't at or below `top` are as they were.
spec fn is_same_outside<T: Owned>(
  shape: Shape,
  before: [Layer<T>],
  after: [Layer<T>],
  top: ListId,
) -> Bool {
  before.size == after.size and every list: ListId {
    list.index >= after.size
      or list == top
      or shape.is_below(list, top)
      or identical(after[list.index], before[list.index])
  }
}

proof fn same_value_outside<T: Owned>(
  shape: Shape,
  before: [Layer<T>],
  after: [Layer<T>],
  top: ListId,
  list: ListId,
  item: ItemId,
) {
  require is_same_outside(shape, before, after, top)
  decreases list.index

  claim list == top
    or shape.is_below(list, top)
    or identical(value_in(shape, after, list, item), value_in(shape, before, list, item))

  if shape.parent_of(list) is some(parent) {
    same_value_outside(shape, before, after, top, parent, item)
  }
}

// An edit of one item in `top` can only change that item's value, and only from there down.
proof fn values_stay<T: Owned>(
  shape: Shape,
  before: [Layer<T>],
  after: [Layer<T>],
  top: ListId,
  item: ItemId,
) {
  require every other: ItemId { other == item or has_same_own_values(before, after, other) }
  require is_same_outside(shape, before, after, top)

  claim every list: ListId {
    every other: ItemId {
      (other == item and (list == top or shape.is_below(list, top)))
        or identical(value_in(shape, after, list, other), value_in(shape, before, list, other))
    }
  } by {
    if other != item { same_value(shape, before, after, list, other) }
    same_value_outside(shape, before, after, top, list, other)
  }
}

proof fn reaches_down<T: Owned>(tree: Tree<T>, top: ListId, list: ListId, item: ItemId) {
  require tree.items(top).has(item), tree.shape.is_below(list, top)
  require every other: ListId {
    if tree.has_list(other) and other != top { not tree.layers[other.index].changes.has(item) }
  }

  decreases list.index

  claim tree.shares(list, top, item)

  if tree.shape.parent_of(list) is some(parent) and parent != top {
    reaches_down(tree, top, parent, item)
  }
}

proof fn nothing_to_pass_down<T: Owned>(
  before: Tree<T>,
  after: Tree<T>,
  top: ListId,
  item: ItemId,
) {
  require identical(after.shape, before.shape), after.has_list(top)
  require after.layers[top.index].keeps_other_overrides(before.layers[top.index], item)
  require every list: ListId {
    if after.has_list(list) and list != top {
      identical(after.layers[list.index], before.layers[list.index])
    }
  }

  claim after.is_edit_of(before, top, item, item)

  values_stay(after.shape, before.layers, after.layers, top, item)
}

// Why no removal goes stale

// Whether each item that a list gave a value to is still in that list, or in an ancestor.
spec fn loses_no_item<T: Owned>(shape: Shape, before: [Layer<T>], after: [Layer<T>]) -> Bool {
  before.size == after.size and every list: ListId {
    every item: ItemId {
      if list.index < after.size and before[list.index].value(item) is not none {
        after[list.index].has(item) or is_above(shape, after, list, item)
      }
    }
  }
}

proof fn keeps_a_value<T: Owned>(
  shape: Shape,
  before: [Layer<T>],
  after: [Layer<T>],
  list: ListId,
  item: ItemId,
) {
  require is_in_step(shape, after), loses_no_item(shape, before, after), shape.has(list)
  decreases list.index

  claim value_in(shape, before, list, item) is none
    or value_in(shape, after, list, item) is not none

  has_a_value(shape, after, list, item)
  if shape.parent_of(list) is some(parent) { keeps_a_value(shape, before, after, parent, item) }
}

proof fn no_removal_goes_stale<T: Owned>(shape: Shape, before: [Layer<T>], after: [Layer<T>]) {
  require has_no_stale_removals(shape, before), is_in_step(shape, after)
  require loses_no_item(shape, before, after)
  require every list: ListId {
    every item: ItemId {
      if list.index < after.size and after[list.index].has_removed(item) {
        before[list.index].has_removed(item) or is_above(shape, after, list, item)
      }
    }
  }

  claim has_no_stale_removals(shape, after)

  prove every list: ListId {
    every item: ItemId {
      if is_above(shape, before, list, item) { is_above(shape, after, list, item) }
    }
  } by {
    if shape.parent_of(list) is some(parent) { keeps_a_value(shape, before, after, parent, item) }
  }
}

// Adding a list

// A list's values only depend on it and its ancestors.
proof fn same_above<T: Owned>(before: Tree<T>, after: Tree<T>, list: ListId) {
  require before.has_list(list), after.has_list(list)
  require every other: ListId {
    if other == list or before.shape.is_below(list, other) {
      other.index < after.layers.size
        and other.index < before.layers.size
        and after.shape.parent_of(other) == before.shape.parent_of(other)
        and identical(after.layers[other.index], before.layers[other.index])
    }
  }

  decreases list.index

  claim every item: ItemId { identical(after.value(list, item), before.value(list, item)) }

  if before.shape.parent_of(list) is some(parent) { same_above(before, after, parent) }
}

// Whether a tree's parts are those that it had, and one more list.
spec fn has_one_more_list<T: Owned>(
  was_shape: Shape,
  before: [Layer<T>],
  shape: Shape,
  after: [Layer<T>],
) -> Bool {
  after.size == before.size + 1 and every list: ListId {
    if list.index < before.size {
      identical(after[list.index], before[list.index])
        and shape.parent_of(list) == was_shape.parent_of(list)
    }
  }
}

proof fn same_value_in_older_list<T: Owned>(
  was_shape: Shape,
  before: [Layer<T>],
  shape: Shape,
  after: [Layer<T>],
  list: ListId,
  item: ItemId,
) {
  require has_one_more_list(was_shape, before, shape, after), list.index < before.size
  decreases list.index

  claim identical(value_in(shape, after, list, item), value_in(was_shape, before, list, item))

  if shape.parent_of(list) is some(parent) {
    same_value_in_older_list(was_shape, before, shape, after, parent, item)
  }
}

proof fn older_lists_keep_their_values<T: Owned>(
  was_shape: Shape,
  before: [Layer<T>],
  shape: Shape,
  after: [Layer<T>],
) {
  require has_one_more_list(was_shape, before, shape, after)

  claim every list: ListId {
    every item: ItemId {
      if list.index < before.size {
        identical(value_in(shape, after, list, item), value_in(was_shape, before, list, item))
      }
    }
  } by {
    if list.index < before.size {
      same_value_in_older_list(was_shape, before, shape, after, list, item)
    }
  }
}

// These are for proved.stet, which can't look inside a tree.

internal proof fn items_have_values<T: Owned>(tree: Tree<T>, list: ListId, item: ItemId) {
  claim if tree.items(list).has(item) { tree.value(list, item) is not none }

  if tree.has_list(list) { has_a_value(tree.shape, tree.layers, list, item) }
}

internal proof fn is_inherited_from<T: Owned>(
  tree: Tree<T>,
  list: ListId,
  at: Int,
  parent_at: Int,
) {
  require tree.has_list(list)

  order = tree.layers[list.index].order

  require 0 <= at < order.items.size, order.parent.get(parent_at) == order.items[at]
  require not tree.layers[list.index].moves(order.items[at])

  claim order.inherits(parent_at, at)

  inherited_position(order, parent_at, at)
}

internal proof fn same_anchor<T: Owned>(
  before: Tree<T>,
  after: Tree<T>,
  addition: Override,
  was_at: Int,
) {
  (list, item) = (addition.list, addition.item)

  require before.holds(addition), addition.kind == :addition, after.keeps_own_work(before, list)
  require before.items(list).get(was_at) == item

  anchor = before.items(list).get(was_at - 1)

  claim after.items(list).has(item)
  claim every at: Int {
    if after.items(list).get(at) == item {
      after.items(list).get(at - 1) == anchor
        or (anchor is some(gone) and not after.items(list).has(gone))
    }
  }

  order = before.layers[list.index].order
  inherited_items(order, item)
  prove order.is_attached(was_at)
  unfold order.stays_attached_in(after.items(list))
}
