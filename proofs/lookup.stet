// Lemmas about walking up from a list through its ancestors.

part of inherit

// If a list on the way up lacks an item, then so does the list at the bottom.
proof fn passed_over<T: Owned>(
  tree: Tree<T>,
  list: ListId,
  below: [ListId],
  top: ListId,
  item: ItemId,
  step: Int,
) {
  require tree.is_way_up(list, below, top, item), 0 <= step <= below.size
  decreases step

  claim if tree.items(list).has(item) { tree.items(below.get(step) else top).has(item) }

  if step > 0 {
    passed_over(tree, list, below, top, item, step - 1)
    inherited_items(tree.layers[below[step - 1].index].order, item)
  }
}

// The next of a list's ancestors above `current` is the parent of that one.
proof fn steps_up(shape: Shape, list: ListId, current: ListId) {
  require current == list or shape.is_below(list, current)
  decreases list.index

  claim if shape.parent_of(current) is some(parent) {
    shape.is_below(list, parent) and every other: ListId {
      not (shape.is_below(list, other) and parent.index < other.index < current.index)
    }
  }

  if current != list and shape.parent_of(list) is some(above) { steps_up(shape, above, current) }
}
