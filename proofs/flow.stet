// Lemmas about walking down from a list through those below it.

part of inherit

// A walk that only stops where a list has an item reaches every list that has nothing above it.
proof fn is_visited<T: Owned>(
  shape: Shape,
  layers: [Layer<T>],
  done: SpecSet<ListId>,
  top: ListId,
  list: ListId,
  item: ItemId,
) {
  require layers.size == shape.size(), done.has(top)
  require every other: ListId {
    if done.has(other) and shape.has(other) and layers[other.index].value(item) is none {
      has_queued_children(shape, done, [], other)
    }
  }

  decreases list.index

  claim if shape.is_below(list, top) { done.has(list) or is_above(shape, layers, list, item) }

  if shape.parent_of(list) is some(parent) { is_visited(shape, layers, done, top, parent, item) }
}

proof fn one_less_left(done: SpecSet<ListId>, list: ListId, count: Size) {
  require not done.has(list)
  decreases count

  claim lists_left(done.with_key(list), count) == lists_left(done, count) - Int(list.index < count)

  if count > 0 { one_less_left(done, list, count - 1) }
}
