// Lemmas about one list's differences from its parent.

part of layer

pub proof fn no_changes_equals_parent<T: Owned>(layer: Layer<T>) {
  require layer.is_sound()
  require every item: ItemId { not layer.changes.has(item) and not layer.moves(item) }

  claim layer.order.items == layer.order.parent

  prove every item: ItemId {
    not layer.order.places(item) and not layer.order.skipped.has(item)
  } by {
    inherited_items(layer.order, item)
  }

  same_if_nothing_is_marked(layer.order)
}

pub proof fn unchanged_keeps_own_work<T: Owned>(layer: Layer<T>, touched: ItemId?) {
  claim if layer.is_sound() { layer.keeps_own_work(layer, touched) }
}

// A list stores only its differences: each mark in its two rows belongs to an override, and no item
// has two marks in one row.
pub proof fn stores_only_differences<T: Owned>(layer: Layer<T>, at: Int, other_at: Int) {
  require layer.is_sound(), at != other_at

  (skipped, placed) = (layer.order.skipped, layer.order.placed)

  claim if skipped.cell(at) is some(item) {
    (layer.has_removed(item) or layer.moves(item)) and skipped.cell(other_at) != item
  }

  claim if placed.cell(at) is some(item) {
    (layer.is_added(item) or layer.is_orphan(item) or layer.moves(item))
      and placed.cell(other_at) != item
  }

  if skipped.cell(at) is some(item) { inherited_items(layer.order, item) }
}
