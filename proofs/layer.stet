// Lemmas about one list's differences from its parent.

part of layer

pub proof fn no_changes_equals_parent<T: Owned>(layer: Layer<T>) {
  require layer.is_sound()
  require every item: ItemId { not layer.changes.has(item) and not layer.moves(item) }

  claim layer.order.items == layer.order.parent

  prove every item: ItemId {
    not layer.order.places(item) and not layer.order.skipped.has(item)
  } by {
    inherited_items(layer.order, item)
  }

  same_if_nothing_is_marked(layer.order)
}

pub proof fn unchanged_keeps_own_work<T: Owned>(layer: Layer<T>, touched: ItemId?) {
  claim if layer.is_sound() { layer.keeps_own_work(layer, touched) }

  attached_if_unchanged(layer.order)
}
