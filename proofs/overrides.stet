// A lemma about a list's overrides.

part of inherit

proof fn no_overrides_equals_parent<T: Owned>(tree: Tree<T>, list: ListId) {
  require tree.shape.parent_of(list) is not none
  require every override: Override { override.list != list or not tree.holds(override) }

  layer = tree.layers[list.index]

  claim layer.order.items == layer.order.parent
    and every item: ItemId { not layer.changes.has(item) }

  prove every item: ItemId { not layer.changes.has(item) and not layer.moves(item) } by {
    prove not tree.holds(Override { list, item, kind: :move })
    if layer.changes.get(item) is some(change) {
      prove not tree.holds(Override { list, item, kind: kind_of(change) })
    }
  }

  no_changes_equals_parent(layer)
}
