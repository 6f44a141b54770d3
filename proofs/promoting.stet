// Lemmas about promoting one override.

part of inherit

proof fn loses_just_a_removal<T: Owned>(before: Tree<T>, after: Tree<T>, removal: Override) {
  require identical(after.shape, before.shape), before.holds(removal), removal.kind == :removal

  was = before.layers[removal.list.index]
  now = after.layers[removal.list.index]

  require now.order.items == was.order.items, not now.has_removed(removal.item)
  require every item: ItemId {
    item == removal.item
      or (now.keeps_value(was, item)
        and now.is_placed_as_before(was, item)
        and now.has_removed(item) == was.has_removed(item)
        and now.order.parent.has(item) == was.order.parent.has(item))
  }

  claim after.has_dropped(before, removal)

  inherited_items(was.order, removal.item)
  inherited_items(now.order, removal.item)
}

proof fn loses_just_a_move<T: Owned>(before: Tree<T>, after: Tree<T>, move: Override) {
  require identical(after.shape, before.shape), before.holds(move), move.kind == :move

  was = before.layers[move.list.index]
  now = after.layers[move.list.index]

  require now.order.items == was.order.items, not now.order.places(move.item)
  require every item: ItemId {
    now.keeps_value(was, item)
      and (item == move.item or now.is_placed_as_before(was, item))
      and now.has_removed(item) == was.has_removed(item)
      and now.order.parent.has(item) == was.order.parent.has(item)
  }

  claim after.has_dropped(before, move)
}

proof fn keeps_other_changes<T: Owned>(
  before: Tree<T>,
  after: Tree<T>,
  promoted: Override,
  item: ItemId,
) {
  require after.has_made_in_parent(before, promoted)
  require item != promoted.item or (promoted.kind == :move and after.keeps_all_values(before))

  list = promoted.list

  claim identical(
    after.layers[list.index].changes.get(item),
    before.layers[list.index].changes.get(item),
  )

  prove identical(after.value(list, item), before.value(list, item))
  (addition, removal) =
    (Override { list, item, kind: :addition }, Override { list, item, kind: :removal })
  (replacement, orphan) =
    (Override { list, item, kind: :replacement }, Override { list, item, kind: :orphan })
  prove after.holds(addition) == before.holds(addition),
    after.holds(removal) == before.holds(removal)
  prove after.holds(replacement) == before.holds(replacement),
    after.holds(orphan) == before.holds(orphan)
}

// This is for proved.stet, which can't look inside a tree.

internal proof fn keeps_other_items<T: Owned>(
  before: Tree<T>,
  after: Tree<T>,
  promoted: Override,
  item: ItemId,
) {
  list = promoted.list

  require after.has_made_in_parent(before, promoted), item != promoted.item

  claim after.keeps_value_or_removal(before, list, item)

  keeps_other_changes(before, after, promoted, item)
}
