// Lemmas about loading what a tree has saved.

part of inherit

proof fn saved_alike<T: Owned>(
  a: Tree<T>,
  b: Tree<T>,
  lists: [SavedList<T>],
  count: Int,
  list: ListId,
) {
  require a.starts_as(lists, count), b.starts_as(lists, count), list.index < count
  decreases list.index

  claim a.has_same_list(b, list)

  prove a.is_list_saved_as(list, lists[list.index]), b.is_list_saved_as(list, lists[list.index])

  if a.shape.parent_of(list) is some(parent) { saved_alike(a, b, lists, count, parent) }
  same_rows(a.layers[list.index].order, b.layers[list.index].order)
}

proof fn can_take_next_list<T: Owned>(
  tree: Tree<T>,
  original: Tree<T>,
  lists: [SavedList<T>],
  number: Size,
) {
  require tree.starts_as(lists, number), original.starts_as(lists, lists.size), number < lists.size
  require tree.items_made == original.items_made

  list = ListId.at(number)

  claim tree.can_take(original, list, lists[number])

  prove original.is_list_saved_as(list, lists[number])
  if original.shape.parent_of(list) is some(parent) {
    saved_alike(tree, original, lists, number, parent)
  }

  prove every item: ItemId { number > 0 or not original.layers[number].is_orphan(item) } by {
    prove number > 0 or not is_orphan(original.layers, Override { list, item, kind: :orphan })
  }
}

// This is for proved.stet, which can't look inside a tree.

internal proof fn same_if_saved_alike<T: Owned>(a: Tree<T>, b: Tree<T>) {
  claim every whole: Saved<T> {
    if a.is_saved_as(whole) and b.is_saved_as(whole) { a.is_same_as(b) }
  } by {
    prove every list: ListId {
      if a.has_list(list) { a.has_same_list(b, list) }
    } by {
      saved_alike(a, b, whole.lists, whole.lists.size, list)
    }
  }
}
