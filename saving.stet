// Saving a tree. This gathers what each list stores, and json_text.stet writes that as text.

part of inherit

// Returns the tree as JSON text, which holds only each list's differences from its parent.
pub fn Tree.save<T: Owned + Copy + Json>(self) -> Text fails Unsavable {
  json_text.write(@to_saved())
}

internal fn Tree.to_saved<T: Owned + Copy>(self) -> Saved<T> {
  claim @is_saved_as(result) and result.version == json_text.version

  lists = List.filled_by(@shape.size(), index => @saved_list(ListId.at(index)))
  Saved { version: json_text.version, items_made: @items_made, lists }
}

fn Tree.saved_list<T: Owned + Copy>(self, list: ListId) -> SavedList<T> {
  claim @is_list_saved_as(list, result)

  layer = @layer(list)
  var changes = layer.changes.map((item, change) => SavedChange { item, change })

  // Otherwise the text would depend on the order of past edits.
  changes.sort_by(entry => entry.item)
  SavedList {
    parent: @parent(list)?.number(),
    skipped: layer.order.skipped.marks,
    placed: layer.order.placed.marks,
    changes,
  }
}

// Claims are written in terms of these definitions, which are never compiled.

// Whether a saved tree has all that this one stores, and nothing else.
spec fn Tree.is_saved_as(self, whole: Saved<T>) -> Bool {
  whole.items_made == @items_made
    and whole.lists.size == @shape.size()
    and @starts_as(whole.lists, whole.lists.size)
}

// Whether the oldest `count` lists are saved as the first of these.
spec fn Tree.starts_as(self, lists: [SavedList<T>], count: Int) -> Bool {
  count <= lists.size and every list: ListId {
    if list.index < count { @is_list_saved_as(list, lists[list.index]) }
  }
}

spec fn Tree.is_list_saved_as(self, list: ListId, saved_list: SavedList<T>) -> Bool {
  @has_list(list)
    and saved_list.parent == @shape.parent_of(list)?.number()
    and is_layer_saved_as(@layers[list.index], saved_list)
}

spec fn is_layer_saved_as<T: Owned>(layer: Layer<T>, list: SavedList<T>) -> Bool {
  list.skipped == layer.order.skipped.marks
    and list.placed == layer.order.placed.marks
    and are_entries_of(list.changes, layer.changes)
}

// Whether the entries have each of the changes just once, and no others.
spec fn are_entries_of<T: Owned>(
  entries: [SavedChange<T>],
  changes: Map<ItemId, Change<T>>,
) -> Bool {
  (every entry in entries { identical(changes.get(entry.item), some(entry.change)) })
    and (every item: ItemId {
      if changes.has(item) {
        any entry in entries { entry.item == item }
      }
    })
    and every j in 0..entries.size {
      every i in 0..j { entries[i].item != entries[j].item }
    }
}
