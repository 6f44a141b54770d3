// Saving a tree as text.

part of inherit

// Returns the tree as JSON text, which holds only each list's differences from its parent.
pub fn Tree.save<T: Owned + Copy + Json>(self) -> Text fails TooDeep {
  lists = List.filled_by(@shape.size(), index => @saved_list(ListId.at(index)))
  json.encode_deep(Saved { version: saved.version, items_made: @items_made, lists })
}

fn Tree.saved_list<T: Owned + Copy>(self, list: ListId) -> SavedList<T> {
  layer = @layer(list)
  var changes = layer.changes.map((item, change) => SavedChange { item, change })

  // Otherwise the text would depend on the order of past edits.
  changes.sort_by(entry => entry.item)
  SavedList {
    parent: @parent(list)?.number(),
    skipped: layer.order.skipped.marks,
    placed: layer.order.placed.marks,
    changes,
  }
}
