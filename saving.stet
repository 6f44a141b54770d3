// Saving a tree as text, and loading it again.

part of inherit

// Returns the tree as JSON text, which holds only each list's differences from its parent.
pub fn Tree.save<T: Owned + Copy + Json>(self) -> Text fails Unsavable {
  lists = List.filled_by(@shape.size(), index => @saved_list(ListId.at(index)))
  saved.write(Saved { version: saved.version, items_made: @items_made, lists })
}

fn Tree.saved_list<T: Owned + Copy>(self, list: ListId) -> SavedList<T> {
  layer = @layer(list)
  var changes = layer.changes.map((item, change) => SavedChange { item, change })

  // Otherwise the text would depend on the order of past edits.
  changes.sort_by(entry => entry.item)
  SavedList {
    parent: @parent(list)?.number(),
    skipped: layer.order.skipped.marks,
    placed: layer.order.placed.marks,
    changes,
  }
}

// Makes a tree from the text that `save` returned. Every id means what it did in the saved tree.
pub fn Tree.load<T: Owned + Json>(text: [u8]) -> Tree<T> fails BadText {
  Saved { items_made, lists, .. } = take saved.parse<T>(text)
  var tree = Tree<T> { shape: Shape.new(), layers: [Layer.new(0, proof_only([]))], items_made }
  for number, list in take lists {
    tree.load_list(number, list) catch Fault(fault) { fail :impossible_tree(number, fault.reason) }
  }

  tree
}

// What's wrong with a saved list, in words that follow its name.
type Fault { reason: Text }

// The first list takes the place of the empty base.
fn Tree.load_list(edit self, number: Int, take list: SavedList<T>) fails Fault {
  if number == 0 {
    if list.parent is not none { fail Fault { reason: "is the base, but has a parent" } }
    @layers[0] = @load_layer(none, list)
    return
  }

  parent_number = list.parent else fail Fault { reason: "has no parent" }
  parent = @list_numbered(parent_number)
    else fail Fault { reason: "has list {parent_number} as its parent, which isn't an older list" }
  @layers.push(@load_layer(parent, list))
  _ = @shape.add(parent)
}

// Checks that a list's saved differences are differences from this parent.
fn Tree.load_layer(self, parent: ListId?, take list: SavedList<T>) -> Layer<T> fails Fault {
  parent_size = if parent is some(above) { @size(above) } else { 0 }
  skipped = Sparse.of(parent_size, list.skipped)
    else fail Fault { reason: "skips positions that are out of order, or outside its parent" }
  placed = Sparse.of(parent_size - skipped.marks.size + list.placed.size, list.placed)
    else fail Fault { reason: "places items at positions that are out of order, or outside it" }

  for mark in skipped.marks {
    if not (parent is some(above) and @item_at(above, mark.at) == mark.item) {
      fail Fault { reason: "skips item {mark.item}, which its parent doesn't have at {mark.at}" }
    }
  }

  skips = Set.of(skipped.items())
  var places = Set<ItemId>(), changes = Map<ItemId, Change<T>>()
  for mark in placed.marks {
    if places.has(mark.item) { fail Fault { reason: "has item {mark.item} twice" } }
    places.add(mark.item)
  }

  for entry in take list.changes {
    if changes.has(entry.item) { fail Fault { reason: "changes item {entry.item} twice" } }
    changes[entry.item] = take entry.change
  }

  for item in places.union(skips).union(Set.of(changes.keys())) {
    @check_item(parent, item, changes.get(item), skips.has(item), places.has(item))
  }

  order = Order.of_rows(skipped, placed, proof_only(items_above(@layers, parent)))
  Layer.of_parts(order, changes)
}

// Checks that all that a list has saved about one item agrees with what its ancestors have.
fn Tree.check_item(
  self,
  parent: ListId?,
  item: ItemId,
  change: read Change<T>?,
  is_skipped: Bool,
  is_placed: Bool,
) fails Fault {
  if @item_numbered(item.number()) is none {
    fail Fault { reason: "names item {item}, a number that was never given out" }
  }

  is_in_parent = is_skipped or (parent is some(above) and @has_item(above, item))
  is_inherited = is_in_parent and not is_skipped
  if is_inherited and is_placed { fail Fault { reason: "has item {item} twice" } }

  is_here = is_inherited or is_placed
  is_possible = match change {
    none => is_here and is_in_parent
    some(:replaced(_)) => is_here and is_in_parent
    some(:added(_)) => is_here and not is_in_parent
    some(:orphaned(_)) => is_here and not is_in_parent and parent is not none
    some(:removed) => not is_here and parent is some(above) and @value_of(above, item) is not none
  }

  if not is_possible {
    fail Fault { reason: "has an override of item {item} that can't be there" }
  }
}

// Unlike `position_of`, this doesn't search the base's items.
fn Tree.has_item(self, list: ListId, item: ItemId) -> Bool {
  var current = list
  loop {
    if @layer(current).changes.get(item) is some(change) { return change is not :removed }
    current = @parent(current) else return false
  }
}

spec fn items_above<T: Owned>(layers: [Layer<T>], parent: ListId?) -> [ItemId] {
  if parent is some(list) { items_of(layers, list) } else { [] }
}
