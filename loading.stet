// Loading a tree. json_text.stet reads the text, and this checks that each list in it could be one
// of a tree's.

part of inherit

// Makes a tree from the text that `save` returned. Every id means what it did in the saved tree.
pub fn Tree.load<T: Owned + Json>(text: [u8]) -> Tree<T> fails BadText {
  Tree<T>.from_saved(json_text.parse<T>(text))
}

internal fn Tree.from_saved(take whole: Saved<T>) -> Tree<T> fails BadText {
  proved require not whole.lists.is_empty() and whole.items_made >= 0

  claim if succeeds { result.is_saved_as(whole) }
  claim every original: Tree<T> {
    if original.is_saved_as(whole) { succeeds }
  }

  Saved { items_made, lists, .. } = take whole
  var tree = Tree<T> { shape: Shape.new(), layers: [Layer.new(0, proof_only([]))], items_made }
  for number, list in take lists {
    invariant tree.shape.size() == max(number, 1) and tree.items_made == items_made

    // The tree holds the lists so far, just as they were saved.
    invariant tree.starts_as((old whole).lists, number)

    prove every original: Tree<T> {
      if original.is_saved_as(old whole) { tree.can_take(original, ListId.at(number), list) }
    } by {
      can_take_next_list(tree, original, (old whole).lists, number)
    }

    tree.load_list(number, list) catch Fault(fault) { fail :impossible_tree(number, fault.reason) }
  }

  tree
}

// What's wrong with a saved list, in words that follow its name.
type Fault { reason: Text }

// The first list takes the place of the empty base.
fn Tree.load_list(edit self, number: Int, take list: SavedList<T>) fails Fault {
  proved require @shape.size() == max(number, 1) and number >= 0

  claim every original: Tree<T> {
    if (old self).can_take(original, ListId.at(number), list) { succeeds }
  }

  claim if succeeds {
    @shape.size() == number + 1
      and @items_made == old @items_made
      and @is_list_saved_as(ListId.at(number), list)
      and every older: ListId {
        if older.index < number {
          identical(@layers[older.index], (old @layers)[older.index])
            and @shape.parent_of(older) == (old @shape).parent_of(older)
        }
      }
  }

  claim never panics

  if number == 0 {
    if list.parent is not none { fail Fault { reason: "is the base, but has a parent" } }
    @layers[0] = @load_layer(none, list)
    return
  }

  parent_number = list.parent else fail Fault { reason: "has no parent" }
  parent = @list_numbered(parent_number)
    else fail Fault { reason: "has list {parent_number} as its parent, which isn't an older list" }
  @layers.push(@load_layer(parent, list))
  _ = @shape.add(parent)
  proof older_lists_keep_their_values(old @shape, old @layers, @shape, @layers)
}

// Checks that a list's saved differences are differences from this parent.
fn Tree.load_layer(self, parent: ListId?, take list: SavedList<T>) -> Layer<T> fails Fault {
  proved require if parent is some(above) { @has_list(above) }

  claim if succeeds {
    @has_room_for(result, parent) and is_layer_saved_as(result, list)
  }

  claim every layer: Layer<T> {
    if @has_room_for(layer, parent) and is_layer_saved_as(layer, list) { succeeds }
  }

  claim never panics

  (skipped, placed) = @load_rows(parent, list.skipped, list.placed)
  changes = changes_by_item(take list.changes)
  (skipped_items, placed_items) = (Set.of(skipped.items()), Set.of(placed.items()))
  named = placed_items.union(skipped_items).union(Set.of(changes.keys()))
  prove every item: ItemId { skipped_items.has(item) == skipped.has(item) }
  prove every item: ItemId { placed_items.has(item) == placed.has(item) }
  prove every item: ItemId {
    named.has(item) == (skipped_items.has(item) or placed_items.has(item) or changes.has(item))
  }

  for item in named {
    invariant every done: ItemId {
      if named.has(done) and not _rest.has(done) {
        @allows(parent, done, changes.get(done), skipped.has(done), placed.has(done))
      }
    }

    prove every layer: Layer<T> {
      if @has_room_for(layer, parent) and is_layer_saved_as(layer, old list) {
        @allows(parent, item, changes.get(item), skipped.has(item), placed.has(item))
      }
    } by {
      inherited_items(layer.order, item)
      if parent is some(above) { is_older(self, above, item) }
    }

    @check_item(parent, item, changes.get(item), skipped_items.has(item), placed_items.has(item))
  }

  prove every item: ItemId {
    if skipped.has(item) or placed.has(item) or changes.has(item) {
      @allows(parent, item, changes.get(item), skipped.has(item), placed.has(item))
    }
  }

  order = Order.of_rows(skipped, placed, proof_only(items_above(@layers, parent)))
  layer = Layer.of_parts(order, changes)
  prove every item: ItemId { layer.accounts_for(item) } by { inherited_items(layer.order, item) }
  layer
}

// Returns the two rows of a list's order.
fn Tree.load_rows(
  self,
  parent: ListId?,
  take skipped_marks: List<Mark>,
  take placed_marks: List<Mark>,
) -> (Sparse, Sparse) fails Fault {
  proved require if parent is some(above) { @has_list(above) }

  claim never panics
  claim if succeeds {
    result.0.marks == skipped_marks
      and result.1.marks == placed_marks
      and are_rows_over(result.0, result.1, items_above(@layers, parent))
  }

  claim every order: Order {
    if order.parent == items_above(@layers, parent)
        and order.skipped.marks == skipped_marks
        and order.placed.marks == placed_marks {
      succeeds
    }
  } by {
    has_its_rows(order)
  }

  parent_size = if parent is some(above) { @size(above) } else { 0 }
  skipped = Sparse.of(parent_size, skipped_marks)
    else fail Fault { reason: "skips positions that are out of order, or outside its parent" }
  for mark in skipped.marks {
    if not (parent is some(above) and @item_at(above, mark.at) == mark.item) {
      fail Fault { reason: "skips item {mark.item}, which its parent doesn't have at {mark.at}" }
    }
  }

  size = (parent_size - skipped.marks.size).checked_add(placed_marks.size)
    else fail Fault { reason: "is too long" }
  placed = Sparse.of(size, placed_marks)
    else fail Fault { reason: "places items at positions that are out of order, or outside it" }
  var seen = Set<ItemId>()
  for done, mark in placed.marks {
    invariant every item: ItemId {
      seen.has(item) == any i in 0..done { placed.marks[i].item == item }
    }

    invariant every j in 0..done {
      every i in 0..j { placed.marks[i].item != placed.marks[j].item }
    }

    if seen.has(mark.item) { fail Fault { reason: "has item {mark.item} twice" } }
    seen.add(mark.item)
  }

  (skipped, placed)
}

fn changes_by_item<T: Owned>(take entries: List<SavedChange<T>>) -> Map<ItemId, Change<T>>
    fails Fault {
  claim if succeeds { are_entries_of(entries, result) }
  claim every map: Map<ItemId, Change<T>> {
    if are_entries_of(entries, map) { succeeds }
  }

  var changes = Map<ItemId, Change<T>>()
  for done, entry in take entries {
    invariant are_entries_of((old entries)[..done], changes)

    if changes.has(entry.item) { fail Fault { reason: "changes item {entry.item} twice" } }
    changes[entry.item] = take entry.change
  }

  changes
}

// Checks that all that a list has saved about one item agrees with what its ancestors have.
fn Tree.check_item(
  self,
  parent: ListId?,
  item: ItemId,
  change: read Change<T>?,
  is_skipped: Bool,
  is_placed: Bool,
) fails Fault {
  proved require if parent is some(above) { @has_list(above) }
  proved require if is_skipped { items_above(@layers, parent).has(item) }

  claim succeeds == @allows(parent, item, change, is_skipped, is_placed)
  claim never panics

  if @item_numbered(item.number()) is none {
    fail Fault { reason: "names item {item}, a number that was never given out" }
  }

  is_in_parent = is_skipped or (parent is some(above) and @has_item(above, item))
  is_inherited = is_in_parent and not is_skipped
  if is_inherited and is_placed { fail Fault { reason: "has item {item} twice" } }

  is_here = is_inherited or is_placed
  is_possible = match change {
    none | some(:replaced(_)) => is_here and is_in_parent
    some(:added(_)) => is_here and not is_in_parent
    some(:orphaned(_)) => is_here and not is_in_parent and parent is not none
    some(:removed) => not is_here and parent is some(above) and @value_of(above, item) is not none
  }

  if not is_possible {
    fail Fault { reason: "has an override of item {item} that can't be there" }
  }
}

// Unlike `position_of`, this doesn't search the base's items.
fn Tree.has_item(self, list: ListId, item: ItemId) -> Bool {
  proved require @has_list(list)

  claim result == @items(list).has(item)
  claim never panics

  var current = list
  loop {
    invariant @has_list(current) and @items(current).has(item) == @items(list).has(item)

    if @layer(current).changes.get(item) is some(change) { return change is not :removed }
    current = @parent(current) else return false
  }
}

// Claims are written in terms of these definitions, which are never compiled.

// Whether a list below `parent` may have these marks and this change of an item.
spec fn Tree.allows(
  self,
  parent: ListId?,
  item: ItemId,
  change: read Change<T>?,
  is_skipped: Bool,
  is_placed: Bool,
) -> Bool {
  is_in_parent = items_above(@layers, parent).has(item)
  0 <= Int(item) < @items_made and match change {
    none | some(:replaced(_)) => is_in_parent and is_skipped == is_placed
    some(:added(_)) => is_placed and not is_in_parent
    some(:orphaned(_)) => is_placed and not is_in_parent and parent is not none
    some(:removed) => not is_placed
      and is_skipped == is_in_parent
      and parent is some(above)
      and @value(above, item) is not none
  }
}

// Whether a layer could be that of a list below `parent`.
spec fn Tree.has_room_for(self, layer: Layer<T>, parent: ListId?) -> Bool {
  layer.is_sound() and layer.order.parent == items_above(@layers, parent) and every item: ItemId {
    (if layer.changes.has(item) { 0 <= Int(item) < @items_made } else { true })
      and (not layer.is_orphan(item) or parent is not none)
      and (not layer.has_removed(item)
        or (parent is some(above) and @value(above, item) is not none))
  }
}

// Whether a tree that's being loaded is ready for one of the lists of the tree that was saved.
spec fn Tree.can_take(self, original: Tree<T>, list: ListId, saved_list: SavedList<T>) -> Bool {
  original.is_list_saved_as(list, saved_list)
    and @has_room_for(original.layers[list.index], original.shape.parent_of(list))
}

// Whether two trees differ at most in the order of their maps of changes.
internal spec fn Tree.is_same_as(self, other: Tree<T>) -> Bool {
  @items_made == other.items_made and @shape.size() == other.shape.size() and every list: ListId {
    if @has_list(list) { @has_same_list(other, list) }
  }
}

// Whether a list has the same parent in two trees, stores the same and reads the same.
internal spec fn Tree.has_same_list(self, other: Tree<T>, list: ListId) -> Bool {
  if not (@has_list(list) and other.has_list(list)) { return false }
  (mine, theirs) = (@layers[list.index], other.layers[list.index])
  @shape.parent_of(list) == other.shape.parent_of(list)
    and identical(mine.order.skipped, theirs.order.skipped)
    and identical(mine.order.placed, theirs.order.placed)
    and mine.order.parent == theirs.order.parent
    and mine.order.items == theirs.order.items
    and (every item: ItemId { identical(mine.changes.get(item), theirs.changes.get(item)) })
    and every item: ItemId { identical(@value(list, item), other.value(list, item)) }
}
