// Lists that are derived from a base list by local changes, and keep following the base as it's
// edited. Each reads by position as an ordinary list does, and stores only its differences from its
// parent.
//
// This file has the types, and the calls that make, read and edit a list. The other calls are in:
// - lookup.stet: item_at, value_of, position_of and origin
// - overrides.stet: overrides, orphans, has_override, revert and keep
// - promoting.stet and adopting.stet: promote and adopt
// - saving.stet and loading.stet: save and load

pub module

part adopting, flow, loading, lookup, overrides, promoting, saving, terms
part proofs/adopting, proofs/flow, proofs/inherit, proofs/loading, proofs/lookup, proofs/overrides
part proofs/promoting

import json { Json }

import ./item_id
import ./items {
  can_edit, edited, goes_one_way, inserted, is_like, is_thinned, move_keeps_others, moved,
  nearest_survivor, others_keep_their_order, removed, same_but, same_survivor, subject,
  thinned_twice, thinning_closes_up,
}
import ./json_text { Saved, SavedChange, SavedList }
import ./layer {
  Change, Layer, no_changes_equals_parent, same_changes_but, unchanged_keeps_own_work,
}
import ./order {
  Edit, Order, are_rows_over, has_its_rows, inherited_items, inherited_position, same_rows,
}
import ./shape { Shape }
import ./sparse { Mark, Sparse, one_more }

// Names one item. It's the same in every list that has the item, and is never reused.
pub type ItemId = item_id.ItemId

// Names one list. Use it only with the tree that it came from, or a copy that was made after the
// list was. In any other tree it may name a different list, and otherwise the call panics.
pub type ListId = shape.ListId

// The ways in which a list can differ from its parent. An orphan is a replacement whose original
// has disappeared from the parent. It stays in its list, where it was.
pub type Kind = addition | removal | replacement | move | orphan

// One difference between a list and its parent. An item can have both a replacement and a move.
pub data Override { list: ListId, item: ItemId, kind: Kind }

// Where an item of a list came from.
pub data Origin {
  // The highest list that the item comes down from. For an orphan, it's the list that kept it.
  added_in: ListId,
  is_orphan: Bool = false,

  // The nearest list, counting this one, that replaced the item, and the nearest that moved it.
  replaced_in: ListId? = none,
  moved_in: ListId? = none,
}

// Why a call was refused. A call that's refused changes nothing.
pub type Refusal =
  | no_such_position(Int)
  | no_such_override
  | not_an_orphan
  // The parent's own replacement or orphan, which a promotion would have discarded. Keeping or
  // reverting it lets the promotion discard the parent's value. To hold on to that value, revert
  // the child's removal or replacement of the item instead.
  | in_the_way(Override)

Refusal is Shown {
  fn text(self) -> Text {
    match self {
      :no_such_position(at) => "the list has no position {at}"
      :no_such_override => "the list has no such override"
      :not_an_orphan => "that override isn't an orphan"
      :in_the_way(own) if own.kind == :orphan =>
        "the parent has that item as an orphan, which would be lost"
      :in_the_way(_) => "the parent has its own replacement of that item, which would be lost"
    }
  }
}

// Why a tree can't be saved: one of its values couldn't be loaded again.
pub type Unsavable = json_text.Unsavable

// Why a text can't be loaded: `:not_a_saved_tree(reason)`, `:unknown_version(version)` or
// `:impossible_tree(list, reason)`, where `list` is the number of the list at fault.
pub type BadText = json_text.BadText

// A base list, and all the lists that are derived from it or from each other.
pub type Tree<T: Owned> { shape: Shape, layers: List<Layer<T>>, items_made: Int }
  // Every list's overrides are differences from what its parent has now.
  claim is_in_step(@shape, @layers)
  // The ids that are still to be given out are in no list, and none is given out twice.
  claim @items_made >= 0
  claim every item: ItemId { 0 <= Int(item) < @items_made or is_unused(@layers, item) }
  // The base has no orphans, and a removal is forgotten once no ancestor has its item.
  claim every override: Override { override.list.index > 0 or not is_orphan(@layers, override) }
  claim has_no_stale_removals(@shape, @layers)
  claim every pub method { @items_made >= old @items_made }
  // A call that's refused changes nothing.
  claim every pub method {
    if fails { identical(self, old self) }
  }

// Makes a tree whose base list has these values.
pub fn Tree.new(take values: List<T>) -> Tree<T> {
  claim result.shape.size() == 1 and result.items(result.base()).size == values.size
  claim every at in 0..values.size {
    identical(result.value_at(result.base(), at), some(values[at]))
  }

  var tree = Tree<T> { shape: Shape.new(), layers: [Layer.new(0, proof_only([]))], items_made: 0 }
  for done, value in take values {
    invariant tree.shape.size() == 1 and tree.items(tree.base()).size == done
    invariant every at in 0..done {
      identical(tree.value_at(tree.base(), at), some((old values)[at]))
    }

    tree.push(tree.base(), value)
  }

  tree
}

pub fn Tree.base(self) -> ListId { ListId.at(0) }

// Adds a list that has no overrides yet.
pub fn Tree.derive(edit self, parent: ListId) -> ListId {
  claim not (old self).has_list(result) and @shape.parent_of(result) == parent
  claim every override: Override { @holds(override) == (old self).holds(override) }
  claim every list: ListId {
    if (old self).has_list(list) { @reads_as(old self, list) }
  }

  @layers.push(Layer.new(@size(parent), @layer(parent).order.items))
  list = @shape.add(parent)
  proof older_lists_keep_their_values(old @shape, old @layers, @shape, @layers)
  prove every other: ListId {
    if (old self).has_list(other) { @reads_as(old self, other) }
  } by {
    same_above(old self, self, other)
  }

  list
}

// Returns none for the base.
pub fn Tree.parent(self, list: ListId) -> ListId? { @shape.parent(list) }

// Returns the lists that were derived directly from this one, oldest first.
pub fn Tree.children(self, list: ListId) -> [ListId] { @shape.children(list) }

// Returns the list that has this number, or none if the tree has never given it out.
pub fn Tree.list_numbered(self, number: Int) -> ListId? {
  claim every list: ListId {
    (result == list) == (@has_list(list) and list.number() == number)
  }

  if 0 <= number < @shape.size() { ListId.at(number) } else { none }
}

// Returns the item that has this number, or none if the tree has never given it out. The item may
// have left every list since.
pub fn Tree.item_numbered(self, number: Int) -> ItemId? {
  claim every item: ItemId {
    (result == item) == (0 <= number < @items_made and item.number() == number)
  }

  if 0 <= number < @items_made { ItemId(number) } else { none }
}

// Reading

pub fn Tree.size(self, list: ListId) -> Int {
  claim @has_list(list) and result == @items(list).size

  @layer(list).order.size()
}

// Returns the value at a position, or none if the list has no such position.
pub fn Tree.get(self, list: ListId, at: Int) -> read T? {
  claim identical(result, @value_at(list, at))
    and (result is not none) == (0 <= at < @items(list).size)

  item = try @item_at(list, at)
  proof has_a_value(@shape, @layers, list, item)
  @value_of(list, item)
}

// Returns a copy of the list's values, in order.
pub fn Tree.values<T: Owned + Copy>(self, list: ListId) -> List<T> {
  claim result.size == @items(list).size
  claim every at, value in result { identical(some(value), @value_at(list, at)) }

  List.filled_by(@size(list), at => copy (@get(list, at) else panic("every item has a value")))
}

// Editing

// Adds an item at a position from 0 to the list's size. It's attached to the item before it, or to
// the front.
pub fn Tree.insert(edit self, list: ListId, at: Int, take value: T) -> ignorable ItemId
    fails Refusal {
  claim fails == not 0 <= at <= (old self).items(list).size
  claim if succeeds {
    @has_inserted(old self, list, at, result) and identical(@value(list, result), some(value))
  }

  if not 0 <= at <= @size(list) { fail :no_such_position(at) }
  @add(list, at, value)
}

// Adds an item after the list's last one, and attaches it to that one.
pub fn Tree.push(edit self, list: ListId, take value: T) -> ignorable ItemId {
  claim @has_inserted(old self, list, (old self).items(list).size, result)
  claim identical(@value(list, result), some(value))

  @add(list, @size(list), value)
}

// Removes the item at a position, from this list and those below it. Additions that were attached
// to it attach to the nearest earlier survivor, or to the front. A list below that had replaced it
// keeps its replacement, and those new orphans are returned.
pub fn Tree.remove(edit self, list: ListId, at: Int) -> List<Override> fails Refusal {
  spec was = (old self).items(list)

  claim fails == not 0 <= at < was.size
  claim if succeeds {
    @items(list) == removed(was, at)
      and @is_edit_of(old self, list, was[at], was[at])
      and reports(old @layers, @layers, result)
  }

  item = @item_at(list, at) else fail :no_such_position(at)
  @take_out(list, at, item, :removal)
}

// Gives the item at a position a new value, in this list and those below it that haven't replaced
// it themselves. It's still the same item, so what's attached to it stays attached.
pub fn Tree.replace(edit self, list: ListId, at: Int, take value: T) fails Refusal {
  spec was = (old self).items(list)

  claim fails == not 0 <= at < was.size
  claim if succeeds {
    identical(@value(list, was[at]), some(value))
      and @is_edit_of(old self, list, was[at], was[at])
      and reports(old @layers, @layers, [])
  }

  claim every other: ListId { @items(other) == (old self).items(other) }
  claim every override: Override {
    is_orphan(@layers, override) == is_orphan(old @layers, override)
  }

  item = @item_at(list, at) else fail :no_such_position(at)
  proof is_older(self, list, item)
  @layers[list.index].replace(item, value)
  proof no_removal_goes_stale(@shape, old @layers, @layers)
  proof nothing_to_pass_down(old self, self, list, item)
}

// Moves one item, so that it ends up at position `to`. In the lists below, the additions that are
// attached to it go with it, and a list that has moved it itself keeps it where it is.
pub fn Tree.move(edit self, list: ListId, from: Int, to: Int) fails Refusal {
  spec was = (old self).items(list)

  claim fails == not (0 <= from < was.size and 0 <= to < was.size)
  claim if succeeds {
    @items(list) == moved(was, from, to)
      and @is_edit_of(old self, list, was[from], none)
      and reports(old @layers, @layers, [])
  }

  claim @keeps_all_values(old self)
  claim if succeeds {
    identical(@layers[list.index].changes, (old @layers)[list.index].changes)
  }

  item = @item_at(list, from) else fail :no_such_position(from)
  if not 0 <= to < @size(list) { fail :no_such_position(to) }
  swap = @layers[list.index].move(from, to, item)
  pass_down(@shape, edit @layers, list, swap)
  proof no_removal_goes_stale(@shape, old @layers, @layers)
  proof values_stay(@shape, old @layers, @layers, list, item)
  proof same_values(@shape, old @layers, @layers, item)
}

fn Tree.add(edit self, list: ListId, at: Int, take value: T) -> ItemId {
  proved require @has_list(list) and 0 <= at <= @items(list).size

  claim @has_inserted(old self, list, at, result) and identical(@value(list, result), some(value))

  item = ItemId(@items_made)
  proof is_older(self, list, item)
  @items_made = one_more(@items_made)
  insertion = @layers[list.index].insert(at, item, value)
  pass_down(@shape, edit @layers, list, insertion)
  proof no_removal_goes_stale(@shape, old @layers, @layers)
  proof values_stay(@shape, old @layers, @layers, list, item)
  prove every below: ListId {
    if @shape.is_below(below, list) { @shares(below, list, item) }
  } by {
    reaches_down(self, list, below, item)
  }

  item
}

// Why an item leaves a list: the list removes it, or reverts its addition or orphan of it.
type Cause = removal | revert

// Takes an item out of a list and those below it, and returns the orphans that this makes.
fn Tree.take_out(edit self, list: ListId, at: Int, item: ItemId, cause: Cause) -> List<Override> {
  proved require @has_list(list) and can_edit(@items(list), :removed(at, item))
  proved require cause == :removal or not @layers[list.index].order.parent.has(item)

  claim @items(list) == removed((old self).items(list), at)
  claim @is_edit_of(old self, list, item, item) and reports(old @layers, @layers, result)
  claim @layers[list.index].value(item) is none
    and @layers[list.index].has_removed(item)
      == (cause == :removal and is_above(old @shape, old @layers, list, item))
  claim every other: ListId {
    other == list or goes_one_way((old self).items(other), @items(other), is_removal: true)
  }

  claim every child: ListId {
    if @shape.parent_of(child) == list and not (old self).items(child).has(item) {
      @items(child) == (old self).items(child)
    }
  }

  proof is_older(self, list, item)
  proof has_a_value(@shape, @layers, list, item)
  is_still_above = @is_above(list, item)

  // A higher ancestor may have an item that the parent lacks, as when this is an orphan whose
  // original the parent has removed. If the parent then reverts that, a list that removed its
  // orphan has to stay without the item. One that reverted its orphan follows the parent, and gets
  // it back.
  is_override = cause == :removal and is_still_above
  removal = @layers[list.index].remove(at, item, is_override)
  orphans = pass_down(@shape, edit @layers, list, removal)
  spec passed = @layers
  proof values_stay(@shape, old @layers, @layers, list, item)
  if not is_still_above { forget_removals(@shape, edit @layers, list, item) }
  proof same_values(@shape, passed, @layers, item)
  proof values_stay(@shape, old @layers, @layers, list, item)
  prove has_no_stale_removals(@shape, @layers) by {
    if is_still_above { no_removal_goes_stale(@shape, old @layers, @layers) }
  }

  orphans
}

// Whether any ancestor of the list has the item.
fn Tree.is_above(self, list: ListId, item: ItemId) -> Bool {
  claim result == is_above(@shape, @layers, list, item)

  @parent(list) is some(parent) and @value_of(parent, item) is not none
}

fn Tree.layer(self, list: ListId) -> read Layer<T> { @layers[@shape.index_of(list)] }
