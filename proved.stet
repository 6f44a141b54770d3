// The package's promises, as a user would check them. This file is only here for its proofs, and
// the package's users can't import it.
//
// Each law only reads a tree by its public calls, so it doesn't share a slip in the terms of
// the calls' own claims. Each holds for every tree that those calls can build or load.

import ./inherit {
  ItemId, Kind, ListId, Override, Tree, adoption_keeps_mine, adoption_keeps_mine_attached,
  is_inherited_from, items_have_values, keeps_other_items, same_anchor, same_if_saved_alike,
}
import ./shape { Shape }
import ./sparse { one_more }
import ./items { others_keep_their_order, same_but }

pub fn no_overrides_equals_parent(tree: Tree<Int>, list: ListId) -> Bool {
  claim result

  parent = tree.parent(list) else return true
  not tree.overrides(list).is_empty() or tree.values(list) == tree.values(parent)
}

// An item that I haven't added, removed or replaced is in my list just when it's in the parent, and
// has the parent's value.
pub fn items_follow_the_parent(tree: Tree<Int>, list: ListId, item: ItemId) -> Bool {
  claim result

  parent = tree.parent(list) else return true
  if tree.has_override(Override { list, item, kind: :addition })
      or tree.has_override(Override { list, item, kind: :removal })
      or tree.has_override(Override { list, item, kind: :replacement })
      or tree.has_override(Override { list, item, kind: :orphan }) {
    return true
  }

  (tree.position_of(list, item) is none) == (tree.position_of(parent, item) is none)
    and tree.value_of(list, item) == tree.value_of(parent, item)
}

// Two of the parent's items that I haven't moved come in the parent's order.
pub fn order_follows_the_parent(tree: Tree<Int>, list: ListId, a: ItemId, b: ItemId) -> Bool {
  claim result

  parent = tree.parent(list) else return true
  if tree.has_override(Override { list, item: a, kind: :move }) { return true }
  if tree.has_override(Override { list, item: b, kind: :move }) { return true }
  a_at = tree.position_of(list, a) else return true
  b_at = tree.position_of(list, b) else return true
  a_above = tree.position_of(parent, a) else return true
  b_above = tree.position_of(parent, b) else return true
  proof is_inherited_from(tree, list, a_at, a_above)
  proof is_inherited_from(tree, list, b_at, b_above)
  (a_at < b_at) == (a_above < b_above)
}

// No list has an item twice.
pub fn each_item_is_there_once(tree: Tree<Int>, list: ListId, at: Int) -> Bool {
  claim result

  item = tree.item_at(list, at) else return true
  tree.position_of(list, item) == at
}

// Any call that edits a list.
pub type Call =
  | insert(Int, Int)
  | push(Int)
  | remove(Int)
  | replace(Int, Int)
  | move(Int, Int)
  | revert(ItemId, Kind)
  | promote(ItemId, Kind)
  | adopt
  | keep(ItemId, Kind)

// A list's own edits are those of an ordinary list. Promoting an override, adopting the list or
// keeping an orphan never changes how the list reads.
pub fn acts_as_an_ordinary_list(edit tree: Tree<Int>, list: ListId, call: Call) -> Bool {
  claim result

  var expected = tree.values(list)
  _ = make(edit tree, list, call) catch _ { return tree.values(list) == expected }
  match call {
    :insert(at, value) => expected.insert(at, value)
    :push(value) => expected.push(value)
    :remove(at) => _ = expected.remove(at)
    :replace(at, value) => expected[at] = value
    :move(from, to) => {
      value = expected.remove(from)
      expected.insert(to, value)
    }
    :promote(_, _) | :adopt | :keep(_, _) => {}
    :revert(_, _) => return true
  }

  tree.values(list) == expected
}

// Once a list is adopted, it has no overrides, and its parent has the items and values that the
// list had, in the same order. No new id is given out.
pub fn the_parent_reads_as_the_adopted_list(
  edit tree: Tree<Int>,
  list: ListId,
  number: Int,
) -> Bool {
  claim result

  (items, values, numbered) = (items_in(tree, list), tree.values(list), tree.item_numbered(number))
  _ = tree.adopt(list) catch _ { return true }

  parent = tree.parent(list) else list
  tree.overrides(list).is_empty()
    and items_in(tree, parent) == items
    and tree.values(parent) == values
    and tree.item_numbered(number) == numbered
}

// A value that I added or replaced is still in my list after any call that isn't aimed at it. If it
// was a replacement whose original has now gone, the call reports it, and so does `orphans`.
pub fn my_value_is_never_lost(
  edit tree: Tree<Int>,
  mine: Override,
  list: ListId,
  call: Call,
) -> Bool {
  claim result

  if not tree.has_override(mine) or mine.kind is :removal | :move { return true }
  value = tree.value_of(mine.list, mine.item)
  report = make_unless_aimed_at(edit tree, list, call, mine) else return true

  at = tree.position_of(mine.list, mine.item) else return false
  if tree.get(mine.list, at) != value { return false }
  parent = tree.parent(mine.list) else return false
  if mine.kind != :replacement or tree.position_of(parent, mine.item) is not none { return true }
  orphan = Override { ..mine, kind: :orphan }
  report.has(orphan) and tree.orphans().has(orphan)
}

// An orphan stays reported until a call is aimed at it, or its original comes back.
pub fn my_orphan_stays_reported(
  edit tree: Tree<Int>,
  mine: Override,
  list: ListId,
  call: Call,
) -> Bool {
  claim result

  if not tree.orphans().has(mine) { return true }
  _ = make_unless_aimed_at(edit tree, list, call, mine) else return true

  parent = tree.parent(mine.list) else return false
  tree.orphans().has(mine) or tree.position_of(parent, mine.item) is not none
}

// No call on another list takes my orphan out of my list, or changes its value. It's still reported
// afterward, unless its original has come back.
pub fn others_never_touch_my_orphan(
  edit tree: Tree<Int>,
  mine: Override,
  list: ListId,
  call: Call,
) -> Bool {
  claim result

  if list == mine.list or not tree.orphans().has(mine) { return true }
  value = tree.value_of(mine.list, mine.item)
  _ = make(edit tree, list, call) catch _ {}

  // These steps make the proof several times quicker.
  proof if call is :adopt and not identical(tree, old tree) {
    adoption_keeps_mine(old tree, tree, list, mine)
  }

  prove tree.keeps_value_or_removal(old tree, mine.list, mine.item) by { cases call }

  at = tree.position_of(mine.list, mine.item) else return false
  parent = tree.parent(mine.list) else return false
  tree.get(mine.list, at) == value
    and (tree.orphans().has(mine) or tree.position_of(parent, mine.item) is not none)
}

// No call on another list takes an item that I've replaced out of my list.
pub fn others_never_take_what_i_replaced(
  edit tree: Tree<Int>,
  mine: Override,
  list: ListId,
  call: Call,
) -> Bool {
  claim result

  if list == mine.list or not tree.has_override(mine) or mine.kind != :replacement { return true }
  _ = make(edit tree, list, call) catch _ {}

  tree.position_of(mine.list, mine.item) is not none
}

// What I removed stays out after any call that isn't aimed at it, and the removal lasts while any
// ancestor has the item.
pub fn my_removal_lasts(edit tree: Tree<Int>, mine: Override, list: ListId, call: Call) -> Bool {
  claim result

  if not tree.has_override(mine) or mine.kind != :removal { return true }
  _ = make_unless_aimed_at(edit tree, list, call, mine) else return true

  proof items_have_values(tree, mine.list, mine.item)
  tree.position_of(mine.list, mine.item) is none
    and (tree.has_override(mine) or tree.value_of(mine.list, mine.item) is none)
}

// After any one edit of another list, my addition comes just after the same item, unless that has
// gone. If it was at the front, it's still there.
pub fn my_addition_stays_attached(
  edit tree: Tree<Int>,
  mine: Override,
  list: ListId,
  call: Call,
) -> Bool {
  claim result

  // An adoption is many edits, and has the next law. A child's promotion is an edit of my list.
  if call is :adopt { return true }
  if list == mine.list or (call is :promote(_, _) and tree.parent(list) == mine.list) {
    return true
  }

  if not tree.has_override(mine) or mine.kind != :addition { return true }
  was_at = tree.position_of(mine.list, mine.item) else return false
  anchor = tree.item_at(mine.list, was_at - 1)
  _ = make(edit tree, list, call) catch _ { return true }

  // To my list, each of the other calls is one edit of another list.
  prove tree.keeps_own_work(old tree, mine.list)
  proof same_anchor(old tree, tree, mine, was_at)
  at = tree.position_of(mine.list, mine.item) else return false
  tree.item_at(mine.list, at - 1) == anchor
    or (anchor is some(item) and tree.position_of(mine.list, item) is none)
}

// After an adoption, my addition, moved item or orphan comes just after the nearest earlier item of
// my list that survived it, or at the front. That goes by how my list read just before the call.
// The parent's own items are left out, and so is an orphan, kept or not, whose original comes back.
pub fn my_item_follows_the_nearest_survivor(
  edit tree: Tree<Int>,
  mine: Override,
  list: ListId,
) -> Bool {
  claim result

  if not tree.has_override(mine) or mine.kind == :removal { return true }
  if tree.parent(list) == mine.list { return true }
  was = items_in(tree, mine.list)
  was_at = tree.position_of(mine.list, mine.item) else return false
  _ = tree.adopt(list) catch _ { return true }

  proof if list != mine.list {
    adoption_keeps_mine_attached(old tree, tree, list, mine, was_at)
  }

  // Only a moved item can go. A replacement is attached if the call has made it an orphan.
  now = items_in(tree, mine.list)
  at = tree.position_of(mine.list, mine.item) else return mine.kind == :move
  parent = tree.parent(mine.list) else return false
  is_replacement = mine.kind != :move and tree.position_of(parent, mine.item) is not none
  if is_replacement and list != mine.list { return true }
  now.get(at - 1) == was[..was_at].last_where(item => now.has(item))
}

// When any list removes an item, all my other items stay, in their order. So an addition that was
// attached to that item now comes just after the nearest earlier survivor.
pub fn survivors_keep_their_order(
  edit tree: Tree<Int>,
  mine: ListId,
  list: ListId,
  at: Int,
) -> Bool {
  claim result

  gone = tree.item_at(list, at) else return true
  before = items_in(tree, mine)
  _ = tree.remove(list, at) catch _ { return false }
  prove same_but(before, tree.items(mine), gone)
  items_in(tree, mine).filter(item => item != gone) == before.filter(item => item != gone)
}

// The load accepts what any tree saves, and gives the same lists, ids, items, values and overrides.
// This law leaves out the JSON text, since the json module makes no claims about a RawJson.
pub fn a_loaded_tree_reads_the_same(
  tree: Tree<Int>,
  number: Int,
  at: Int,
  item: ItemId,
  kind: Kind,
) -> Bool {
  claim result

  loaded = reloaded(tree) else return false
  if loaded.list_numbered(number) != tree.list_numbered(number) { return false }
  if loaded.item_numbered(number) != tree.item_numbered(number) { return false }
  list = tree.list_numbered(number) else return true
  override = Override { list, item, kind }
  loaded.parent(list) == tree.parent(list)
    and loaded.values(list) == tree.values(list)
    and loaded.item_at(list, at) == tree.item_at(list, at)
    and loaded.position_of(list, item) == tree.position_of(list, item)
    and loaded.value_of(list, item) == tree.value_of(list, item)
    and loaded.has_override(override) == tree.has_override(override)
    and loaded.orphans().has(override) == tree.orphans().has(override)
}

// Every call ends. An edit can only panic where it checks that a ListId is the tree's, or if a
// count reaches 2^63.
pub fn edits_never_panic(edit tree: Tree<Int>, list: ListId, call: Call) {
  claim never panics except [Shape.index_of, one_more]
  claim terminates

  _ = make(edit tree, list, call) catch _ { return }
}

pub fn making_lists_never_panics(edit tree: Tree<Int>, list: ListId, take values: List<Int>) {
  claim never panics except [Shape.index_of, one_more]
  claim terminates

  _ = Tree.new(values)
  _ = tree.derive(list)
}

pub fn reads_never_panic(tree: Tree<Int>, list: ListId, at: Int, override: Override) {
  proved require tree.has_list(list) and tree.has_list(override.list)

  claim never panics
  claim terminates

  _ = (tree.parent(list), tree.children(list), tree.size(list), tree.values(list))
  _ = (tree.get(list, at), tree.item_at(list, at), tree.origin(list, at))
  _ = (tree.position_of(list, override.item), tree.value_of(list, override.item))
  _ = (tree.overrides(list), tree.has_override(override), tree.orphans())
  _ = (tree.list_numbered(at), tree.item_numbered(at), list.number(), override.item.number())
}

// No text crashes the load. The tree that it gives has to meet all the claims on `Tree`, so the
// laws above hold for it too.
pub fn loading_never_panics(text: [u8]) {
  claim never panics
  claim terminates

  _ = Tree<Int>.load(text) catch _ { return }
}

pub fn saving_never_panics(tree: Tree<Int>) {
  claim never panics
  claim terminates

  _ = tree.save() catch _ { return }
}

// Does what `save` and `load` do on either side of the text. Returns none if the load refuses.
fn reloaded(tree: Tree<Int>) -> Tree<Int>? {
  claim result is some(loaded) and loaded.is_same_as(tree)

  loaded = Tree<Int>.from_saved(tree.to_saved()) catch _ { return none }
  proof same_if_saved_alike(loaded, tree)
  loaded
}

// Returns the orphans that the call reported.
inline fn make(edit tree: Tree<Int>, list: ListId, call: Call) -> List<Override> {
  match call {
    :insert(at, value) => _ = tree.insert(list, at, value)
    :push(value) => _ = tree.push(list, value)
    :remove(at) => return tree.remove(list, at)
    :replace(at, value) => tree.replace(list, at, value)
    :move(from, to) => tree.move(list, from, to)
    :revert(item, kind) => return tree.revert(Override { list, item, kind })
    :promote(item, kind) => return tree.promote(Override { list, item, kind })
    :adopt => return tree.adopt(list)
    :keep(item, kind) => tree.keep(Override { list, item, kind })
  }

  []
}

// Returns none if the call is refused, or if it asks to change this item in this very list. A
// promotion or an adoption also edits the parent.
fn make_unless_aimed_at(
  edit tree: Tree<Int>,
  list: ListId,
  call: Call,
  mine: Override,
) -> List<Override>? {
  proved require tree.holds(mine) and mine.kind != :move

  claim if result is some(report) {
    tree.keeps_value_or_removal(old tree, mine.list, mine.item)
      and tree.is_reported(old tree, report)
  } by {
    cases call
  }

  is_aimed = match call {
    :insert(_, _) | :push(_) | :move(_, _) => false
    :remove(at) | :replace(at, _) => list == mine.list and tree.item_at(list, at) == mine.item
    :revert(item, _) | :keep(item, _) => list == mine.list and item == mine.item
    :promote(item, _) => item == mine.item and (list == mine.list or tree.parent(list) == mine.list)
    :adopt => (list == mine.list or tree.parent(list) == mine.list)
      and tree.overrides(list).any(override => override.item == mine.item)
  }

  if is_aimed { return none }
  report = make(edit tree, list, call) catch _ { return none }
  proof if call is :promote(item, kind) and list == mine.list {
    keeps_other_items(old tree, tree, Override { list, item, kind }, mine.item)
  }

  proof if call is :adopt { adoption_keeps_mine(old tree, tree, list, mine) }
  report
}

fn items_in(tree: Tree<Int>, list: ListId) -> List<ItemId> {
  claim result == tree.items(list)

  List.filled_by(tree.size(list), at => tree.item_at(list, at) else panic("it's within the size"))
}
