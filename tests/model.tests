// Compares the package with a plain model of SPEC.md and NOTES.md. The model keeps a full copy of
// every list, knows items only by their ids, and rebuilds every list after each edit.

import inherit { ItemId, Kind, ListId, Origin, Override }

import ./actions { Action, Step, World, busy_adoption, long_history }

test "it agrees with the model in any history" (steps: List<Step>) { compare_with_model(steps) }

test "it agrees with the model in long histories" {
  set_time_limit(120s)
  for seed in 1000..1200 { compare_with_model(long_history(seed)) }
}

test "it agrees with the model when lists with many overrides are adopted" {
  set_time_limit(120s)
  for seed in 7000..7100 { compare_with_model(busy_adoption(seed)) }
}

fn compare_with_model(steps: [Step]) {
  var world = World.new(), model = Model { lists: Map() }
  for list in world.lists {
    model.lists[list] = FullList { parent: world.tree.parent(list) }
  }

  for at, value in world.tree.values(world.tree.base()) {
    model.insert(world.tree.base(), at, item_at(world, world.tree.base(), at), value)
  }

  model.rebuild_all()
  for step in steps {
    (list, action) = world.choose(step) else continue
    promoted: List<Override> = match action {
      :promote(override) => [override]
      :adopt => model.overrides_in_order(list)
      else => []
    }

    if promoted.filter_map(override => model.in_the_way_of(override)).first() is some(own) {
      expect world.apply(list, action) fails :in_the_way(own)
      continue
    }

    _ = world.apply(list, action)
    match action {
      :derive => model.lists[world.lists[world.lists.size - 1]] = FullList { parent: list }
      :insert(at, value) => model.insert(list, at, item_at(world, list, at), value)
      :remove(at) => model.remove(list, model.lists[list].items[at])
      :replace(at, value) => model.replace(list, model.lists[list].items[at], value)
      :move(from, to) => model.move(list, model.lists[list].items[from], to)
      :revert(override) => model.revert(override)
      :promote(override) => model.promote(override)
      :adopt => model.adopt(list)
      :keep(orphan) => model.lists[list].orphans.swap_remove(orphan.item)
    }

    model.rebuild_all()
    for each_list in world.lists { compare_list(world, model, each_list) }
  }
}

fn compare_list(world: World, model: Model, list: ListId) {
  items = model.lists[list].items
  expect world.tree.values(list) == items.map(item => model.value(list, item))
  for at, item in items {
    expect world.tree.item_at(list, at) == item
    expect world.tree.origin(list, at) == model.origin(list, item)
  }

  expect world.tree.overrides(list) == model.overrides_in_order(list)
}

fn item_at(world: World, list: ListId, at: Int) -> ItemId {
  world.tree.item_at(list, at) else panic("an item was just inserted there")
}

type FullList {
  parent: ListId?,
  items: List<ItemId> = [],

  // The parent's items when this list was last rebuilt.
  seen: List<ItemId> = [],

  // The items that are attached to the one before them, whatever the parent's order is.
  attached: Set<ItemId> = Set(),
  own_values: Map<ItemId, Int> = Map(),
  removed: Set<ItemId> = Set(),
  orphans: Set<ItemId> = Set(),
}

// A parent comes before its children.
type Model { lists: Map<ListId, FullList> }

fn Model.insert(edit self, list: ListId, at: Int, item: ItemId, value: Int) {
  edit full = @lists[list]
  full.items.insert(at, item)
  full.own_values[item] = value
  full.removed.swap_remove(item)
  full.attach(item)
}

fn Model.remove(edit self, list: ListId, item: ItemId) {
  @lists[list].drop(item)
  @lists[list].removed.add(item)
}

fn Model.replace(edit self, list: ListId, item: ItemId, value: Int) {
  @lists[list].own_values[item] = value
}

fn Model.move(edit self, list: ListId, item: ItemId, to: Int) {
  edit full = @lists[list]
  full.items.retain(other => other != item)
  full.items.insert(to, item)
  full.attach(item)
}

fn Model.revert(edit self, override: Override) {
  Override { list, item, kind } = override
  edit full = @lists[list]
  match kind {
    :addition | :orphan => full.drop(item)
    :removal => full.removed.swap_remove(item)
    :replacement => _ = full.own_values.swap_remove(item)
    :move => {
      full.items.retain(other => other != item)
      full.attached.swap_remove(item)
    }
  }
}

// Returns the parent's override that a promotion has to be refused for.
fn Model.in_the_way_of(self, promoted: Override) -> Override? {
  parent = try @lists[promoted.list].parent
  replacement = Override { list: parent, item: promoted.item, kind: :replacement }
  orphan = Override { ..replacement, kind: :orphan }
  blockers: List<Override> = match promoted.kind {
    :removal => [replacement, orphan]
    :replacement => [orphan]
    :addition | :orphan | :move => []
  }

  blockers.first_where(own => @overrides(parent).has(own))
}

fn Model.promote(edit self, override: Override) {
  Override { list, item, kind } = override
  full = copy @lists[list]
  parent = full.parent else panic("the base has no overrides")
  match kind {
    :addition | :orphan => @insert(parent, full.place_in_parent(item), item, full.own_values[item])
    :removal => @remove(parent, item)
    :replacement => @replace(parent, item, full.own_values[item])
    :move => @move(parent, item, full.place_in_parent(item))
  }

  @rebuild_all()
  match kind {
    :addition | :orphan | :replacement => _ = @lists[list].own_values.swap_remove(item)
    :removal => @lists[list].removed.swap_remove(item)
    :move => @lists[list].attach(item)
  }
}

// All the removals are promoted first, and then the overrides that are left.
fn Model.adopt(edit self, list: ListId) {
  for removal in @overrides_in_order(list).filter(override => override.kind == :removal) {
    @promote(removal)
    @rebuild_all()
  }

  for override in @overrides_in_order(list) {
    @promote(override)
    @rebuild_all()
  }
}

fn Model.rebuild_all(edit self) {
  for list in @lists.keys() {
    parent = @lists[list].parent
    from_parent: List<ItemId> = if parent is some(id) { @lists[id].items } else { [] }
    still_removed = @lists[list].removed.filter(item => @exists_in_or_above(parent, item))
    @lists[list].removed = still_removed
    @lists[list].rebuild(from_parent)
  }
}

fn Model.exists_in_or_above(self, list: ListId?, item: ItemId) -> Bool {
  full = @lists[list else return false]
  full.items.has(item) or @exists_in_or_above(full.parent, item)
}

fn Model.value(self, list: ListId, item: ItemId) -> Int {
  full = @lists[list]
  full.own_values.get(item) else @value(full.parent else panic("the base has every value"), item)
}

fn Model.origin(self, list: ListId, item: ItemId) -> Origin {
  full = @lists[list]
  if not full.seen.has(item) {
    return Origin { added_in: list, is_orphan: full.orphans.has(item) }
  }

  var origin = @origin(full.parent else panic("the base has seen nothing"), item)
  if full.own_values.has(item) { origin.replaced_in = list }
  if full.attached.has(item) { origin.moved_in = list }
  origin
}

fn Model.overrides(self, list: ListId) -> Set<Override> {
  full = @lists[list]
  var found = Set<Override>()
  if full.parent is none { return found }
  for item in full.removed { found.add(Override { list, item, kind: :removal }) }
  for item in full.items {
    if full.seen.has(item) {
      if full.own_values.has(item) { found.add(Override { list, item, kind: :replacement }) }
      if full.attached.has(item) { found.add(Override { list, item, kind: :move }) }
    } else {
      kind: Kind = if full.orphans.has(item) { :orphan } else { :addition }
      found.add(Override { list, item, kind })
    }
  }

  found
}

// The oldest item's come first, and an item's move comes after its replacement.
fn Model.overrides_in_order(self, list: ListId) -> List<Override> {
  @overrides(list).keys().sorted_by(override => (override.item.number(), override.kind == :move))
}

fn FullList.rebuild(edit self, from_parent: [ItemId]) {
  for item in copy @seen {
    if from_parent.has(item) { continue }
    if @own_values.has(item) {
      @orphans.add(item)
      @attached.add(item)
    } else {
      @drop(item)
    }
  }

  // Each attached item joins the group of the nearest earlier survivor, or of the front.
  var groups = Map<ItemId?, List<ItemId>>(), anchor: ItemId? = none
  for item in @items {
    if @attached.has(item) { groups.get_or_insert(anchor, []).push(item) } else { anchor = item }
  }

  @items = groups.get_or_insert(none, [])
  for item in from_parent {
    if @removed.has(item) or @attached.has(item) { continue }
    @items.push(item)
    @items.extend(groups.get_or_insert(item, []))
  }

  came_back = from_parent.filter(item => not @seen.has(item) and @attached.has(item))
  @seen = from_parent
  for item in came_back {
    @orphans.swap_remove(item)
    @attach(item)
  }
}

// An item only counts as attached if the list's order would otherwise disagree with the parent's.
fn FullList.attach(edit self, item: ItemId) {
  @attached.swap_remove(item)
  unattached = @items.filter(other => not @attached.has(other))
  if unattached != @seen.filter(other => unattached.has(other)) { @attached.add(item) }
}

fn FullList.drop(edit self, item: ItemId) {
  @items.retain(other => other != item)
  @attached.swap_remove(item)
  @orphans.swap_remove(item)
  _ = @own_values.swap_remove(item)
}

// Just after the item's anchor, among the parent's other items.
fn FullList.place_in_parent(self, item: ItemId) -> Int {
  earlier = @items[..@items.find(item) else panic("the list has the item")]
  anchor = earlier.last_where(other => not @attached.has(other)) else return 0
  1 + (@seen.filter(other => other != item).find(anchor) else panic("the parent has the anchor"))
}
