// Looking an item up by its position or its id, and saying where it came from. A list only stores
// its differences, so each of these walks up through its ancestors.

part of inherit

// Returns the id of the item at a position, or none if the list has no such position.
pub fn Tree.item_at(self, list: ListId, at: Int) -> ItemId? {
  claim result == @items(list).get(at)

  if not 0 <= at < @size(list) { return none }
  var current = list, position = at
  loop {
    // This is why the walk never passes the base.
    invariant @has_list(current) and 0 <= position < @items(current).size
    invariant @items(current)[position] == @items(list)[at]

    match @layer(current).order.source(position) {
      :placed(item) => return item
      :inherited(parent_at) => position = parent_at
    }

    current = @parent(current) else panic("the base inherits nothing")
  }
}

// Returns the value that an item has in a list, or would have if it hadn't been removed. Returns
// none if neither the list nor an ancestor has the item.
pub fn Tree.value_of(self, list: ListId, item: ItemId) -> read T? {
  claim @has_list(list) and identical(result, @value(list, item))

  var current = list
  loop {
    invariant identical(@value(current, item), @value(list, item))
    invariant @has_list(current) == @has_list(list)

    if @layer(current).value(item) is some(value) { return value }
    current = try @parent(current)
  }
}

// Returns the position of an item, or none if the list doesn't have it.
pub fn Tree.position_of(self, list: ListId, item: ItemId) -> Int? {
  claim (result is not none) == @items(list).has(item)
  claim if result is some(at) { @items(list).get(at) == item }

  // This goes up to the list that placed the item, and then carries its position back down.
  var current = list, below = List<ListId>()
  loop {
    invariant @is_way_up(list, below, current, item) and @has_list(current) == @has_list(list)

    proof inherited_items(@layer(current).order, item)
    proof passed_over(self, list, below, current, item, below.size)
    if @layer(current).order.placed.find(item) is some(at) {
      var position = at
      for step, next in reverse below {
        invariant @items(if step == below.size { current } else { below[step] }).get(position)
          == item

        proof inherited_items(@layer(next).order, item)
        proof passed_over(self, list, below, current, item, step)
        position = try @layer(next).order.inherited_position(position)
      }

      return position
    }

    below.push(current)
    current = try @parent(current)
  }
}

// Says where the item at a position came from, or returns none if the list has no such position.
pub fn Tree.origin(self, list: ListId, at: Int) -> Origin? {
  claim (result is not none) == (0 <= at < @items(list).size)
  claim if result is some(origin) { @is_origin(list, @items(list)[at], origin) }

  item = try @item_at(list, at)
  var current = list, replaced_in: ListId? = none, moved_in: ListId? = none
  loop {
    invariant @items(current).has(item) and (current == list or @shape.is_below(list, current))
    invariant @is_origin_so_far(list, item, current, replaced_in, moved_in)

    proof steps_up(@shape, list, current)
    kind = @change_kind(current, item)
    if kind is some(:addition | :orphan) {
      return Origin { added_in: current, is_orphan: kind == :orphan, replaced_in, moved_in }
    }

    if replaced_in is none and kind == :replacement { replaced_in = current }
    if moved_in is none and @layer(current).has_moved(item) { moved_in = current }
    current = @parent(current) else panic("every item of the base was added there")
  }
}

// Claims are written in terms of these definitions, which are never compiled.

// Whether an origin names the nearest lists that added, replaced and moved an item.
spec fn Tree.is_origin(self, list: ListId, item: ItemId, origin: Origin) -> Bool {
  top = origin.added_in
  (top == list or @shape.is_below(list, top))
    and @has_list(top)
    and (if origin.is_orphan {
      @layers[top.index].is_orphan(item)
    } else {
      @layers[top.index].is_added(item)
    })
    and @is_origin_so_far(list, item, top, origin.replaced_in, origin.moved_in)
}

spec fn Tree.is_origin_so_far(
  self,
  list: ListId,
  item: ItemId,
  top: ListId,
  replaced_in: ListId?,
  moved_in: ListId?,
) -> Bool {
  @is_nearest(Override { list, item, kind: :addition }, top, none)
    and @is_nearest(Override { list, item, kind: :orphan }, top, none)
    and @is_nearest(Override { list, item, kind: :replacement }, top, replaced_in)
    and @is_nearest(Override { list, item, kind: :move }, top, moved_in)
}

// Whether `found` is the first list to have such an override, going up from the override's own list
// to just below `top`.
spec fn Tree.is_nearest(self, wanted: Override, top: ListId, found: ListId?) -> Bool {
  (if found is some(list) {
    @is_on_the_way(wanted.list, top, list) and @holds(Override { ..wanted, list })
  } else {
    true
  })
    and every list: ListId {
      if @is_on_the_way(wanted.list, found else top, list) {
        not @holds(Override { ..wanted, list })
      }
    }
}

// Whether a list is `bottom`, or one of its ancestors that comes after `top`.
spec fn Tree.is_on_the_way(self, bottom: ListId, top: ListId, list: ListId) -> Bool {
  (list == bottom or @shape.is_below(bottom, list)) and list.index > top.index
}

// Whether `below` has each list from `list` up to just below `top`, and none of them placed the
// item.
spec fn Tree.is_way_up(self, list: ListId, below: [ListId], top: ListId, item: ItemId) -> Bool {
  (below.first() else top) == list and every i in 0..below.size {
    @shape.parent_of(below[i]) == (below.get(i + 1) else top)
      and not @layers[below[i].index].order.places(item)
  }
}
