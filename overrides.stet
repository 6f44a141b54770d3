// Listing a list's overrides, reverting them, and keeping its orphans.

part of inherit

// Returns a list's differences from its parent, those of the oldest item first. The base has none.
pub fn Tree.overrides(self, list: ListId) -> List<Override> {
  claim every override: Override {
    result.has(override) == (override.list == list and @holds(override))
  }

  claim result.all_distinct(override => override)
  claim every j in 0..result.size {
    every i in 0..j { result[i].item <= result[j].item }
  }

  // A list without overrides always equals its parent.
  claim if result.is_empty() and @shape.parent_of(list) is some(parent) {
    @items(list) == @items(parent)
      and every item: ItemId { identical(@value(list, item), @value(parent, item)) }
  }

  if @parent(list) is none { return [] }
  layer = @layer(list)
  var found = layer.changes.map((item, change) => Override { list, item, kind: kind_of(change) })
  found.append(layer.moved_items().map(item => Override { list, item, kind: :move }))
  found.sort_by(override => override.item)
  proof if found.is_empty() { no_overrides_equals_parent(self, list) }
  found
}

// Returns every orphan in the tree, those of the oldest list first.
pub fn Tree.orphans(self) -> List<Override> {
  claim every override: Override {
    result.has(override) == (override.kind == :orphan and @holds(override))
  }

  var found = List<Override>()
  for index in 0..@layers.size {
    invariant every override: Override {
      found.has(override)
        == (override.list.index < index and override.kind == :orphan and @holds(override))
    }

    found.append(@overrides(ListId.at(index)).filter(override => override.kind == :orphan))
  }

  found
}

// Says whether an override exists now. One that was looked up before an edit may not.
pub fn Tree.has_override(self, override: Override) -> Bool {
  claim @has_list(override.list) and result == @holds(override)

  Override { list, item, kind } = override
  if @parent(list) is none { return false }
  if kind == :move { @layer(list).has_moved(item) } else { @change_kind(list, item) == kind }
}

// Drops an override, so that the list follows its parent in that respect. An addition or an orphan
// leaves the list, and the orphans that this makes below it are returned.
pub fn Tree.revert(edit self, override: Override) -> List<Override> fails Refusal {
  claim fails == not (old self).holds(override)
  claim if succeeds {
    @has_dropped(old self, override)
      and same_but((old self).items(override.list), @items(override.list), override.item)
      and @is_edit_of(old self, override.list, override.item, touched_by(override))
      and reports(old @layers, @layers, result)
  }

  claim @keeps_to_its_kind(old self, override.kind)

  if not @has_override(override) { fail :no_such_override }
  Override { list, item, kind } = override
  match kind {
    :addition | :orphan => {
      proof inherited_items(@layer(list).order, item)
      at = @layer(list).position_of_placed(item)
      proof others_keep_their_order(@items(list), :removed(at, item))
      return @take_out(list, at, item, :revert)
    }
    :removal => if @layers[list.index].revert_removal(item) is some(insertion) {
      proof others_keep_their_order((old self).items(list), insertion)
      pass_down(@shape, edit @layers, list, insertion)
      proof no_removal_goes_stale(@shape, old @layers, @layers)
    } else {
      proof no_removal_goes_stale(@shape, old @layers, @layers)
      proof nothing_to_pass_down(old self, self, list, item)
    }
    :replacement => {
      @layers[list.index].revert_replacement(item)
      proof no_removal_goes_stale(@shape, old @layers, @layers)
      proof nothing_to_pass_down(old self, self, list, item)
    }
    :move => {
      swap = @layers[list.index].revert_move(item)
      pass_down(@shape, edit @layers, list, swap)
      proof no_removal_goes_stale(@shape, old @layers, @layers)
      proof same_values(@shape, old @layers, @layers, item)
    }
  }

  proof values_stay(@shape, old @layers, @layers, list, item)
  []
}

// Accepts an orphan as an addition of its list, so that it's no longer reported. It's then no
// longer in the way of a child's promotion or adoption, which can discard its value with no report.
pub fn Tree.keep(edit self, orphan: Override) fails Refusal {
  claim fails == not ((old self).holds(orphan) and orphan.kind == :orphan)
  claim if succeeds {
    @holds(Override { ..orphan, kind: :addition })
      and @is_edit_of(old self, orphan.list, orphan.item, orphan.item)
      and reports(old @layers, @layers, [])
  }

  claim @keeps_all_values(old self)
    and every list: ListId { @items(list) == (old self).items(list) }

  if not @has_override(orphan) { fail :no_such_override }
  if orphan.kind != :orphan { fail :not_an_orphan }
  @layers[orphan.list.index].keep(orphan.item)
  proof no_removal_goes_stale(@shape, old @layers, @layers)
  proof nothing_to_pass_down(old self, self, orphan.list, orphan.item)
  proof same_values(@shape, old @layers, @layers, orphan.item)
}

// Returns the kind of a list's override of an item, apart from a move.
fn Tree.change_kind(self, list: ListId, item: ItemId) -> Kind? {
  kind_of(try @layer(list).changes.get(item))
}

fn kind_of<T: Owned>(change: Change<T>) -> Kind {
  match change {
    :added(_) => :addition
    :removed => :removal
    :replaced(_) => :replacement
    :orphaned(_) => :orphan
  }
}

// Claims are written in terms of these definitions, which are never compiled.

// Whether an override exists. The base has none.
internal spec fn Tree.holds(self, override: Override) -> Bool {
  Override { list, item, kind } = override
  if @shape.parent_of(list) is none { return false }
  layer = @layers[list.index]
  match kind {
    :addition => layer.is_added(item)
    :removal => layer.has_removed(item)
    :replacement => layer.changes.get(item) is some(:replaced(_))
    :move => layer.moves(item)
    :orphan => layer.is_orphan(item)
  }
}

// Whether a list has lost an override, and has all of its others and no more.
spec fn Tree.has_dropped(self, before: Tree<T>, dropped: Override) -> Bool {
  every override: Override {
    if override.list == dropped.list {
      @holds(override) == (before.holds(override) and override != dropped)
    }
  }
}

// Whether reverting or promoting an override has left alone what that kind isn't about, in every
// list. An item can have both a replacement and a move, and neither may disturb the other.
spec fn Tree.keeps_to_its_kind(self, before: Tree<T>, kind: Kind) -> Bool {
  match kind {
    :replacement => every list: ListId { @items(list) == before.items(list) }
    :move => @keeps_all_values(before)
    :addition | :removal | :orphan => true
  }
}

spec fn touched_by(override: Override) -> ItemId? {
  if override.kind == :move { none } else { override.item }
}
