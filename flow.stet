// How an edit of one list flows down to the lists below it. A tree's claims don't hold while that's
// under way, so these functions take its parts.

part of inherit

// Has every list below this one follow an edit of it, and returns the orphans that this makes. Only
// a removal makes any. It keeps its own stack, so that a tree can be of any depth.
fn pass_down<T: Owned>(
  shape: Shape,
  edit layers: [Layer<T>],
  top: ListId,
  first_edit: Edit,
) -> ignorable List<Override> {
  proved require layers.size == shape.size() and shape.has(top)
  proved require children_await(shape, layers, top, first_edit, items_of(layers, top))
  proved require every list: ListId {
    not shape.has(list) or shape.parent_of(list) == top or fits(shape, layers, list)
  }

  claim is_in_step(shape, layers) and reports(old layers, layers, result)
  claim first_edit is :removed(_, _) or result.is_empty()
  claim every list: ListId {
    if shape.has(list) {
      has_flowed(shape, old layers, layers, top, subject(first_edit), list)
    }
  }

  claim every list: ListId {
    goes_one_way(items_of(old layers, list), items_of(layers, list), first_edit is :removed(_, _))
  }

  claim every list: ListId {
    if shape.parent_of(list) == top {
      layers[list.index].has_followed((old layers)[list.index], first_edit)
    }
  }

  var pending: List<(ListId, Edit)> = [(top, first_edit)], orphans = List<Override>()

  // The lists whose children have followed them.
  spec var done = SpecSet<ListId>()
  while pending.pop() is some((parent, parent_edit)) {
    decreases lists_left(done, shape.size())

    invariant layers.size == shape.size() and reports(old layers, layers, orphans)
    invariant first_edit is :removed(_, _) or orphans.is_empty()
    invariant has_each_list_once(pending)
    invariant every entry in pending {
      shape.has(entry.0)
        and not done.has(entry.0)
        and is_reached(shape, done, top, entry.0)
        and is_like(entry.1, first_edit)
        and (entry.0 != top or entry.1 == first_edit)
        and children_await(shape, old layers, entry.0, entry.1, items_of(layers, entry.0))
    }

    invariant every list: ListId {
      if done.has(list) { is_reached(shape, done, top, list) }
    }

    invariant every list: ListId {
      if shape.has(list) {
        if shape.parent_of(list) is some(above) and done.has(above) {
          fits(shape, layers, list)
            and layers[list.index].keeps_own_work((old layers)[list.index], subject(first_edit))
            and layers[list.index].has_same_removals((old layers)[list.index])
            and (above != top
              or layers[list.index].has_followed((old layers)[list.index], first_edit))
        } else {
          identical(layers[list.index], (old layers)[list.index])
        }
      }
    }

    invariant every list: ListId {
      goes_one_way(items_of(old layers, list), items_of(layers, list), first_edit is :removed(_, _))
    }

    invariant every list: ListId {
      if shape.has(list) and not done.has(list) and not is_pending(pending, list) {
        list != top and items_of(layers, list) == items_of(old layers, list)
      }
    }

    pass_to_children(shape, edit layers, parent, parent_edit, edit pending, edit orphans)
    proof one_less_left(done, parent, shape.size())
    spec done = done.with_key(parent)
  }

  orphans.sort_by(orphan => orphan.list.index)
  orphans
}

// Has a list's children follow an edit of it. Each that changes is added to `pending`, with the
// edit that it made.
fn pass_to_children<T: Owned>(
  shape: Shape,
  edit layers: [Layer<T>],
  parent: ListId,
  parent_edit: Edit,
  edit pending: List<(ListId, Edit)>,
  edit orphans: List<Override>,
) {
  proved require layers.size == shape.size()
  proved require every list: ListId {
    if shape.parent_of(list) == parent { layers[list.index].can_follow(parent_edit) }
  }

  claim every list: ListId {
    if shape.has(list) {
      if shape.parent_of(list) == parent {
        layers[list.index].has_followed((old layers)[list.index], parent_edit)
      } else {
        identical(layers[list.index], (old layers)[list.index])
      }
    }
  }

  claim parent_edit is :removed(_, _) or orphans == old orphans
  claim queues_changes(shape, old layers, layers, parent, parent_edit, old pending, pending)
  claim every orphan: Override {
    orphans.has(orphan) == ((old orphans).has(orphan) or is_new_orphan(old layers, layers, orphan))
  }

  children = shape.children(parent)
  for at, child in children {
    invariant every list: ListId {
      if shape.has(list) {
        if shape.parent_of(list) == parent
            and (at == children.size or list.index < children[at].index) {
          layers[list.index].has_followed((old layers)[list.index], parent_edit)
        } else {
          identical(layers[list.index], (old layers)[list.index])
        }
      }
    }

    // The children that have been queued so far are older than this one, so none is queued twice.
    invariant queues_changes(shape, old layers, layers, parent, parent_edit, old pending, pending)
    invariant every i in old pending.size..pending.size {
      at == children.size or pending[i].0.index < children[at].index
    }

    match layers[child.index].follow(parent_edit) {
      :unchanged => {}
      :edited(child_edit) => pending.push((child, child_edit))
      :orphaned(item) => orphans.push(Override { list: child, item, kind: :orphan })
    }
  }
}

// Once an item is gone from a list and all of its ancestors, the lists below have no more need to
// remember that they removed it.
fn forget_removals<T: Owned>(shape: Shape, edit layers: [Layer<T>], top: ListId, item: ItemId) {
  proved require is_in_step(shape, layers) and value_in(shape, layers, top, item) is none

  claim is_in_step(shape, layers)
  claim every list: ListId {
    if shape.has(list) { has_tidied(shape, old layers, layers, top, item, list) }
  }

  claim every list: ListId {
    if shape.is_below(list, top) and layers[list.index].has_removed(item) {
      is_above(shape, old layers, list, item)
    }
  }

  var pending = copy shape.children(top)

  // No list is visited twice, which is why the loop ends.
  spec var done = SpecSet<ListId>().with_key(top)
  while pending.pop() is some(next) {
    decreases lists_left(done, shape.size())

    invariant every j in 0..pending.size {
      every i in 0..j { pending[i] != pending[j] }
    }

    invariant every list in pending {
      shape.has(list) and not done.has(list) and is_reached(shape, done, top, list)
    }

    invariant every list: ListId {
      if done.has(list) { is_reached(shape, done, top, list) }
    }

    invariant is_in_step(shape, layers)
    invariant every list: ListId {
      if shape.has(list) { has_tidied(shape, old layers, layers, top, item, list) }
    }

    invariant every list in pending {
      shape.is_below(list, top) and not is_above(shape, old layers, list, item)
    }

    invariant done.has(top) and every list: ListId {
      if done.has(list) and shape.has(list) and (old layers)[list.index].value(item) is none {
        has_queued_children(shape, done, pending, list)
      }
    }

    invariant every list: ListId {
      if done.has(list) and shape.is_below(list, top) { not layers[list.index].has_removed(item) }
    }

    proof one_less_left(done, next, shape.size())
    spec done = done.with_key(next)

    // An orphan keeps the item alive for the lists below it.
    if layers[next.index].value(item) is not none { continue }
    proof has_a_value(shape, old layers, next, item)
    layers[next.index].forget_removal(item)
    pending.extend(shape.children(next))
  }

  prove every list: ListId {
    if shape.is_below(list, top) { done.has(list) or is_above(shape, old layers, list, item) }
  } by {
    is_visited(shape, old layers, done, top, list, item)
  }
}

// Claims are written in terms of these definitions, which are never compiled.

// Whether each child of a list is ready to follow the edit that gave that list these items.
spec fn children_await<T: Owned>(
  shape: Shape,
  layers: [Layer<T>],
  parent: ListId,
  change: Edit,
  items: [ItemId],
) -> Bool {
  every list: ListId {
    if shape.parent_of(list) == parent and list.index < layers.size {
      layers[list.index].can_follow(change)
        and edited(layers[list.index].order.parent, change) == items
    }
  }
}

// What passing an edit down from `top` does to any list.
spec fn has_flowed<T: Owned>(
  shape: Shape,
  before: [Layer<T>],
  after: [Layer<T>],
  top: ListId,
  touched: ItemId?,
  list: ListId,
) -> Bool {
  list.index < before.size
    and list.index < after.size
    and after[list.index].keeps_own_work(before[list.index], touched)
    and after[list.index].has_same_removals(before[list.index])
    and (shape.is_below(list, top) or identical(after[list.index], before[list.index]))
}

// What forgetting the removals of an item below `top` does to any list.
spec fn has_tidied<T: Owned>(
  shape: Shape,
  before: [Layer<T>],
  after: [Layer<T>],
  top: ListId,
  item: ItemId,
  list: ListId,
) -> Bool {
  list.index < before.size
    and list.index < after.size
    and (identical(after[list.index], before[list.index])
      or (shape.is_below(list, top)
        and before[list.index].has_removed(item)
        and not is_above(shape, before, list, item)
        and not after[list.index].changes.has(item)
        and identical(after[list.index].order, before[list.index].order)
        and same_changes_but(before[list.index].changes, after[list.index].changes, item)))
}

// Whether just those children that have changed were added to the queue, each with its edit.
spec fn queues_changes<T: Owned>(
  shape: Shape,
  before: [Layer<T>],
  after: [Layer<T>],
  parent: ListId,
  parent_edit: Edit,
  was_pending: [(ListId, Edit)],
  pending: [(ListId, Edit)],
) -> Bool {
  was_pending.size <= pending.size
    and (every i in 0..was_pending.size { pending[i] == was_pending[i] })
    and (every i in was_pending.size..pending.size {
      (list, change) = pending[i]
      shape.parent_of(list) == parent
        and is_like(change, parent_edit)
        and can_edit(items_of(before, list), change)
        and items_of(after, list) == edited(items_of(before, list), change)
        and every j in was_pending.size..i { pending[j].0 != list }
    })
    and every list: ListId {
      items_of(after, list) == items_of(before, list) or is_pending(pending, list)
    }
}

spec fn is_reached(shape: Shape, done: SpecSet<ListId>, top: ListId, list: ListId) -> Bool {
  list == top
    or (shape.parent_of(list) is some(parent) and done.has(parent) and shape.is_below(list, top))
}

// Whether each of a list's children is done, or waiting to be.
spec fn has_queued_children(
  shape: Shape,
  done: SpecSet<ListId>,
  pending: [ListId],
  parent: ListId,
) -> Bool {
  every child: ListId {
    if shape.parent_of(child) == parent { done.has(child) or pending.has(child) }
  }
}

spec fn is_pending(pending: [(ListId, Edit)], list: ListId) -> Bool {
  any i in 0..pending.size { pending[i].0 == list }
}

spec fn has_each_list_once(pending: [(ListId, Edit)]) -> Bool {
  every j in 0..pending.size {
    every i in 0..j { pending[i].0 != pending[j].0 }
  }
}

// How many of the first `count` lists aren't done.
spec fn lists_left(done: SpecSet<ListId>, count: Size) -> Int {
  decreases count

  claim result >= 0

  if count == 0 { return 0 }
  lists_left(done, count - 1) + Int(not done.has(ListId.at(count - 1)))
}
