// Which list of a tree is derived from which.

// Names one list. Use it only with the tree that it came from, or a copy that was made after the
// list was. In any other tree it may name a different list, and otherwise the call panics.
pub type ListId { internal readonly index: Size }

pub ListId is Equal

ListId is Shown {
  fn text(self) -> Text { "list {@index}" }
}

// A tree's lists are numbered from 0, in the order that they were made.
pub fn ListId.number(self) -> Int { @index }

internal fn ListId.at(index: Size) -> ListId { ListId { index } }

type Node { parent: ListId?, children: List<ListId> }

pub type Shape { nodes: List<Node> }
  // The base comes first, and every other list comes after its parent.
  claim @nodes.size > 0
  claim every index, node in @nodes {
    if node.parent is some(parent) { parent.index < index } else { index == 0 }
  }
  // A list's children are just those that have it as their parent, oldest first.
  claim every index, node in @nodes {
    every child in node.children {
      child.index < @nodes.size and @nodes[child.index].parent == ListId { index }
    }
  }
  claim every index, node in @nodes {
    if node.parent is some(parent) { @nodes[parent.index].children.has(ListId { index }) }
  }
  claim every node in @nodes { is_oldest_first(node.children) }

pub fn Shape.new() -> Shape {
  claim result.size() == 1

  Shape { nodes: [Node { parent: none, children: [] }] }
}

// Returns the number of lists.
pub fn Shape.size(self) -> Size { @nodes.size }

pub fn Shape.add(edit self, parent: ListId) -> ListId {
  claim result.index == (old self).size() and @size() == result.index + 1
  claim @parent_of(result) == parent
  claim every list: ListId {
    list == result or @parent_of(list) == (old self).parent_of(list)
  }

  list = ListId { index: @nodes.size }
  at = @index_of(parent)
  @nodes[at].children.push(list)
  @nodes.push(Node { parent, children: [] })
  list
}

pub fn Shape.parent(self, list: ListId) -> ListId? {
  claim @has(list) and result == @parent_of(list)

  @nodes[@index_of(list)].parent
}

pub fn Shape.children(self, list: ListId) -> [ListId] {
  claim @has(list) and is_oldest_first(result)
  claim every child: ListId { result.has(child) == (@parent_of(child) == list) }

  @nodes[@index_of(list)].children
}

pub fn Shape.index_of(self, list: ListId) -> Size {
  if list.index < @nodes.size { list.index } else { panic("this ListId is from another tree") }
}

// Claims are written in terms of these definitions, which are never compiled.

pub spec fn Shape.has(self, list: ListId) -> Bool { list.index < @nodes.size }

pub spec fn Shape.parent_of(self, list: ListId) -> ListId? {
  opaque

  claim if result is some(parent) {
    parent.index < list.index and @has(list)
  } else {
    list.index == 0 or not @has(list)
  }

  if @has(list) { @nodes[list.index].parent } else { none }
}

// Whether a list is derived from `top`, directly or through others.
pub spec fn Shape.is_below(self, list: ListId, top: ListId) -> Bool {
  decreases list.index

  claim if result { top.index < list.index }

  parent = @parent_of(list) else return false
  parent == top or @is_below(parent, top)
}

pub spec fn is_oldest_first(lists: [ListId]) -> Bool {
  every j in 0..lists.size {
    every i in 0..j { lists[i].index < lists[j].index }
  }
}
