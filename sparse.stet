// A list of cells that are mostly blank. Only the marked cells take memory.

part proofs/sparse

import ./item_id { ItemId }

pub data Mark { at: Int, item: ItemId }

pub type Sparse { pub readonly size: Int, pub readonly marks: List<Mark> }
  claim @marks.size <= @size and is_in_order(@marks)
  claim every i, mark in @marks { i <= mark.at <= @size - @marks.size + i }

internal fn Sparse.blank(size: Int) -> Sparse {
  require size >= 0

  claim result.size == size and result.marks.is_empty()

  Sparse { size, marks: [] }
}

// Returns none unless the marks are in order, each on a different one of the cells.
internal fn Sparse.of(size: Int, take marks: List<Mark>) -> Sparse? {
  require size >= 0

  claim if result is some(cells) { cells.size == size and cells.marks == marks }
  claim every cells: Sparse {
    if cells.size == size and cells.marks == marks { result is not none }
  }

  for i, mark in marks {
    invariant every j in 0..i { j <= marks[j].at < size }

    if not 0 <= mark.at < size or (i > 0 and mark.at <= marks[i - 1].at) { return none }
  }

  Sparse { size, marks }
}

// Returns the item that a cell is marked with, or none if it's blank.
internal fn Sparse.get(self, at: Int) -> ItemId? {
  claim result == @cell(at)

  mark = try @marks.get(@marks_before(at))
  if mark.at == at { mark.item } else { none }
}

// Returns the position of a cell that's marked with the item.
internal fn Sparse.find(self, item: ItemId) -> Int? {
  claim if result is some(at) { 0 <= at < @size and @cell(at) == item }
  claim if result is none {
    every at: Int { @cell(at) != item }
  }

  @marks.first_where(mark => mark.item == item)?.at
}

// Returns the items that cells are marked with.
internal fn Sparse.items(self) -> List<ItemId> {
  claim every item: ItemId { result.has(item) == @has(item) }

  prove every mark in @marks { @cell(mark.at) == mark.item }
  @marks.map(mark => mark.item)
}

internal fn Sparse.blanks_before(self, at: Int) -> Int {
  claim result == @blanks(at)

  at - @marks_before(at)
}

// Returns the position of the blank cell that has `count` others before it. If that's all of them,
// it returns the size.
internal fn Sparse.after_blanks(self, count: Int) -> Int {
  proved require 0 <= count <= @blanks(@size)

  claim @blanks(result) == count and @cell(result) is none and 0 <= result <= @size

  var low = 0, high = @marks.size
  while low < high {
    // The marks below `low` come before the answer, and those from `high` on come after it.
    invariant low == 0 or @marks[low - 1].at - (low - 1) <= count
    invariant high == @marks.size or @marks[high].at - high > count

    middle = (low + high) / 2
    if @marks[middle].at - middle <= count { low = middle + 1 } else { high = middle }
  }

  count + low
}

internal fn Sparse.insert(edit self, at: Int, cell: ItemId?) {
  require 0 <= at <= @size

  claim @size == old @size + 1 and @cell(at) == cell
  claim every i: Int {
    if i < at { @cell(i) == (old self).cell(i) }
  }

  claim every i: Int {
    if i > at { @cell(i) == (old self).cell(i - 1) }
  }

  claim every i: Int {
    @blanks(i)
      == if i <= at { (old self).blanks(i) } else { (old self).blanks(i - 1) + Int(cell is none) }
  }

  index = @marks_before(at)
  shift(edit @marks[index..], 1)
  if cell is some(item) { @marks.insert(index, Mark { at, item }) }
  @size = one_more(@size)
}

internal fn Sparse.set(edit self, at: Int, cell: ItemId?) {
  require 0 <= at < @size

  claim @size == old @size
  claim every i: Int {
    @cell(i) == if i == at { cell } else { (old self).cell(i) }
  }

  claim every i: Int {
    @blanks(i)
      == (old self).blanks(i)
        + if i <= at { 0 } else { Int(cell is none) - Int((old self).cell(at) is none) }
  }

  index = @marks_before(at)
  if @get(at) is not none { _ = @marks.remove(index) }
  if cell is some(item) { @marks.insert(index, Mark { at, item }) }
}

internal fn Sparse.remove(edit self, at: Int) {
  require 0 <= at < @size

  claim @size == old @size - 1
  claim every i: Int {
    @cell(i) == (old self).cell(if i < at { i } else { i + 1 })
  }

  claim every i: Int {
    @blanks(i)
      == if i < at {
        (old self).blanks(i)
      } else {
        (old self).blanks(i + 1) - Int((old self).cell(at) is none)
      }
  }

  @set(at, none)
  index = @marks_before(at)
  shift(edit @marks[index..], -1)
  @size -= 1
}

// Swaps the cells in start..middle with those in middle..end.
internal fn Sparse.swap(edit self, start: Int, middle: Int, end: Int) {
  require 0 <= start <= middle <= end <= @size

  claim @size == old @size
  claim every i: Int {
    @cell(i) == (old self).cell(before_swap(i, start, middle, end))
  }

  claim every i: Int {
    @blanks(i) == blanks_after_swap(old self, i, start, middle, end)
  }

  first = @marks_before(start)
  second = @marks_before(middle)
  last = @marks_before(end)
  shift(edit @marks[first..second], end - middle)
  shift(edit @marks[second..last], start - middle)
  @marks[first..last].rotate_left(second - first)
  proof swap_keeps_order(old @marks, @marks, start, middle, end)
  prove every at: Int { is_swapped_at(old @marks, @marks, at, start, middle, end) } by {
    swap_moves_cell(old @marks, @marks, at, start, middle, end)
  }
}

// This has a function of its own so that claims can allow just this overflow.
internal fn one_more(count: Int) -> Int { count + 1 }

fn Sparse.marks_before(self, at: Int) -> Int {
  claim result == rank(@marks, at)

  @marks.partition_point(mark => mark.at < at)
}

fn shift(edit marks: [Mark], distance: Int) {
  proved require every mark in marks { 0 <= mark.at + distance <= Int.max_value() }

  claim every i, mark in old marks {
    marks[i].at == mark.at + distance and marks[i].item == mark.item
  }

  for edit mark in marks { mark.at += distance }
}

// The claims above are written in terms of these definitions, which are never compiled.

// What a cell holds.
pub spec fn Sparse.cell(self, at: Int) -> ItemId? {
  opaque

  cell_of(@marks, at)
}

pub spec fn Sparse.has(self, item: ItemId) -> Bool {
  any at in 0..@size { @cell(at) == item }
}

// How many blank cells come before a position.
pub spec fn Sparse.blanks(self, at: Int) -> Int {
  opaque

  at - rank(@marks, at)
}

// Where the cell that a swap leaves at a position was before it.
pub spec fn before_swap(at: Int, start: Int, middle: Int, end: Int) -> Int {
  if not start <= at < end {
    at
  } else if at < start + end - middle {
    at + middle - start
  } else {
    at + middle - end
  }
}

// What `blanks` gives for a position once a swap is done.
pub spec fn blanks_after_swap(cells: Sparse, at: Int, start: Int, middle: Int, end: Int) -> Int {
  if not start <= at < end {
    cells.blanks(at)
  } else if at < start + end - middle {
    cells.blanks(at + middle - start) - cells.blanks(middle) + cells.blanks(start)
  } else {
    cells.blanks(at + middle - end) + cells.blanks(end) - cells.blanks(middle)
  }
}

// The marks are sorted, and no cell has two.
spec fn is_in_order(marks: [Mark]) -> Bool {
  every j in 0..marks.size {
    every i in 0..j { marks[i].at - i <= marks[j].at - j }
  }
}

// How many marks come before a position.
spec fn rank(marks: [Mark], at: Int) -> Int {
  claim 0 <= result <= marks.size
  claim result == 0 or marks[result - 1].at < at
  claim every i in result..marks.size { marks[i].at >= at }

  last = marks.last() else return 0
  if last.at < at { marks.size } else { rank(marks[..marks.size - 1], at) }
}

spec fn cell_of(marks: [Mark], at: Int) -> ItemId? {
  index = rank(marks, at)
  if index < marks.size and marks[index].at == at { marks[index].item } else { none }
}
