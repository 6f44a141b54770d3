// A list of cells that are mostly blank. Only the marked cells take memory.

import ./item_id { ItemId }

pub data Mark { at: Int, item: ItemId }

// The marks are sorted by position.
pub type Sparse { pub readonly size: Int, pub readonly marks: List<Mark> }

pub fn Sparse.blank(size: Int) -> Sparse {
  require size >= 0

  Sparse { size, marks: [] }
}

// Returns the item that a cell is marked with, or none if it's blank.
pub fn Sparse.get(self, at: Int) -> ItemId? {
  mark = try @marks.get(@marks_before(at))
  if mark.at == at { mark.item } else { none }
}

// Returns the position of a cell that's marked with the item.
pub fn Sparse.find(self, item: ItemId) -> Int? { @marks.first_where(mark => mark.item == item)?.at }

pub fn Sparse.blanks_before(self, at: Int) -> Int { at - @marks_before(at) }

// Returns the position of the blank cell that has `count` others before it. If that's all of them,
// it returns the size.
pub fn Sparse.after_blanks(self, count: Int) -> Int {
  var low = 0, high = @marks.size
  while low < high {
    middle = (low + high) / 2
    if @marks[middle].at - middle <= count { low = middle + 1 } else { high = middle }
  }

  count + low
}

pub fn Sparse.insert(edit self, at: Int, cell: ItemId?) {
  require 0 <= at <= @size

  index = @marks_before(at)
  shift(edit @marks[index..], 1)
  if cell is some(item) { @marks.insert(index, Mark { at, item }) }
  @size += 1
}

pub fn Sparse.set(edit self, at: Int, cell: ItemId?) {
  require 0 <= at < @size

  index = @marks_before(at)
  if @get(at) is not none { _ = @marks.remove(index) }
  if cell is some(item) { @marks.insert(index, Mark { at, item }) }
}

pub fn Sparse.remove(edit self, at: Int) {
  require 0 <= at < @size

  @set(at, none)
  index = @marks_before(at)
  shift(edit @marks[index..], -1)
  @size -= 1
}

// Swaps the cells in start..middle with those in middle..end.
pub fn Sparse.swap(edit self, start: Int, middle: Int, end: Int) {
  require 0 <= start <= middle <= end <= @size

  first = @marks_before(start)
  second = @marks_before(middle)
  last = @marks_before(end)
  shift(edit @marks[first..second], end - middle)
  shift(edit @marks[second..last], start - middle)
  @marks[first..last].rotate_left(second - first)
}

fn Sparse.marks_before(self, at: Int) -> Int { @marks.partition_point(mark => mark.at < at) }

fn shift(edit marks: [Mark], distance: Int) {
  for edit mark in marks { mark.at += distance }
}
