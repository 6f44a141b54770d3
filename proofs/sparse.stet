// Lemmas about sparse lists.

part of sparse

// Each blank cell has more blanks before it than any earlier one does.
pub proof fn blanks_rise(cells: Sparse, low: Int, high: Int) {
  about cells.blanks(low), cells.blanks(high)

  claim if low < high {
    cells.blanks(low) + Int(cells.cell(low) is none) <= cells.blanks(high)
  }

  claim if high == low + 1 {
    cells.blanks(low) + Int(cells.cell(low) is none) == cells.blanks(high)
  }
}

pub proof fn blanks_at_ends(cells: Sparse, at: Int) {
  about cells.blanks(at)

  claim if at <= 0 or cells.marks.is_empty() { cells.blanks(at) == at }
  claim if at >= cells.size { cells.blanks(at) == at - cells.marks.size }
}

pub proof fn marks_are_inside(cells: Sparse, at: Int) {
  about cells.cell(at)

  claim if cells.cell(at) is not none { 0 <= at < cells.size and not cells.marks.is_empty() }
}

pub proof fn blank_exists(cells: Sparse, count: Int, end: Int) {
  decreases end

  claim if 0 <= count < cells.blanks(end) {
    any at in 0..end { cells.cell(at) is none and cells.blanks(at) == count }
  }

  if end > 0 { blank_exists(cells, count, end - 1) }
}

pub proof fn has_first_mark(cells: Sparse) {
  claim if cells.marks.first() is some(mark) { cells.has(mark.item) }

  if cells.marks.first() is some(mark) { prove cells.cell(mark.at) == mark.item }
}

pub proof fn marks_are_cells(cells: Sparse) {
  claim every mark in cells.marks { cells.cell(mark.at) == mark.item }
}

proof fn rank_is(marks: [Mark], at: Int, index: Int) {
  require is_in_order(marks), 0 <= index <= marks.size
  require index == 0 or marks[index - 1].at < at
  require index == marks.size or marks[index].at >= at

  claim rank(marks, at) == index
}

spec fn is_shifted(before: Mark, after: Mark, distance: Int) -> Bool {
  after.at == before.at + distance and after.item == before.item
}

// What `Sparse.swap` does to each mark.
spec fn is_swap(before: [Mark], after: [Mark], start: Int, middle: Int, end: Int) -> Bool {
  first = rank(before, start)
  second = rank(before, middle)
  last = rank(before, end)
  start <= middle <= end
    and first <= second <= last
    and is_in_order(before)
    and after.size == before.size
    and (every i in 0..first { after[i] == before[i] })
    and (every i in first..first + last - second {
      is_shifted(before[i + second - first], after[i], start - middle)
    })
    and (every i in first + last - second..last {
      is_shifted(before[i + second - last], after[i], end - middle)
    })
    and (every i in last..after.size { after[i] == before[i] })
}

// What a swap does to the cell at one position, and to the number of marks before it.
spec fn is_swapped_at(
  before: [Mark],
  after: [Mark],
  at: Int,
  start: Int,
  middle: Int,
  end: Int,
) -> Bool {
  was_at = before_swap(at, start, middle, end)
  cell_of(after, at) == cell_of(before, was_at)
    and rank(after, at) == swapped_rank(before, at, start, middle, end)
}

spec fn swapped_rank(before: [Mark], at: Int, start: Int, middle: Int, end: Int) -> Int {
  rank(before, before_swap(at, start, middle, end))
    + if not start <= at < end {
      0
    } else if at < start + end - middle {
      rank(before, start) - rank(before, middle)
    } else {
      rank(before, end) - rank(before, middle)
    }
}

proof fn swap_keeps_order(before: [Mark], after: [Mark], start: Int, middle: Int, end: Int) {
  require is_swap(before, after, start, middle, end)

  claim is_in_order(after)

  prove every i in 1..after.size { after[i - 1].at < after[i].at }
}

proof fn swap_moves_cell(
  before: [Mark],
  after: [Mark],
  at: Int,
  start: Int,
  middle: Int,
  end: Int,
) {
  require is_swap(before, after, start, middle, end), is_in_order(after)

  claim is_swapped_at(before, after, at, start, middle, end)

  rank_is(after, at, swapped_rank(before, at, start, middle, end))
}
