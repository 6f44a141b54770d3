type Step = insert(u8, u8?) | set(u8, u8?) | remove(u8) | swap(u8, u8, u8)

test "it behaves like a list that stores every cell" (blanks: u8, steps: List<Step>) {
  var cells = List<ItemId?>.filled(blanks % 4, none), sparse = Sparse.blank(blanks % 4)
  for step in steps {
    match step {
      :insert(pick, mark) => {
        at = Int(pick) % (cells.size + 1)
        cell = mark.map(number => ItemId(Int(number)))
        cells.insert(at, cell)
        sparse.insert(at, cell)
      }
      :set(pick, mark) => if not cells.is_empty() {
        at = Int(pick) % cells.size
        cells[at] = mark.map(number => ItemId(Int(number)))
        sparse.set(at, cells[at])
      }
      :swap(a, b, c) => {
        cuts = [a, b, c].map(pick => Int(pick) % (cells.size + 1)).sorted()
        cells[cuts[0]..cuts[2]].rotate_left(cuts[1] - cuts[0])
        sparse.swap(cuts[0], cuts[1], cuts[2])
      }
      :remove(pick) => if not cells.is_empty() {
        at = Int(pick) % cells.size
        _ = cells.remove(at)
        sparse.remove(at)
      }
    }

    expect_same(sparse, cells)
  }
}

fn expect_same(sparse: Sparse, cells: [ItemId?]) {
  expect sparse.size == cells.size
  var blanks = 0
  for at, cell in cells {
    expect sparse.get(at) == cell and sparse.blanks_before(at) == blanks
    if cell is some(item) {
      expect sparse.find(item) == cells.find(cell)
    } else {
      expect sparse.after_blanks(blanks) == at
      blanks += 1
    }
  }

  expect sparse.after_blanks(blanks) == cells.size
  expect sparse.marks.size == cells.size - blanks
}

expect Sparse.blank(3).find(ItemId(0)) is none
