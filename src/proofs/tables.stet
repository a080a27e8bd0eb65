part of tables

// What an accumulated table gains over a box, beyond what its two edges account for.
spec fn gain_in(rows: [List<Int>], left: Int, bottom: Int, right: Int, top: Int) -> Int {
  number_at(rows, right, top)
    - number_at(rows, left, top)
    - number_at(rows, right, bottom)
    + number_at(rows, left, bottom)
}

// The number that was here before the table was accumulated.
spec fn gain_at(rows: [List<Int>], column: Int, row: Int) -> Int {
  gain_in(rows, column - 1, row - 1, column, row)
}

// The same, for the table of totals that these additions should give.
spec fn gain_of(added: [Addition], column: Int, row: Int) -> Int {
  total_of(added, column, row)
    - total_of(added, column - 1, row)
    - total_of(added, column, row - 1)
    + total_of(added, column - 1, row - 1)
}

spec fn is_accumulated_until(
  rows: [List<Int>],
  start: [List<Int>],
  width: Int,
  column: Int,
  row: Int,
) -> Bool {
  is_table(rows, width, start.size) and every r in 0..start.size {
    every c in 0..width {
      number_at(start, c, r)
        == if r < row or (r == row and c < column) {
          gain_at(rows, c, r)
        } else {
          number_at(rows, c, r)
        }
    }
  }
}

proof fn equal_gains_give_equal_totals(
  rows: [List<Int>],
  width: Int,
  added: [Addition],
  column: Int,
  row: Int,
) {
  require -1 <= column < width, -1 <= row < rows.size
  require every r in 0..rows.size {
    every c in 0..width { gain_at(rows, c, r) == gain_of(added, c, r) }
  }

  claim number_at(rows, column, row) == total_of(added, column, row)
  decreases column + row + 2

  if column >= 0 and row >= 0 {
    equal_gains_give_equal_totals(rows, width, added, column - 1, row)
    equal_gains_give_equal_totals(rows, width, added, column, row - 1)
    equal_gains_give_equal_totals(rows, width, added, column - 1, row - 1)
  }
}

spec fn is_marked_until(
  rows: [List<Int>],
  totals: [List<Int>],
  side: Int,
  threshold: Int,
  column: Int,
  row: Int,
) -> Bool {
  is_table(rows, side + 1, side + 1) and every r in 0..side {
    every c in 0..side {
      not (r < row or (r == row and c < column))
        or number_at(rows, c + 1, r + 1) == if number_at(totals, c, r) >= threshold { 1 } else { 0 }
    }
  }
}

spec fn has_no_losses(rows: [List<Int>]) -> Bool {
  every row in 1..rows.size {
    every column in 1..rows.size { gain_at(rows, column, row) >= 0 }
  }
}

proof fn box_has_no_loss(rows: [List<Int>], left: Int, bottom: Int, right: Int, top: Int) {
  require has_no_losses(rows), 0 <= left <= right < rows.size, 0 <= bottom <= top < rows.size
  claim gain_in(rows, left, bottom, right, top) >= 0
  decreases right + top

  if left < right and bottom < top {
    box_has_no_loss(rows, left, bottom, right, top - 1)
    box_has_no_loss(rows, left, top - 1, right - 1, top)
  }
}

// The rest of the box is what's below the cell's row, above it, and either side of the cell.
proof fn box_has_its_cell(rows: [List<Int>], cells: Cells, column: Int, row: Int) {
  require has_no_losses(rows), cells.fits(rows.size - 1, rows.size - 1), cells.include(column, row)
  claim gain_in(rows, cells.left, cells.bottom, cells.right, cells.top)
    >= gain_at(rows, column + 1, row + 1)

  box_has_no_loss(rows, cells.left, cells.bottom, cells.right, row)
  box_has_no_loss(rows, cells.left, row + 1, cells.right, cells.top)
  box_has_no_loss(rows, cells.left, row, column, row + 1)
  box_has_no_loss(rows, column + 1, row, cells.right, row + 1)
}
