// Tables of numbers, where a whole box of cells is changed or added up in constant time.
part proofs/tables

// The cells in the columns `left..right` and the rows `bottom..top`, so without those two ends.
pub data Cells { left: Size, bottom: Size, right: Size, top: Size }

pub spec fn Cells.fits(self, width: Int, height: Int) -> Bool {
  @left <= @right <= width and @bottom <= @top <= height
}

pub spec fn is_table(rows: [List<Int>], width: Int, height: Int) -> Bool {
  rows.size == height and every line in rows { line.size == width }
}

// A table's number, which is 0 anywhere outside it.
pub spec fn number_at(rows: [List<Int>], column: Int, row: Int) -> Int {
  if 0 <= row < rows.size and 0 <= column < rows[row].size { rows[row][column] } else { 0 }
}

pub spec fn Cells.include(self, column: Int, row: Int) -> Bool {
  @left <= column < @right and @bottom <= row < @top
}

pub fn Cells.has(self, column: Int, row: Int) -> Bool {
  @left <= column < @right and @bottom <= row < @top
}

// Both kinds of table have a row and a column more than their cells, for the far ends of a box.
fn zeros(width: Size, height: Size) -> List<List<Int>> {
  List.filled(height + 1, List.filled(width + 1, 0))
}

// Replaces each number with the sum of all that are neither above it nor to its right.
fn accumulate(edit rows: List<List<Int>>, width: Int) {
  proved require is_table(rows, width, rows.size)
  claim is_table(rows, width, (old rows).size)
  claim every r in 0..rows.size {
    every c in 0..width { gain_at(rows, c, r) == number_at(old rows, c, r) }
  }

  for row in 0..rows.size {
    var along_row = 0
    for column in 0..width {
      invariant is_accumulated_until(rows, old rows, width, column, row)
      invariant along_row == number_at(rows, column - 1, row) - number_at(rows, column - 1, row - 1)

      along_row += rows[row][column]
      rows[row][column] = along_row + if row > 0 { rows[row - 1][column] } else { 0 }
    }
  }
}

// Adds amounts to boxes, by noting them only at each box's corners.
pub type Tally {
  pub readonly width: Size,
  pub readonly height: Size,
  rows: List<List<Int>>,
  added: ProofOnly<List<Addition>> = proof_only([]),
}
  claim is_table(@rows, @width + 1, @height + 1)
  claim every row in 0..=@height {
    every column in 0..=@width {
      number_at(@rows, column, row) == gain_of(@added, column, row)
    }
  }

data Addition { cells: Cells, amount: Int }

spec fn total_of(added: [Addition], column: Int, row: Int) -> Int {
  added.sum(addition => if addition.cells.include(column, row) { addition.amount } else { 0 })
}

// The sum of what has been added to one cell.
pub spec fn Tally.total_at(self, column: Size, row: Size) -> Int { total_of(@added, column, row) }

pub fn Tally.new(width: Size, height: Size) -> Tally {
  claim result.width == width and result.height == height
  claim every column: Size {
    every row: Size { result.total_at(column, row) == 0 }
  }

  Tally { width, height, rows: zeros(width, height) }
}

pub fn Tally.add(edit self, cells: Cells, amount: Int) {
  proved require cells.fits(@width, @height)
  claim @width == old @width and @height == old @height
  claim every column: Size {
    every row: Size {
      @total_at(column, row)
        == (old self).total_at(column, row) + if cells.include(column, row) { amount } else { 0 }
    }
  }

  @added = proof_only(@added + [Addition { cells, amount }])
  @rows[cells.bottom][cells.left] += amount
  @rows[cells.bottom][cells.right] -= amount
  @rows[cells.top][cells.left] -= amount
  @rows[cells.top][cells.right] += amount
}

// Each cell's total, by row and then by column.
pub fn Tally.totals(take self) -> List<List<Int>> {
  claim every row in 0..@height {
    every column in 0..@width {
      number_at(result, column, row) == (old self).total_at(column, row)
    }
  }

  spec added = @added
  width = @width + 1
  var rows = take @rows
  accumulate(edit rows, width)
  prove every row in 0..rows.size {
    every column in 0..width { number_at(rows, column, row) == total_of(added, column, row) }
  } by {
    equal_gains_give_equal_totals(rows, width, added, column, row)
  }

  rows
}

// Some marked cells. `rows[r][c]` counts those that are below row r and left of column c.
pub type Marks { pub readonly side: Size, rows: List<List<Int>> }
  claim is_table(@rows, @side + 1, @side + 1) and has_no_losses(@rows)

pub spec fn Marks.has(self, column: Int, row: Int) -> Bool {
  gain_at(@rows, column + 1, row + 1) > 0
}

// Marks the cells whose total is at least `threshold`.
pub fn Marks.at_least(totals: [List<Int>], side: Size, threshold: Int) -> Marks {
  claim result.side == side
  claim every row in 0..side {
    every column in 0..side {
      result.has(column, row) == (number_at(totals, column, row) >= threshold)
    }
  }

  var rows = zeros(side, side)
  for row in 0..side {
    invariant is_marked_until(rows, totals, side, threshold, 0, row)

    for column in 0..side {
      invariant is_marked_until(rows, totals, side, threshold, column, row)

      rows[row + 1][column + 1] = Int(totals[row][column] >= threshold)
    }
  }

  accumulate(edit rows, side + 1)
  Marks { side, rows }
}

pub fn Marks.count_in(self, cells: Cells) -> Int {
  proved require cells.fits(@side, @side)
  claim every row in cells.bottom..cells.top {
    every column in cells.left..cells.right {
      if @has(column, row) { result > 0 }
    }
  }

  prove every row in cells.bottom..cells.top {
    every column in cells.left..cells.right {
      gain_in(@rows, cells.left, cells.bottom, cells.right, cells.top)
        >= gain_at(@rows, column + 1, row + 1)
    }
  } by {
    box_has_its_cell(@rows, cells, column, row)
  }

  below_top = @rows[cells.top][cells.right] - @rows[cells.top][cells.left]
  below_bottom = @rows[cells.bottom][cells.right] - @rows[cells.bottom][cells.left]
  below_top - below_bottom
}
