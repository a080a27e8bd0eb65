// Square tables of numbers, where a whole box of cells is changed or added up in constant time.

// The cells in the columns `left..right` and the rows `bottom..top`, so without those two ends.
pub data Cells { left: Size, bottom: Size, right: Size, top: Size }

pub fn Cells.has(self, column: Int, row: Int) -> Bool {
  @left <= column < @right and @bottom <= row < @top
}

// Both kinds of table have a row and a column more than their cells, for the far ends of a box.
fn zeros(side: Size) -> List<List<Int>> { List.filled(side + 1, List.filled(side + 1, 0)) }

// Replaces each number with the sum of all that are neither above it nor to its right.
fn accumulate(edit rows: List<List<Int>>) {
  for row in 0..rows.size {
    var along_row = 0
    for column in 0..rows[row].size {
      along_row += rows[row][column]
      rows[row][column] = along_row + if row > 0 { rows[row - 1][column] } else { 0 }
    }
  }
}

// Adds amounts to boxes, by noting them only at each box's corners.
pub type Tally { rows: List<List<Int>> }

pub fn Tally.new(side: Size) -> Tally { Tally { rows: zeros(side) } }

pub fn Tally.add(edit self, cells: Cells, amount: Int) {
  @rows[cells.bottom][cells.left] += amount
  @rows[cells.bottom][cells.right] -= amount
  @rows[cells.top][cells.left] -= amount
  @rows[cells.top][cells.right] += amount
}

// Each cell's total, by row and then by column.
pub fn Tally.totals(take self) -> List<List<Int>> {
  var rows = take @rows
  accumulate(edit rows)
  rows
}

// Some marked cells. `rows[r][c]` counts those that are below row r and left of column c.
pub type Marks { rows: List<List<Int>> }

// Marks the cells whose total is at least `threshold`.
pub fn Marks.at_least(totals: [List<Int>], side: Size, threshold: Int) -> Marks {
  var rows = zeros(side)
  for row in 0..side {
    for column in 0..side {
      rows[row + 1][column + 1] = Int(totals[row][column] >= threshold)
    }
  }

  accumulate(edit rows)
  Marks { rows }
}

pub fn Marks.count_in(self, cells: Cells) -> Int {
  below_top = @rows[cells.top][cells.right] - @rows[cells.top][cells.left]
  below_bottom = @rows[cells.bottom][cells.right] - @rows[cells.bottom][cells.left]
  below_top - below_bottom
}
