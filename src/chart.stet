// Adds up what the rectangle covers at every position in a small patch. It takes one pass over the
// points, however many proposed sites then look at it.
import ./coverage { count_covered, covers, is_worst_covering, value_covered }
import ./geometry { Coordinate, Placement, Point, Shape }
import ./spool { Spool, reads_back }
import ./tables { Cells, Tally, number_at }

// Some positions for the rectangle's top right corner.
pub data Patch { left: Coordinate, bottom: Coordinate, columns: Size, rows: Size }

pub spec fn Patch.has(self, right: Int, top: Int) -> Bool {
  @left <= right < @left + @columns and @bottom <= top < @bottom + @rows
}

// It has every position that covers the spot.
pub spec fn Patch.surrounds(self, spot: Point, shape: Shape) -> Bool {
  @has(spot.x, spot.y) and @has(spot.x + shape.width, spot.y + shape.height)
}

// What's added up for each point.
pub type Measure = value | count

spec fn Measure.covered(self, points: [Point], shape: Shape, right: Int, top: Int) -> Int {
  match self {
    :value => value_covered(points, shape, right, top)
    :count => count_covered(points, shape, right, top)
  }
}

pub type Chart {
  pub readonly shape: Shape,
  pub readonly patch: Patch,
  totals: List<List<Int>>,
  pub readonly points: ProofOnly<List<Point>>,
}

pub spec fn Chart.cell(self, column: Int, row: Int) -> Int { number_at(@totals, column, row) }

pub spec fn Chart.shows(self, right: Int, top: Int) -> Int {
  @cell(right - @patch.left, top - @patch.bottom)
}

// This holds if the points read back.
pub spec fn Chart.is_valid(self, measure: Measure) -> Bool {
  every right: Int {
    every top: Int {
      if @patch.has(right, top) {
        @shows(right, top) == measure.covered(@points, @shape, right, top)
      }
    }
  }
}

pub fn Chart.new(shape: Shape, patch: Patch, points: Spool<Point>, measure: Measure) -> Chart {
  claim if succeeds {
    result.shape == shape and result.patch == patch and result.points == points.records
  }

  claim if succeeds and reads_back() { result.is_valid(measure) }

  var tally = Tally(patch.columns, patch.rows)
  for point in points.reader() {
    invariant _rest.records() == points.records
    invariant if reads_back() {
      every row in 0..patch.rows {
        every column in 0..patch.columns {
          tally.total_at(column, row) == measure.covered(
            points.records[.._rest.done()],
            shape,
            patch.left + column,
            patch.bottom + row,
          )
        }
      }
    }

    tally.add(patch.cells_covering(shape, point), if measure is :value { point.value } else { 1 })
  }

  Chart { shape, patch, totals: tally.totals(), points: proof_only(points.records) }
}

// Those of the patch's positions at which the rectangle covers the point.
fn Patch.cells_covering(self, shape: Shape, point: Point) -> Cells {
  claim result.fits(@columns, @rows)
  claim every row in 0..@rows {
    every column in 0..@columns {
      result.include(column, row) == covers(shape, @left + column, @bottom + row, point)
    }
  }

  corners = shape.corners_covering(point)
  Cells {
    left: (corners.left - @left).clamp(0, @columns),
    bottom: (corners.bottom - @bottom).clamp(0, @rows),
    right: (corners.right + 1 - @left).clamp(0, @columns),
    top: (corners.top + 1 - @bottom).clamp(0, @rows),
  }
}

pub fn Chart.at(self, right: Int, top: Int) -> Int {
  claim result == @shows(right, top)

  @totals[top - @patch.bottom][right - @patch.left]
}

// The totals of one row's positions, from left to right.
pub fn Chart.row(self, row: Size) -> [Int] {
  claim result.size == @patch.columns
  claim every column, total in result { total == @cell(column, row) }

  @totals[row][..@patch.columns]
}
