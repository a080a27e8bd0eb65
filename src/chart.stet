// Adds up what the rectangle covers at every position in a small square. It takes one pass over the
// points, however many proposed sites then look at it.
import ./geometry { Coordinate, Placement, Point, Shape }
import ./spool { Spool }
import ./tables { Cells, Tally }

// Some positions for the rectangle's top right corner.
pub data Square { left: Coordinate, bottom: Coordinate, side: Size }

// What's added up for each point.
pub type Measure = value | count

pub type Chart { shape: Shape, square: Square, totals: List<List<Int>> }

pub fn Chart.new(shape: Shape, square: Square, points: Spool<Point>, measure: Measure) -> Chart {
  var tally = Tally(square.side)
  for point in points.reader() {
    tally.add(square.cells_covering(shape, point), if measure is :value { point.value } else { 1 })
  }

  Chart { shape, square, totals: tally.totals() }
}

// Those of the square's positions at which the rectangle covers the point.
fn Square.cells_covering(self, shape: Shape, point: Point) -> Cells {
  corners = shape.corners_covering(point)
  Cells {
    left: (corners.left - @left).clamp(0, @side),
    bottom: (corners.bottom - @bottom).clamp(0, @side),
    right: (corners.right + 1 - @left).clamp(0, @side),
    top: (corners.top + 1 - @bottom).clamp(0, @side),
  }
}

pub fn Chart.at(self, right: Int, top: Int) -> Int {
  @totals[top - @square.bottom][right - @square.left]
}

// Of several, this is the lowest, and of those the leftmost. The square has to have every position
// that covers the spot.
pub fn Chart.worst_covering(self, spot: Point) -> Placement {
  corners = @shape.corners_covering(spot)
  var worst = Placement { area: @shape.with_corner(spot.x, spot.y), total: @at(spot.x, spot.y) }
  for top in corners.bottom..corners.top + 1 {
    for right in corners.left..corners.right + 1 {
      total = @at(right, top)
      if total > worst.total {
        worst = Placement { area: @shape.with_corner(right, top), total }
      }
    }
  }

  worst
}
