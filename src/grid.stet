// Rules out regions of the map by coarse totals, before any of it is swept.
//
// A region is a set of positions for the rectangle's corner. Its bound is the value of all the
// points that the rectangle can reach from there, so no placement in it covers more than that.
import ./coverage { covers, value_covered }
import ./geometry { Area, Point, Shape }
import ./tables { Cells, Marks, Tally, number_at }

pub type Side = Int where 1 <= it <= 1 << 20

// Cuts one direction into equal bands. The first and the last go on without end.
type Axis { start: Int, band_width: Int, bands: Side } where band_width >= 1

fn Axis.new(low: Int, high: Int, bands: Side) -> Axis {
  require low <= high

  Axis { start: low, band_width: (high - low) / bands + 1, bands }
}

spec fn Axis.band_at(self, position: Int) -> Size {
  if position < @start { 0 } else { min((position - @start) / @band_width, @bands - 1) }
}

fn Axis.band_of(self, position: Int) -> Size {
  claim result == @band_at(position)

  if position < @start { 0 } else { min((position - @start) / @band_width, @bands - 1) }
}

// Where the regions are: as many across as up, spread over an area.
pub type Layout { pub readonly shape: Shape, across: Axis, up: Axis } where across.bands == up.bands

pub fn Layout.new(shape: Shape, extent: Area, side: Side) -> Layout {
  Layout {
    shape,
    across: Axis(extent.left, extent.right, side),
    up: Axis(extent.bottom, extent.top, side),
  }
}

// How many regions there are each way.
fn Layout.side(self) -> Side { @across.bands }

// The regions from which the rectangle can cover the point.
pub fn Layout.reach(self, point: Point) -> Cells {
  claim result.fits(@side(), @side())
  claim every right: Int {
    every top: Int {
      if covers(@shape, right, top, point) {
        result.include(@across.band_at(right), @up.band_at(top))
      }
    }
  }

  corners = @shape.corners_covering(point)
  Cells {
    left: @across.band_of(corners.left),
    bottom: @up.band_of(corners.bottom),
    right: @across.band_of(corners.right) + 1,
    top: @up.band_of(corners.top) + 1,
  }
}

// Takes in the points, one at a time.
pub type Grid {
  pub readonly layout: Layout,
  tally: Tally,
  pub readonly points: ProofOnly<List<Point>> = proof_only([]),
}
  claim @tally.width == @layout.side() and @tally.height == @layout.side()
  claim every right: Int {
    every top: Int {
      value_covered(@points, @layout.shape, right, top)
        <= @tally.total_at(@layout.across.band_at(right), @layout.up.band_at(top))
    }
  }

pub fn Grid.new(layout: Layout) -> Grid {
  claim result.layout == layout and result.points.size == 0

  Grid { layout, tally: Tally(layout.side(), layout.side()) }
}

pub fn Grid.add(edit self, point: Point) {
  claim @layout == old @layout and @points == old @points + [point]

  @tally.add(@layout.reach(point), point.value)
  @points = proof_only(@points + [point])
}

pub type Bounds {
  pub readonly layout: Layout,
  totals: List<List<Int>>,
  pub readonly points: ProofOnly<List<Point>>,
}
  // No placement covers more than its region's bound.
  claim every right: Int {
    every top: Int {
      value_covered(@points, @layout.shape, right, top)
        <= number_at(@totals, @layout.across.band_at(right), @layout.up.band_at(top))
    }
  }

pub fn Grid.bounds(take self) -> Bounds {
  claim result.layout == old @layout and result.points == old @points

  Bounds { layout: @layout, points: @points, totals: @tally.totals() }
}

// The column and the row of a region with the highest bound.
pub fn Bounds.most_promising(self) -> (Int, Int) {
  var best_column = 0, best_row = 0
  for row in 0..@layout.side() {
    for column in 0..@layout.side() {
      if @totals[row][column] > @totals[best_row][best_column] {
        (best_column, best_row) = (column, row)
      }
    }
  }

  (best_column, best_row)
}

// The regions that haven't been dismissed.
pub type Shortlist { pub readonly layout: Layout, regions: Marks }
  claim @regions.side == @layout.side()

pub spec fn Shortlist.has_corner(self, right: Int, top: Int) -> Bool {
  @regions.has(@layout.across.band_at(right), @layout.up.band_at(top))
}

// Dismisses the regions whose bound is below the best total found. One that could only tie is kept,
// so that the grid has no say in which of two equal placements wins.
pub fn Bounds.shortlist(self, best_found: Int) -> Shortlist {
  claim result.layout == @layout

  // No placement that matches or beats the best found is dismissed.
  claim every right: Int {
    every top: Int {
      if value_covered(@points, @layout.shape, right, top) >= best_found {
        result.has_corner(right, top)
      }
    }
  }

  Shortlist { layout: @layout, regions: Marks.at_least(@totals, @layout.side(), best_found) }
}

// Whether a placement in one of these regions can cover the point.
pub fn Shortlist.needs(self, point: Point) -> Bool {
  // A placement that wasn't dismissed keeps all its points.
  claim every right: Int {
    every top: Int {
      if @has_corner(right, top) and covers(@layout.shape, right, top, point) { result }
    }
  }

  @regions.count_in(@layout.reach(point)) > 0
}

pub fn Shortlist.region_count(self) -> Int {
  side = @layout.side()
  @regions.count_in(Cells { left: 0, bottom: 0, right: side, top: side })
}
