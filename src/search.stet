// Finds the worst placement, then the worst among the points left over, and so on.
import ./geometry { Area, Placement, Point, Shape }
import ./grid { Grid, Layout }
import ./spool { Scratch, Spool }
import ./sweep { Sweep }

// The points that no placement has taken yet. Their values have to add up to an Int.
pub type Search { scratch: Scratch, shape: Shape, points: Spool<Point>, extent: Area? = none }

// A placement, and how much work the grid saved in finding it.
pub data Finding {
  placement: Placement,
  regions: Int,
  regions_kept: Int,
  points: Int,
  points_swept: Int,
}

pub fn Search.new(scratch: Scratch, shape: Shape) -> Search {
  Search { scratch, shape, points: Spool<Point>(scratch) }
}

pub fn Search.add(edit self, point: Point) {
  if point.value == 0 { return }
  @points.push(point)
  @extent = (@extent else point.area()).including(point)
}

// Returns up to `count` placements, worst first. There are fewer if no value is left over.
pub fn Search.run(take self, count: Int) -> List<Finding> {
  var findings = List<Finding>()
  while findings.size < count {
    if findings.last() is some(previous) { self = @without(previous.placement.area) }
    findings.push(@worst() else break)
  }

  findings
}

fn Search.without(self, taken: Area) -> Search {
  var rest = Search(@scratch, @shape)
  for point in @points.reader() {
    if not taken.has(point.x, point.y) { rest.add(point) }
  }

  rest
}

fn Search.worst(self) -> Finding? {
  side = min(@scratch.budget.grid_side, 2 * @points.size.isqrt() + 1)
  layout = Layout(@shape, try @extent, side)
  var grid = Grid(layout)
  for point in @points.reader() { grid.add(point) }
  bounds = grid.bounds()

  // Leaving points out can only lower a total, so some placement really is this good or better.
  (column, row) = bounds.most_promising()
  (first_try, _) = @sweep_where(point => layout.reach(point).has(column, row))

  // Every placement that's as good has all its points in this sweep, so its total is exact.
  shortlist = bounds.shortlist(first_try.total)
  (placement, points_swept) = @sweep_where(point => shortlist.needs(point))
  Finding {
    placement,
    regions: side * side,
    regions_kept: shortlist.region_count(),
    points: @points.size,
    points_swept,
  }
}

// Returns the best placement over the chosen points, and how many those were.
fn Search.sweep_where(self, is_chosen: fn(Point) -> Bool) -> (Placement, Int) {
  var sweep = Sweep(@scratch, @shape), count = 0
  for point in @points.reader() {
    if not is_chosen(point) { continue }
    sweep.add(point)
    count += 1
  }

  (sweep.best() else panic("the most promising region reaches a point with some value"), count)
}
