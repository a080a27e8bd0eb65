// Finds the worst placement, then the worst among the points left over, and so on.
part proofs/search

import ./coverage {
  are_best_in_turn, covers, is_beaten_at, is_best, is_in, is_reached, is_right_answer, left_over,
  value_covered,
}
import ./geometry { Area, Placement, Point, Shape }
import ./grid { Bounds, Grid, Layout, Shortlist }
import ./spool { Scratch, Spool, reads_back }
import ./sweep { Sweep }

// The points that no placement has taken yet. Their values have to add up to an Int.
pub type Search {
  scratch: Scratch,
  pub readonly shape: Shape,
  points: Spool<Point>,
  extent: Area? = none,
  pub readonly added: ProofOnly<List<Point>> = proof_only([]),
}
  claim @points.records == with_value(@added)
  claim @extent is not none or @points.size == 0

// A placement, and how much work the grid saved in finding it.
pub data Finding {
  placement: Placement,
  regions: Int,
  regions_kept: Int,
  points: Int,
  points_swept: Int,
}

pub fn Search.new(scratch: Scratch, shape: Shape) -> Search {
  claim result.shape == shape and result.added.is_empty()

  Search { scratch, shape, points: Spool<Point>(scratch) }
}

pub fn Search.add(edit self, point: Point) {
  claim @shape == old @shape and @added == old @added + [point]

  @added = proof_only(@added + [point])
  if point.value == 0 { return }
  @extent = (@extent else point.area()).including(point)
  @points.push(point)
}

pub spec fn placements_in(findings: [Finding]) -> [Placement] {
  findings.map(finding => finding.placement)
}

// Returns up to `count` placements, worst first. There are fewer if no value is left over.
pub fn Search.run(take self, count: Int) -> List<Finding> {
  spec points = old @added
  spec shape = old @shape
  claim if succeeds and reads_back() {
    is_right_answer(placements_in(result), points, shape, count)
  }

  var findings = List<Finding>()
  spec var found = placements_in(findings)
  while findings.size < count {
    invariant @shape == shape
      and found == placements_in(findings)
      and findings.size <= max(count, 0)
    invariant if reads_back() { are_best_in_turn(found, points, shape) }
    invariant if reads_back() {
      @points.records == with_value(left_over(points, shape, found[..max(found.size - 1, 0)]))
    }

    if findings.last() is some(previous) { self = @without(previous.placement.area) }
    proof if reads_back() and found.size > 0 { area_takes_its_points(points, shape, found) }
    prove if reads_back() {
      @points.records == with_value(left_over(points, shape, found))
    }

    finding = @worst() else break
    proof if reads_back() {
      next_is_best_in_turn(found, finding.placement, points, shape)
    }

    findings.push(finding)
    spec found = found + [finding.placement]
  }

  findings
}

fn Search.without(self, taken: Area) -> Search {
  claim if succeeds { result.shape == @shape }
  claim if succeeds and reads_back() { result.added == outside(@points.records, taken) }

  var rest = Search(@scratch, @shape)
  for point in @points.reader() {
    invariant if reads_back() {
      rest.added == outside(@points.records[.._rest.done()], taken)
    }

    if not taken.has(point.x, point.y) { rest.add(point) }
  }

  rest
}

fn Search.worst(self) -> Finding? {
  claim if succeeds and result is none { @points.size == 0 }
  claim if succeeds and reads_back() and result is some(finding) {
    is_best(finding.placement, @points.records, @shape)
  }

  side = min(@scratch.budget.grid_side, 2 * @points.size.isqrt() + 1)
  bounds = @bounds_in(Layout(@shape, try @extent, side))
  first_try = @try_most_promising(bounds)

  // Every placement that's as good has all its points in this sweep, so its total is exact.
  shortlist = bounds.shortlist(first_try.total)
  (placement, points_swept) = @sweep_where(:all_of(shortlist))

  // The first try's own position is on the shortlist, so this beats every one that was dismissed.
  prove if reads_back() { placement.total >= first_try.total }
  Finding {
    placement,
    regions: side * side,
    regions_kept: shortlist.region_count(),
    points: @points.size,
    points_swept,
  }
}

fn Search.bounds_in(self, layout: Layout) -> Bounds {
  claim if succeeds { result.layout == layout }
  claim if succeeds and reads_back() { result.points == @points.records }

  var grid = Grid(layout)
  for point in @points.reader() {
    invariant if reads_back() { grid.points == @points.records[.._rest.done()] }

    grid.add(point)
  }

  grid.bounds()
}

// Its total is the one to beat.
fn Search.try_most_promising(self, bounds: Bounds) -> Placement {
  // Leaving points out can only lower a total, so this placement really is that good or better.
  claim if succeeds and reads_back() { is_reached(result, @points.records, @shape) }

  (column, row) = bounds.most_promising()
  @sweep_where(:one(bounds.layout, column, row)).0
}

// The regions that a sweep is for.
type Regions = one(Layout, Int, Int) | all_of(read Shortlist)

// Whether the rectangle can cover the point from one of them.
fn Regions.reach(self, point: Point) -> Bool {
  claim if not result { @can_leave_out(point) }

  match self {
    :one(layout, column, row) => layout.reach(point).has(column, row)
    :all_of(shortlist) => shortlist.needs(point)
  }
}

// Any points will do for a first try. After that, no shortlisted position may lose one.
spec fn Regions.can_leave_out(self, point: Point) -> Bool {
  :all_of(shortlist) = self else return true
  every right: Int {
    every top: Int {
      not (shortlist.has_corner(right, top) and covers(shortlist.layout.shape, right, top, point))
    }
  }
}

// Returns the best placement over the points that the regions reach, and how many those were.
fn Search.sweep_where(self, regions: Regions) -> (Placement, Int) {
  spec points = @points.records
  claim if succeeds and reads_back() { is_reached(result.0, points, @shape) }

  // Only a position that covers a point which was left out can beat it.
  claim if succeeds and reads_back() {
    every right: Int {
      every top: Int {
        if is_beaten_at(result.0, points, @shape, right, top) {
          any point in points {
            covers(@shape, right, top, point) and regions.can_leave_out(point)
          }
        }
      }
    }
  }

  var sweep = Sweep(@scratch, @shape), count = 0
  spec var left_out = points[..0]
  for point in @points.reader() {
    invariant _rest.records() == points and sweep.shape == @shape
    invariant if reads_back() { sweep.is_valid() }
    invariant if reads_back() {
      every other in left_out { points.has(other) and regions.can_leave_out(other) }
    }

    invariant if reads_back() {
      is_split(points[.._rest.done()], @shape, sweep.added(), left_out)
    }

    if regions.reach(point) {
      sweep.add(point)
      count += 1
    } else {
      spec left_out = left_out + [point]
    }
  }

  spec chosen = sweep.added()
  best = sweep.best() else panic("the most promising region reaches a point with some value")
  proof if reads_back() { best_of_chosen(best, points, @shape, chosen, left_out) }
  (best, count)
}
