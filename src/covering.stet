// Finds the worst placement among those that cover one spot.
//
// A rectangle loses none of the points within reach of the spot by sliding towards it. So the best
// placement over just those points either covers the spot, or can slide there and keep its total.
part proofs/covering

import ./coverage {
  covers, is_beaten_at, is_best, is_best_of, is_worst_covering, only_in, value_covered,
}
import ./geometry { Area, Coordinate, Placement, Point, Shape }
import ./spool { Scratch, Spool, reads_back }
import ./sweep { Sweep }

// Of several, this is the lowest, and of those the leftmost. The spot's own value only counts if
// it's among the points.
pub fn worst_covering(
  scratch: Scratch,
  shape: Shape,
  spot: Point,
  points: Spool<Point>,
) -> Placement {
  claim if succeeds and reads_back() { is_worst_covering(result, spot, points.records, shape) }

  reach = shape.reach_from(spot.area())
  var best = best_within(scratch, shape, points, reach, floor: -geometry.max_coordinate)

  // Once it has slid up to the spot, another at that height may tie with it further left. Raising
  // the points to one line makes the sweep look at that height alone.
  if best is some(below) and below.area.top < spot.y {
    best = best_within(scratch, shape, points, Area { ..reach, top: spot.y }, floor: spot.y)
    proof if reads_back() { best_slides_up(below, best, spot, points.records, shape) }
  } else {
    proof if reads_back() { best_slides_across(best, spot, points.records, shape) }
  }

  found = best else return Placement { area: shape.with_corner(spot.x, spot.y), total: 0 }
  area = shape.with_corner(max(found.area.right, spot.x), max(found.area.top, spot.y))
  Placement { area, total: found.total }
}

// Sweeps the points in the area, with any that are below the floor raised to it.
fn best_within(
  scratch: Scratch,
  shape: Shape,
  points: Spool<Point>,
  area: Area,
  floor: Coordinate,
) -> Placement? {
  claim if succeeds and reads_back() {
    is_best_of(result, raised(points.records, area, floor), shape)
  }

  var sweep = Sweep(scratch, shape)
  for point in points.reader() {
    invariant if reads_back() {
      sweep.is_valid() and sweep.added() == raised(points.records[.._rest.done()], area, floor)
    }

    if area.has(point.x, point.y) { sweep.add(Point { ..point, y: max(point.y, floor) }) }
  }

  sweep.best()
}
