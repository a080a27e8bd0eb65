// Why the best placement within reach of a spot, once it has slid there, is the worst that covers
// it.
part of covering

spec fn raised(points: [Point], area: Area, floor: Coordinate) -> [Point] {
  only_in(points, area).map(point => Point { ..point, y: max(point.y, floor) })
}

spec fn in_reach(points: [Point], shape: Shape, spot: Point) -> [Point] {
  raised(points, shape.reach_from(spot.area()), -geometry.max_coordinate)
}

spec fn in_line(points: [Point], shape: Shape, spot: Point) -> [Point] {
  raised(points, Area { ..shape.reach_from(spot.area()), top: spot.y }, spot.y)
}

// Sliding to the spot loses nothing, and from there the points out of reach make no difference.
proof fn sliding_loses_nothing(points: [Point], shape: Shape, spot: Point, right: Int, top: Int) {
  spec near = value_covered(in_reach(points, shape, spot), shape, right, top)
  spec level = value_covered(in_line(points, shape, spot), shape, right, top)
  spec slid_right = min(max(right, spot.x), spot.x + shape.width)
  spec slid_top = min(max(top, spot.y), spot.y + shape.height)

  claim 0 <= near <= value_covered(points, shape, slid_right, slid_top)
  claim if covers(shape, right, top, spot) { near == value_covered(points, shape, right, top) }
  claim 0 <= level <= value_covered(points, shape, slid_right, spot.y)
  claim if top < spot.y { level == 0 }
  claim if top == spot.y and right == slid_right {
    level == value_covered(points, shape, right, top)
  }
}

// The best, or else no value at all, once it has slid to the spot.
spec fn is_worst_once_slid(best: Placement?, spot: Point, points: [Point], shape: Shape) -> Bool {
  right = max(best?.area.right else spot.x, spot.x)
  top = max(best?.area.top else spot.y, spot.y)
  total = best?.total else 0
  covers(shape, right, top, spot)
    and value_covered(points, shape, right, top) == total
    and every x: Int {
      every y: Int {
        if covers(shape, x, y, spot) {
          value_covered(points, shape, x, y) < total
            or (value_covered(points, shape, x, y) == total
              and (y > top or (y == top and x >= right)))
        }
      }
    }
}

proof fn covering_positions_agree(points: [Point], shape: Shape, spot: Point) {
  claim every right: Int {
    every top: Int {
      if covers(shape, right, top, spot) {
        total = value_covered(points, shape, right, top)
        value_covered(in_reach(points, shape, spot), shape, right, top) == total
          and if top == spot.y {
            value_covered(in_line(points, shape, spot), shape, right, top) == total
          }
      }
    }
  }
}

proof fn best_slides_across(best: Placement?, spot: Point, points: [Point], shape: Shape) {
  require is_best_of(best, in_reach(points, shape, spot), shape)
  require if best is some(found) { found.area.top >= spot.y }
  claim is_worst_once_slid(best, spot, points, shape)

  covering_positions_agree(points, shape, spot)
  if best is some(found) {
    // It covers as much once it has slid to the spot, and no position there covers more.
    sliding_loses_nothing(points, shape, spot, found.area.right, found.area.top)
    right = min(max(found.area.right, spot.x), spot.x + shape.width)
    top = min(found.area.top, spot.y + shape.height)
    prove not is_beaten_at(found, in_reach(points, shape, spot), shape, right, top)
  }
}

proof fn best_slides_up(
  below: Placement,
  best: Placement?,
  spot: Point,
  points: [Point],
  shape: Shape,
) {
  spec line = in_line(points, shape, spot)

  require is_best(below, in_reach(points, shape, spot), shape), below.area.top < spot.y
  require is_best_of(best, line, shape)

  claim is_worst_once_slid(best, spot, points, shape)

  covering_positions_agree(points, shape, spot)
  sliding_loses_nothing(points, shape, spot, below.area.right, below.area.top)
  across = min(max(below.area.right, spot.x), spot.x + shape.width)
  if best is some(found) {
    prove not is_beaten_at(found, line, shape, across, spot.y)
    sliding_loses_nothing(points, shape, spot, found.area.right, found.area.top)
    right = min(max(found.area.right, spot.x), spot.x + shape.width)
    prove not is_beaten_at(found, line, shape, right, spot.y)
    prove found.area.top == spot.y and found.area.right <= right
  } else {
    // With no value in line with the spot, there's none to cover from there.
    prove value_covered(line, shape, across, spot.y) == 0
  }
}
