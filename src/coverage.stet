// What the search has to find, in the words that its claims use. None of this is built.
import ./geometry { Area, Placement, Point, Shape, Value }

// Each point counts for its value or the cap, whichever is less.
pub spec fn capped(points: [Point], cap: Value?) -> [Point] {
  points.map(point => {
    if cap is some(most) and most < point.value { Point { ..point, value: most } } else { point }
  })
}

// An area includes its edges. This is kept apart from `Area.has`, which it checks.
pub spec fn is_in(point: Point, area: Area) -> Bool {
  area.left <= point.x <= area.right and area.bottom <= point.y <= area.top
}

pub spec fn only_in(points: [Point], area: Area) -> [Point] {
  points.filter(point => is_in(point, area))
}

pub spec fn covers(shape: Shape, right: Int, top: Int, point: Point) -> Bool {
  right - shape.width <= point.x <= right and top - shape.height <= point.y <= top
}

// The true total of the placement whose top right corner is here.
pub spec fn value_covered(points: [Point], shape: Shape, right: Int, top: Int) -> Int {
  points.sum(point => if covers(shape, right, top, point) { point.value } else { 0 })
}

// The placement has the right size, and covers at least the total that it says.
pub spec fn is_reached(placement: Placement, points: [Point], shape: Shape) -> Bool {
  area = placement.area
  area.right - area.left == shape.width
    and area.top - area.bottom == shape.height
    and 0 < placement.total <= value_covered(points, shape, area.right, area.top)
}

// The position with this corner covers more than the placement's total, or covers as much and is
// lower, or is as low and further left.
pub spec fn is_beaten_at(
  placement: Placement,
  points: [Point],
  shape: Shape,
  right: Int,
  top: Int,
) -> Bool {
  area = placement.area
  total = value_covered(points, shape, right, top)
  wins_ties = top < area.top or (top == area.top and right < area.right)
  total > placement.total or (total == placement.total and wins_ties)
}

// Its total is the true maximum, and is just what it covers, since its own position doesn't beat
// it.
pub spec fn is_best(placement: Placement, points: [Point], shape: Shape) -> Bool {
  is_reached(placement, points, shape) and every right: Int {
    every top: Int { not is_beaten_at(placement, points, shape, right, top) }
  }
}

pub spec fn have_no_value(points: [Point]) -> Bool {
  every point in points { point.value == 0 }
}

// It's the best placement, or none if there's no value to cover.
pub spec fn is_best_of(best: Placement?, points: [Point], shape: Shape) -> Bool {
  if best is some(placement) { is_best(placement, points, shape) } else { have_no_value(points) }
}

// The points that none of the placements covers.
pub spec fn left_over(points: [Point], shape: Shape, placements: [Placement]) -> [Point] {
  last = placements.last() else return points
  left_over(points, shape, placements[..placements.size - 1])
    .filter(point => not covers(shape, last.area.right, last.area.top, point))
}

// Each placement is the best among the points that those before it left over.
pub spec fn are_best_in_turn(placements: [Placement], points: [Point], shape: Shape) -> Bool {
  every index, placement in placements {
    is_best(placement, left_over(points, shape, placements[..index]), shape)
  }
}

// There are as many of those as were asked for, unless the value ran out.
pub spec fn is_right_answer(
  placements: [Placement],
  points: [Point],
  shape: Shape,
  count: Int,
) -> Bool {
  are_best_in_turn(placements, points, shape)
    and placements.size <= max(count, 0)
    and (placements.size >= count or have_no_value(left_over(points, shape, placements)))
}

pub spec fn count_covered(points: [Point], shape: Shape, right: Int, top: Int) -> Int {
  points.count(point => covers(shape, right, top, point))
}

// The placement has the right size and covers the spot, and its total is just what it covers. No
// position that covers the spot beats it.
pub spec fn is_worst_covering(
  placement: Placement,
  spot: Point,
  points: [Point],
  shape: Shape,
) -> Bool {
  area = placement.area
  area.right - area.left == shape.width
    and area.top - area.bottom == shape.height
    and covers(shape, area.right, area.top, spot)
    and placement.total == value_covered(points, shape, area.right, area.top)
    and every right: Int {
      every top: Int {
        if covers(shape, right, top, spot) {
          not is_beaten_at(placement, points, shape, right, top)
        }
      }
    }
}
