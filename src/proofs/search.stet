part of search

spec fn is_split(points: [Point], shape: Shape, chosen: [Point], left_out: [Point]) -> Bool {
  every right: Int {
    every top: Int {
      value_covered(points, shape, right, top)
        == value_covered(chosen, shape, right, top) + value_covered(left_out, shape, right, top)
    }
  }
}

proof fn best_of_chosen(
  placement: Placement,
  points: [Point],
  shape: Shape,
  chosen: [Point],
  left_out: [Point],
) {
  require is_split(points, shape, chosen, left_out), is_best(placement, chosen, shape)
  claim is_reached(placement, points, shape)
  claim every right: Int {
    every top: Int {
      if is_beaten_at(placement, points, shape, right, top) {
        any point in left_out { covers(shape, right, top, point) }
      }
    }
  }
}

spec fn with_value(points: [Point]) -> [Point] { points.filter(point => point.value > 0) }

spec fn outside(points: [Point], area: Area) -> [Point] {
  points.filter(point => not is_in(point, area))
}

proof fn zeros_can_go_first(points: [Point], area: Area) {
  claim with_value(outside(with_value(points), area)) == with_value(outside(points, area))
  decreases points.size

  if points.last() is some(last) {
    rest = points[..points.size - 1]
    zeros_can_go_first(rest, area)
  }
}

proof fn area_takes_its_points(points: [Point], shape: Shape, found: [Placement]) {
  spec before = left_over(points, shape, found[..found.size - 1])

  require found.size > 0, are_best_in_turn(found, points, shape)

  claim with_value(outside(with_value(before), found[found.size - 1].area))
    == with_value(left_over(points, shape, found))

  zeros_can_go_first(before, found[found.size - 1].area)
}

proof fn next_is_best_in_turn(found: [Placement], next: Placement, points: [Point], shape: Shape) {
  spec rest = left_over(points, shape, found)

  require are_best_in_turn(found, points, shape), is_best(next, with_value(rest), shape)

  claim are_best_in_turn(found + [next], points, shape)

  prove every right: Int {
    every top: Int {
      value_covered(with_value(rest), shape, right, top) == value_covered(rest, shape, right, top)
    }
  }
}
