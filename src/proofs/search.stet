part of search

spec fn is_split(points: [Point], shape: Shape, chosen: [Point], left_out: [Point]) -> Bool {
  every right: Int {
    every top: Int {
      value_covered(points, shape, right, top)
        == value_covered(chosen, shape, right, top) + value_covered(left_out, shape, right, top)
    }
  }
}

proof fn best_of_chosen(
  placement: Placement,
  points: [Point],
  shape: Shape,
  chosen: [Point],
  left_out: [Point],
) {
  require is_split(points, shape, chosen, left_out), is_best(placement, chosen, shape)
  claim is_reached(placement, points, shape)
  claim every right: Int {
    every top: Int {
      if is_beaten_at(placement, points, shape, right, top) {
        any point in left_out { covers(shape, right, top, point) }
      }
    }
  } by {
    prove not is_beaten_at(placement, chosen, shape, right, top)
    prove value_covered(left_out, shape, right, top) > 0
  }
}
