// What SPEC.md asks for, worked out in the slow and obvious way. It shares only plain records with
// the program.
import ./geometry { Area, Placement, Point, Shape }

// A small map, so that points often share a row, a column or a spot, and totals often tie.
pub data SmallPoint { x: Near, y: Near, value: Little }
pub data SmallShape { width: Little, height: Little }

type Near = Int where -6 <= it <= 6
type Little = Int where 0 <= it <= 5

pub fn SmallPoint.point(self) -> Point { Point { x: @x, y: @y, value: @value } }
pub fn SmallShape.shape(self) -> Shape { Shape { width: @width, height: @height } }

pub fn is_inside(point: Point, area: Area) -> Bool {
  not (point.x < area.left or point.x > area.right or point.y < area.bottom or point.y > area.top)
}

pub fn total_inside(points: [Point], area: Area) -> Int {
  var total = 0
  for point in points {
    if is_inside(point, area) { total += point.value }
  }

  total
}

// Tries every position that touches the small map, from the bottom up and from left to right.
pub fn best_placement(points: [Point], shape: Shape) -> Placement? {
  var best: Placement? = none
  for bottom in -6 - shape.height..=6 {
    for left in -6 - shape.width..=6 {
      area = Area { left, bottom, right: left + shape.width, top: bottom + shape.height }
      total = total_inside(points, area)
      if total > (best?.total else 0) { best = Placement { area, total } }
    }
  }

  best
}

pub fn placements(points: [Point], shape: Shape, count: Int) -> List<Placement> {
  var found = List<Placement>(), left_over = copy points
  for _ in 0..count {
    best = best_placement(left_over, shape) else break
    left_over.retain(point => not is_inside(point, best.area))
    found.push(best)
  }

  found
}

// Tries every position that covers the spot, from the bottom up and from left to right.
pub fn worst_covering(spot: Point, points: [Point], shape: Shape) -> Placement {
  var worst: Placement? = none
  for bottom in spot.y - shape.height..=spot.y {
    for left in spot.x - shape.width..=spot.x {
      area = Area { left, bottom, right: left + shape.width, top: bottom + shape.height }
      total = total_inside(points, area)
      if total > (worst?.total else -1) { worst = Placement { area, total } }
    }
  }

  worst else panic("some position covers the spot")
}
