// What the search has to find, in the words that its claims use. None of this is built.
import ./geometry { Placement, Point, Shape }

pub spec fn covers(shape: Shape, right: Int, top: Int, point: Point) -> Bool {
  right - shape.width <= point.x <= right and top - shape.height <= point.y <= top
}

// The true total of the placement whose top right corner is here.
pub spec fn value_covered(points: [Point], shape: Shape, right: Int, top: Int) -> Int {
  points.sum(point => if covers(shape, right, top, point) { point.value } else { 0 })
}

// The placement has the right size, and covers just the total that it says.
pub spec fn is_real(placement: Placement, points: [Point], shape: Shape) -> Bool {
  area = placement.area
  area.right - area.left == shape.width
    and area.top - area.bottom == shape.height
    and placement.total == value_covered(points, shape, area.right, area.top)
}

// No position covers more. Of those that cover as much, it's the lowest and then the leftmost.
pub spec fn is_best(placement: Placement, points: [Point], shape: Shape) -> Bool {
  area = placement.area
  is_real(placement, points, shape) and placement.total > 0 and every right: Int {
    every top: Int {
      total = value_covered(points, shape, right, top)
      is_earlier = top < area.top or (top == area.top and right < area.right)
      if is_earlier { total < placement.total } else { total <= placement.total }
    }
  }
}

pub spec fn have_no_value(points: [Point]) -> Bool {
  every point in points { point.value == 0 }
}
