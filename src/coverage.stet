// What the search has to find, in the words that its claims use. None of this is built.
import ./geometry { Point, Shape }

pub spec fn covers(shape: Shape, right: Int, top: Int, point: Point) -> Bool {
  right - shape.width <= point.x <= right and top - shape.height <= point.y <= top
}

// The true total of the placement whose top right corner is here.
pub spec fn value_covered(points: [Point], shape: Shape, right: Int, top: Int) -> Int {
  points.sum(point => if covers(shape, right, top, point) { point.value } else { 0 })
}
