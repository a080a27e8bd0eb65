// Points on a flat map, and the upright rectangles that cover them.
import ./sorter { Sortable }
import ./spool { Record }

// These ranges leave room to add a length to a coordinate, and to subtract any two results.
pub const max_coordinate = 1_000_000_000_000_000_000
pub type Coordinate = Int where -max_coordinate <= it <= max_coordinate
pub type Length = Int where 0 <= it <= 2 * max_coordinate

// Whole currency units.
pub type Value = Int where it >= 0

// All that a search needs to know about a site.
pub data Point { x: Coordinate, y: Coordinate, value: Value }

pub Point is Record {
  fn put(self, edit out: List<u8>) {
    for number in [Int(@x), Int(@y), Int(@value)] { out.put_le_i64(number) }
  }

  fn get(block: [u8], edit at: Int) -> Point {
    Point { x: Int.get(block, edit at), y: Int.get(block, edit at), value: Int.get(block, edit at) }
  }
}

// Points are sorted from the bottom up, in the order that a sweep meets them.
pub Point is Sortable {
  fn is_before(self, other: Point) -> Bool { @y < other.y }
  fn sort_all(edit records: [Point]) { records.sort_by_int(point => point.y) }
  fn footprint(self) -> Int { 24 }
}

// The size of the rectangle that's being placed.
pub data Shape { width: Length, height: Length }

// An upright rectangle, which includes its edges.
pub data Area { left: Int, bottom: Int, right: Int, top: Int }

pub fn Area.has(self, x: Int, y: Int) -> Bool { @left <= x <= @right and @bottom <= y <= @top }

// The smallest area that has all of this one and the point.
pub fn Area.including(self, point: Point) -> Area {
  Area {
    left: min(@left, point.x),
    bottom: min(@bottom, point.y),
    right: max(@right, point.x),
    top: max(@top, point.y),
  }
}

pub fn Point.area(self) -> Area { Area { left: @x, bottom: @y, right: @x, top: @y } }

// A search names each position of the rectangle by its top right corner.
pub fn Shape.with_corner(self, right: Int, top: Int) -> Area {
  Area { left: right - @width, bottom: top - @height, right, top }
}

// The corners at which the rectangle covers the point.
pub fn Shape.corners_covering(self, point: Point) -> Area {
  claim every right: Coordinate {
    every top: Coordinate {
      result.has(right, top) == @with_corner(right, top).has(point.x, point.y)
    }
  }

  Area { left: point.x, bottom: point.y, right: point.x + @width, top: point.y + @height }
}

// All that the rectangle can cover while it covers some part of the area.
pub fn Shape.reach_from(self, area: Area) -> Area {
  Area {
    left: area.left - @width,
    bottom: area.bottom - @height,
    right: area.right + @width,
    top: area.top + @height,
  }
}

// A position of the rectangle, and the value that it covers there.
pub data Placement { area: Area, total: Int }

pub Placement is Record {
  fn put(self, edit out: List<u8>) {
    for number in [@area.left, @area.bottom, @area.right, @area.top, @total] {
      number.put(edit out)
    }
  }

  fn get(block: [u8], edit at: Int) -> Placement {
    var numbers = [0; 5]
    for edit number in numbers { number = Int.get(block, edit at) }
    [left, bottom, right, top, total] = numbers
    Placement { area: Area { left, bottom, right, top }, total }
  }
}

test "a rectangle includes its edges, and nothing beyond them" {
  area = Shape { width: 3, height: 2 }.with_corner(10, 20)
  expect area.has(7, 18) and area.has(10, 20)
  expect not (area.has(6, 18) or area.has(7, 17) or area.has(11, 20) or area.has(10, 21))
}
