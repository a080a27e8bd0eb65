import ./model { SmallPoint, SmallShape }

type SmallSide = Int where 1 <= it <= 15

const small_map = Area { left: -6, bottom: -6, right: 6, top: 6 }

fn bounds_of(points: [Point], shape: Shape, side: Side) -> Bounds {
  var grid = Grid(Layout(shape, small_map, side))
  for point in points { grid.add(point) }
  grid.bounds()
}

test "a placement that's as good as the best found keeps all its points" (
  sites: List<SmallPoint>,
  size: SmallShape,
  side: SmallSide,
  corner: SmallPoint,
) {
  points = sites.map(site => site.point())
  area = size.shape().with_corner(corner.x, corner.y)
  shortlist = bounds_of(points, size.shape(), side).shortlist(model.total_inside(points, area))
  for point in points {
    expect shortlist.needs(point) or not model.is_inside(point, area)
  }
}

test "a grid with a region for each position has exact bounds" (
  sites: List<SmallPoint>,
  size: SmallShape,
) {
  points = sites.map(site => site.point())
  bounds = bounds_of(points, size.shape(), 13)
  for y in 0..12 {
    for x in 0..12 {
      expect bounds.totals[y][x]
        == model.total_inside(points, size.shape().with_corner(x - 6, y - 6))
    }
  }
}

test "a region is dismissed if it falls short, and kept if it could tie" {
  rich = Point { x: 5, y: -5, value: 10 }
  poor = Point { x: -5, y: 5, value: 9 }
  bounds = bounds_of([rich, poor], Shape { width: 1, height: 1 }, 2)
  expect bounds.most_promising() == (1, 0)
  expect bounds.shortlist(10).needs(rich) and not bounds.shortlist(10).needs(poor)
  expect bounds.shortlist(10).region_count() == 1 and bounds.shortlist(9).region_count() == 2
}
