import system { FakeDisk }
import ./budget { Budget }
import ./model { SmallPoint, SmallShape }
import ./samples { spool_of }
import ./spool { Scratch }

with Fs, Disk, FileInfo, FileControl = FakeDisk.new()

test "a chart has the model's totals, counts and worst placement" (
  spot: SmallPoint,
  sites: List<SmallPoint>,
  size: SmallShape,
) {
  (points, shape) = (sites.map(site => site.point()), size.shape())
  spooled = spool_of(Scratch { folder: ".", budget: Budget.of(1 << 20) }, points)
  square = Square { left: spot.x - 1, bottom: spot.y, side: 7 }
  (values, counts) = (Chart(shape, square, spooled, :value), Chart(shape, square, spooled, :count))
  for top in square.bottom..square.bottom + square.side {
    for right in square.left..square.left + square.side {
      area = shape.with_corner(right, top)
      expect values.at(right, top) == model.total_inside(points, area)
      expect counts.at(right, top) == points.count(point => model.is_inside(point, area))
    }
  }

  expect values.worst_covering(spot.point()) == model.worst_covering(spot.point(), points, shape)
}
