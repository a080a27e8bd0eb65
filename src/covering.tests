import system { FakeDisk }
import ./model { SmallPoint, SmallShape }
import ./samples { TinyBudget, roomy, scratch_with, spool_of }

with Fs, Disk, FileInfo, FileControl = FakeDisk.new()

fn find(spot: Point, points: [Point], shape: Shape) -> Placement {
  scratch = scratch_with(roomy)
  worst_covering(scratch, shape, spot, spool_of(scratch, points))
}

test "the placement is the one that trying every position finds" (
  spot: SmallPoint,
  sites: List<SmallPoint>,
  size: SmallShape,
  tiny: TinyBudget,
) {
  points = sites.map(site => site.point())
  scratch = tiny.scratch()
  expect worst_covering(scratch, size.shape(), spot.point(), spool_of(scratch, points))
    == model.worst_covering(spot.point(), points, size.shape())
}

test "a tie below the spot goes to the left, since neither placement can go lower" {
  points = [Point { x: 8, y: -9, value: 5 }, Point { x: -8, y: -1, value: 5 }]
  expect find(Point { x: 0, y: 0, value: 0 }, points, Shape { width: 10, height: 10 })
    == Placement { area: Area { left: -10, bottom: -10, right: 0, top: 0 }, total: 5 }
}

test "the far corners of the map, and the largest total" {
  far = geometry.max_coordinate
  spot = Point { x: far, y: far, value: 0 }
  points = [spot, Point { x: -far, y: -far, value: Int.max_value() }]
  expect find(spot, points, Shape { width: 2 * far, height: 2 * far }) == Placement {
    area: Area { left: -far, bottom: -far, right: far, top: far },
    total: Int.max_value(),
  }

  expect find(spot, points, Shape { width: 2 * far, height: 2 * far - 1 }).total == 0
}
