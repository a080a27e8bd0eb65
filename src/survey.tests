import system { FakeDisk }
import ./chart { Patch }
import ./geometry { Shape }
import ./model { SmallPoint, SmallShape }
import ./samples { roomy, scratch_with, spool_of }

with Fs, Disk, FileInfo, FileControl = FakeDisk.new()

fn survey_of(points: [Point], shape: Shape, patch: Patch) -> Survey {
  spooled = spool_of(scratch_with(roomy), points)
  Survey(Chart(shape, patch, spooled, :value))
}

test "a survey has the model's worst placement for every spot that it surrounds" (
  sites: List<SmallPoint>,
  size: SmallShape,
) {
  (points, shape) = (sites.map(site => site.point()), size.shape())
  patch = Patch { left: -4, bottom: -2, columns: 8 + shape.width, rows: 5 + shape.height }
  totals = survey_of(points, shape, patch)
  for x in -4..4 {
    for y in -2..3 {
      spot = Point { x, y, value: 0 }
      expect totals.worst_covering(spot) == model.worst_covering(spot, points, shape)
    }
  }
}

test "a survey reaches the far end of the widest chart, and of the tallest" {
  (x, y) = each((max_side - 1, 0), (0, max_side - 1))
  (far, shape) = (Point { x, y, value: 7 }, Shape { width: x, height: y })
  totals = survey_of([far], shape, Patch { left: 0, bottom: 0, columns: x + 1, rows: y + 1 })
  expect totals.worst_covering(Point { x: 0, y: 0, value: 0 })
    == Placement { area: shape.with_corner(x, y), total: 7 }
}
