import system { FakeDisk }
import ./model { SmallPoint, SmallShape }
import ./samples { roomy, scratch_with, spool_of }

with Fs, Disk, FileInfo, FileControl = FakeDisk.new()

test "a chart has the model's totals and counts" (
  spot: SmallPoint,
  sites: List<SmallPoint>,
  size: SmallShape,
) {
  (points, shape) = (sites.map(site => site.point()), size.shape())
  spooled = spool_of(scratch_with(roomy), points)
  patch = Patch { left: spot.x - 1, bottom: spot.y, columns: 7, rows: 8 }
  (values, counts) = (Chart(shape, patch, spooled, :value), Chart(shape, patch, spooled, :count))
  for top in patch.bottom..patch.bottom + patch.rows {
    for right in patch.left..patch.left + patch.columns {
      area = shape.with_corner(right, top)
      expect values.at(right, top) == model.total_inside(points, area)
      expect counts.at(right, top) == points.count(point => model.is_inside(point, area))
    }
  }
}
