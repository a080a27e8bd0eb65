import system { FakeDisk }
import ./geometry { Point }
import ./samples { scratch_with, sites_at, spool_of }

with Fs, Disk, FileInfo, FileControl = FakeDisk.new()

test "a group is charted for its many spots, and not for many sites on a few" {
  budget = Budget.of(64 << 20)
  (spots, is_charted) = each((4, false), (900, true))
  points = List.filled_by(900, n => Point { x: n % spots % 30, y: n % spots / 30, value: 1 })
  var extent = points[0].area()
  for point in points { extent = extent.including(point) }
  proposed = spool_of(scratch_with(budget), sites_at(points))
  patch = patch_to_chart(budget, Shape { width: 800, height: 800 }, extent, proposed, points.size)
  expect (patch is not none) == is_charted
}
