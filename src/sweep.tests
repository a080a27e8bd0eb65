import system { FakeDisk }
import ./budget { Budget }
import ./geometry { Area, max_coordinate }
import ./model { SmallPoint, SmallShape }
import ./samples { TinyBudget, roomy, scratch_with }

with Fs, Disk, FileInfo, FileControl = FakeDisk.new()

fn best_of(points: [Point], shape: Shape, limits: Budget = roomy) -> Placement? {
  var sweep = Sweep(scratch_with(limits), shape)
  for point in points { sweep.add(point) }
  sweep.best()
}

test "the sweep finds what trying every position finds" (
  sites: List<SmallPoint>,
  size: SmallShape,
  tiny: TinyBudget,
) {
  points = sites.map(site => site.point())
  expected = model.best_placement(points, size.shape())
  expect best_of(points, size.shape(), tiny.budget()) == expected
}

test "the best placement may lie across many strips" {
  var points = List.filled_by(40, x => Point { x, y: x % 3, value: 1 })
  points[7].value = 100
  points[27].value = 100
  narrow = Budget { ..roomy, strip_columns: each(1, 2, 7, 39), fan_out: each(2, 3, 32) }
  expect best_of(points, Shape { width: 20, height: 2 }, narrow)
    == Placement { area: Area { left: 7, bottom: 0, right: 27, top: 2 }, total: 219 }
}

test "there's no placement without value" {
  expect best_of([], Shape { width: 1, height: 1 }) is none
  expect best_of([Point { x: 0, y: 0, value: 0 }], Shape { width: 1, height: 1 }) is none
}

test "the far corners of the map, and the largest total" {
  far = max_coordinate
  limits = Budget { ..roomy, strip_columns: each(1, 2) }
  points = [
    Point { x: -far, y: -far, value: Int.max_value() - 1 },
    Point { x: far, y: far, value: 1 },
  ]
  expect best_of(points, Shape { width: 2 * far, height: 2 * far }, limits) == Placement {
    area: Area { left: -far, bottom: -far, right: far, top: far },
    total: Int.max_value(),
  }

  expect best_of(points, Shape { width: 2 * far - 1, height: 2 * far }, limits)?.total
    == Int.max_value() - 1
}
