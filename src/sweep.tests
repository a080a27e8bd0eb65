import system { FakeDisk }
import ./budget { Budget }
import ./geometry { Area, max_coordinate }
import ./model { SmallPoint, SmallShape }
import ./samples { TinyBudget }

with Fs, Disk, FileInfo, FileControl = FakeDisk.new()

const roomy = Budget.of(1 << 20)

fn best_of(points: [Point], shape: Shape, limits: Budget = roomy) -> Placement? {
  var sweep = Sweep(Scratch { folder: ".", budget: limits }, shape)
  for point in points { sweep.add(point) }
  sweep.best()
}

test "the sweep finds what trying every position finds" (
  sites: List<SmallPoint>,
  size: SmallShape,
  tiny: TinyBudget,
) {
  points = sites.map(site => site.point())
  expected = model.best_placement(points, size.shape())
  expect best_of(points, size.shape(), tiny.scratch().budget) == expected
}

test "there's no placement without value" {
  expect best_of([], Shape { width: 1, height: 1 }) is none
  expect best_of([Point { x: 0, y: 0, value: 0 }], Shape { width: 1, height: 1 }) is none
}

test "the far corners of the map, and the largest total" {
  far = max_coordinate
  points = [
    Point { x: -far, y: -far, value: Int.max_value() - 1 },
    Point { x: far, y: far, value: 1 },
  ]
  expect best_of(points, Shape { width: 2 * far, height: 2 * far }) == Placement {
    area: Area { left: -far, bottom: -far, right: far, top: far },
    total: Int.max_value(),
  }

  expect best_of(points, Shape { width: 2 * far - 1, height: 2 * far })?.total
    == Int.max_value() - 1
}
