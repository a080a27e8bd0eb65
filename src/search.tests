import io
import random
import system { FakeDisk }
import ./budget { Budget }
import ./geometry { max_coordinate }
import ./model { SmallPoint, SmallShape }
import ./samples { TinyBudget, cramped, crowd, roomy, scratch_with }

with Fs, Disk, FileInfo, FileControl = FakeDisk.new()

fn find(points: [Point], shape: Shape, count: Int, limits: Budget = roomy) -> List<Finding> {
  var search = Search(scratch_with(limits), shape)
  for point in points { search.add(point) }
  search.run(count)
}

fn placements_of(findings: [Finding]) -> List<Placement> {
  findings.map(finding => finding.placement)
}

test "the placements are the model's, whatever the budget" (
  sites: List<SmallPoint>,
  size: SmallShape,
  tiny: TinyBudget,
) {
  points = sites.map(site => site.point())
  expect placements_of(find(points, size.shape(), 4, tiny.budget()))
    == model.placements(points, size.shape(), 4)
}

test "the placements are the model's on a crowded map" (
  seed: u16,
  size: SmallShape,
  tiny: TinyBudget,
) {
  var rng = random.new(seed)
  points = crowd(edit rng, 60)
  expect placements_of(find(points, size.shape(), 2, tiny.budget()))
    == model.placements(points, size.shape(), 2)
}

test "a failing disk may stop a search, but can't change its answer" {
  points = List.filled_by(8, n => Point { x: n - 4, y: n * n % 5, value: n + 1 })
  shape = Shape { width: 3, height: 2 }
  expected = model.placements(points, shape, 2)
  simulate(() => {
    findings = find(points, shape, 2, cramped) catch io.Error(_) { return }
    expect placements_of(findings) == expected
  })
}

test "the worst placement needn't be in the most promising region" {
  spread = List.filled_by(10, index => Point { x: 3 * index, y: 0, value: 10 })
  points = spread + [Point { x: 1000, y: 1000, value: 11 }]
  [finding] = find(points, Shape { width: 2, height: 2 }, 1) else panic("one was asked for")
  expect finding.placement.total == 11
}

test "thinly settled regions aren't swept" {
  country =
    List.filled_by(100, index => Point { x: index % 10 * 100, y: index / 10 * 100, value: 1 })
  town = List.filled_by(3, index => Point { x: 451 + index, y: 451, value: 5 })
  [finding] = find(country + town, Shape { width: 2, height: 2 }, 1) else panic("one was asked for")
  expect finding.placement.total == 15 and finding.points == 103 and finding.points_swept == 3
}

test "the far corners of the map, and the largest total" {
  far = max_coordinate
  most = Int.max_value()
  points = [Point { x: -far, y: far, value: most - 1 }, Point { x: far, y: -far, value: 1 }]
  limits = Budget { ..roomy, grid_side: each(1, 3) }
  whole = find(points, Shape { width: 2 * far, height: 2 * far }, 9, limits)
  expect whole.map(finding => finding.placement.total) == [most]
  apart = find(points, Shape { width: each(0, 2 * far), height: 2 * far - 1 }, 9, limits)
  expect apart.map(finding => finding.placement.total) == [most - 1, 1]
}
