import io
import random
import system { FakeDisk }
import ./geometry { max_coordinate }
import ./model { SmallPoint, SmallShape }
import ./samples { TinyBudget, cramped, crowd, roomy, scratch_with, sites_at, spool_of }

with Fs, Disk, FileInfo, FileControl = FakeDisk.new()

// Offers some sites to a store that keeps all of its own.
fn find(offered: [Point], stored: [Point], shape: Shape, scratch: Scratch) -> List<Row> {
  whole = Group {
    proposed: spool_of(scratch, sites_at(offered)),
    book: spool_of(scratch, stored + offered),
    today: spool_of(scratch, stored),
  }

  rows_for(scratch, shape, whole).list()
}

fn modeled_rows(offered: [Point], stored: [Point], shape: Shape) -> List<Row> {
  book = stored + offered
  sites_at(offered).map(site => {
    placement = model.worst_covering(site.point(), book, shape)
    today = model.total_inside(stored, placement.area)
    Row {
      site,
      placement,
      today,
      sites: book.count(point => model.is_inside(point, placement.area)),
    }
  })
}

type SmallOffer = List<SmallPoint> where it.size <= 8

test "the rows are the model's, whatever the budget" (
  proposed: SmallOffer,
  sites: List<SmallPoint>,
  size: SmallShape,
  tiny: TinyBudget,
) {
  (offered, stored) = (proposed.map(site => site.point()), sites.map(site => site.point()))
  expect find(offered, stored, size.shape(), tiny.scratch())
    == modeled_rows(offered, stored, size.shape())
}

test "the rows are the model's on a crowded map" (seed: u16, size: SmallShape, tiny: TinyBudget) {
  var rng = random.new(seed)
  (offered, stored) = (crowd(edit rng, 10), crowd(edit rng, 40))
  expected = modeled_rows(offered, stored, size.shape())
  expect find(offered, stored, size.shape(), tiny.scratch()) == expected

  // With room for one chart of the whole map, nothing is swept.
  expect find(offered, stored, size.shape(), scratch_with(roomy)) == expected
}

test "a failing disk may stop the work, but can't change a row" {
  var rng = random.new(1)
  (offered, stored) = (crowd(edit rng, 3), crowd(edit rng, 6))
  shape = Shape { width: 5, height: 5 }
  simulate(() => {
    rows = find(offered, stored, shape, scratch_with(cramped)) catch io.Error(_) { return }
    expect rows == modeled_rows(offered, stored, shape)
  })
}

test "the far corners of the map, and the largest total" {
  (far, most) = (max_coordinate, Int.max_value())
  offered = [Point { x: -far, y: far, value: most - 1 }, Point { x: far, y: -far, value: 1 }]
  scratch = scratch_with(roomy)
  whole = find(offered, [], Shape { width: 2 * far, height: 2 * far }, scratch)
  expect whole.map(row => row.placement.total) == [most, most]
  apart =
    find(offered, [], Shape { width: each(0, 2 * far), height: each(0, 2 * far - 1) }, scratch)
  expect apart.map(row => row.placement.total) == [most - 1, 1]
}

test "a chart holds the largest total too, at the edge of the map" {
  (far, most) = (each(-max_coordinate, max_coordinate - 1), Int.max_value())
  offered = [Point { x: far, y: far + 1, value: 1 }, Point { x: far + 1, y: far, value: 0 }]
  stored = [Point { x: far + 1, y: far + 1, value: most - 1 }]
  shape = Shape { width: each(0, 1), height: each(0, 1) }
  expect find(offered, stored, shape, scratch_with(roomy)) == modeled_rows(offered, stored, shape)
}
