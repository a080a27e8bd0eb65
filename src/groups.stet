// Works out each proposed site's row of a quote, without reading the whole book for each.
//
// The proposed sites are halved again and again by where they are, and each half keeps only the
// points that are within its reach. That stops at a single spot, which is swept, or at a crowded
// neighborhood, whose sites share their charts. group_rows.stet then fills in their rows.
part group_rows, proofs/groups

import ./chart { Chart, Patch }
import ./chart_choice { patch_to_chart }
import ./coverage { count_covered, covers, is_in, is_worst_covering, only_in, value_covered }
import ./covering { worst_covering }
import ./geometry { Area, Placement, Point, Shape }
import ./quote_row { Row, are_rows_of }
import ./site { Site }
import ./sorter { Sorter }
import ./spool { Scratch, Spool, reads_back }
import ./survey { Survey }

// Some proposed sites, and at least the points that could share a rectangle with one of them. The
// values in the book have to add up to an Int, and so do today's.
pub data Group { proposed: Spool<Site>, book: Spool<Point>, today: Spool<Point> }

// Returns a row for each proposed site, in the order of their ids.
pub fn rows_for(scratch: Scratch, shape: Shape, take whole: Group) -> Spool<Row> {
  spec proposed = old whole.proposed.records
  spec book = old whole.book.records
  spec today = old whole.today.records
  claim if succeeds and reads_back() {
    are_rows_of(result.records, proposed)
      and every row in result.records { row.is_right(book, today, shape) }
  }

  var rows = Sorter<Row>(scratch), pending: List<Group> = [whole]
  while pending.pop() is some(group) {
    invariant if reads_back() { rows.is_valid() }
    invariant if reads_back() {
      every row in rows.records { row.is_right(book, today, shape) }
    }

    invariant if reads_back() {
      every waiting in pending { waiting.stands_for(book, today, shape) }
    }

    invariant if reads_back() {
      every site: Site {
        times_in_rows(rows.records, site) + times_waiting(pending, site) == proposed.count_of(site)
      }
    }

    extent = extent_of(group.proposed) else continue
    spec before = rows.records
    if extent.left == extent.right and extent.bottom == extent.top {
      spot = Point { x: extent.left, y: extent.bottom, value: 0 }
      group.sweep_at(scratch, shape, spot, edit rows)
      proof if reads_back() {
        rows_stay_right(group, before, rows.records, book, today, shape)
      }
    } else if patch_to_chart(scratch.budget, shape, extent, group.proposed, group.book.size)
        is some(patch) {
      group.chart_in(scratch, shape, patch, edit rows)
      proof if reads_back() {
        rows_stay_right(group, before, rows.records, book, today, shape)
      }
    } else {
      (low, high) = halves_of(extent, shape)
      var larger = group.part_in(scratch, shape, low), smaller = group.part_in(scratch, shape, high)

      // Taking the smaller half first keeps few groups waiting, however the sites are spread.
      if larger.proposed.size < smaller.proposed.size { swap(edit larger, edit smaller) }
      pending.push(larger)
      pending.push(smaller)
    }
  }

  rows.finish()
}

fn extent_of(sites: Spool<Site>) -> Area? {
  claim if succeeds and reads_back() { are_all_in(sites.records, result) }

  var extent: Area? = none
  for site in sites.reader() {
    invariant if reads_back() { are_all_in(sites.records[.._rest.done()], extent) }

    extent = (extent else site.point().area()).including(site.point())
  }

  extent
}

// Cuts across the side that more rectangles fit along, since those halves share the fewest points.
fn halves_of(area: Area, shape: Shape) -> (Area, Area) {
  claim every site: Site {
    if is_in(site.point(), area) {
      is_in(site.point(), result.0) != is_in(site.point(), result.1)
    }
  }

  (width, height) = (area.right - area.left, area.top - area.bottom)
  if i128(width) * (shape.height + 1) > i128(height) * (shape.width + 1) {
    middle = area.left + width / 2
    (Area { ..area, right: middle }, Area { ..area, left: middle + 1 })
  } else {
    middle = area.bottom + height / 2
    (Area { ..area, top: middle }, Area { ..area, bottom: middle + 1 })
  }
}

fn Group.part_in(self, scratch: Scratch, shape: Shape, half: Area) -> Group {
  claim if succeeds and reads_back() {
    every site: Site {
      result.proposed.records.count_of(site)
        == if is_in(site.point(), half) { @proposed.records.count_of(site) } else { 0 }
    }
  }

  claim if succeeds and reads_back() { result.stands_for(@book.records, @today.records, shape) }

  var proposed = Spool<Site>(scratch)
  for site in @proposed.reader() {
    invariant if reads_back() {
      proposed.records
        == @proposed.records[.._rest.done()].filter(other => is_in(other.point(), half))
    }

    if half.has(site.x, site.y) { proposed.push(site) }
  }

  reach =
    shape.reach_from(extent_of(proposed) else panic("there's a site at each end of an extent"))
  proof if reads_back() {
    reach_is_enough(proposed.records, @book.records, shape, reach)
    reach_is_enough(proposed.records, @today.records, shape, reach)
  }

  Group {
    proposed,
    book: points_in(scratch, @book, reach),
    today: points_in(scratch, @today, reach),
  }
}

fn points_in(scratch: Scratch, points: Spool<Point>, area: Area) -> Spool<Point> {
  claim if succeeds and reads_back() { result.records == only_in(points.records, area) }

  var inside = Spool<Point>(scratch)
  for point in points.reader() {
    invariant if reads_back() {
      inside.records == only_in(points.records[.._rest.done()], area)
    }

    if area.has(point.x, point.y) { inside.push(point) }
  }

  inside
}
