// Works out each proposed site's row of a quote, without reading the whole book for each.
//
// The proposed sites are halved again and again by where they are, and each half keeps only the
// points that are within its reach. That stops at a single spot, which is swept, or at a crowded
// neighborhood, whose sites share their charts.
part proofs/groups

import ./chart { Chart, Patch }
import ./chart_choice { patch_to_chart }
import ./coverage { count_covered, covers, is_in, is_worst_covering, value_covered }
import ./covering { worst_covering }
import ./geometry { Area, Placement, Point, Shape }
import ./quote_row { Row, are_rows_of }
import ./site { Site }
import ./sorter { Sorter }
import ./spool { Scratch, Spool, reads_back }
import ./survey { Survey }

// Some proposed sites, and at least the points that could share a rectangle with one of them. The
// values in the book have to add up to an Int, and so do today's.
pub data Group { proposed: Spool<Site>, book: Spool<Point>, today: Spool<Point> }

// Returns a row for each proposed site, in the order of their ids.
pub fn rows_for(scratch: Scratch, shape: Shape, take whole: Group) -> Spool<Row> {
  spec proposed = old whole.proposed.records
  spec book = old whole.book.records
  spec today = old whole.today.records
  claim if succeeds and reads_back() {
    are_rows_of(result.records, proposed)
      and every row in result.records { row.is_right(book, today, shape) }
  }

  var rows = Sorter<Row>(scratch), pending: List<Group> = [whole]
  while pending.pop() is some(group) {
    invariant if reads_back() { rows.is_valid() }
    invariant if reads_back() {
      every row in rows.records { row.is_right(book, today, shape) }
    }

    invariant if reads_back() {
      every waiting in pending { waiting.stands_for(book, today, shape) }
    }

    invariant if reads_back() {
      every site: Site {
        times_in(rows.records, site) + times_waiting(pending, site) == proposed.count_of(site)
      }
    }

    extent = extent_of(group.proposed) else continue
    spec before = rows.records
    if extent.left == extent.right and extent.bottom == extent.top {
      spot = Point { x: extent.left, y: extent.bottom, value: 0 }
      group.sweep_at(scratch, shape, spot, edit rows)
      proof if reads_back() {
        rows_stay_right(group, before, rows.records, book, today, shape)
      }
    } else if patch_to_chart(scratch.budget, shape, extent, group.proposed, group.book.size)
        is some(patch) {
      group.chart_in(scratch, shape, patch, edit rows)
      proof if reads_back() {
        rows_stay_right(group, before, rows.records, book, today, shape)
      }
    } else {
      (low, high) = halves_of(extent, shape)
      var larger = group.part_in(scratch, shape, low), smaller = group.part_in(scratch, shape, high)

      // Taking the smaller half first keeps few groups waiting, however the sites are spread.
      if larger.proposed.size < smaller.proposed.size { swap(edit larger, edit smaller) }
      pending.push(larger)
      pending.push(smaller)
    }
  }

  rows.finish()
}

fn extent_of(sites: Spool<Site>) -> Area? {
  claim if succeeds and reads_back() { are_all_in(sites.records, result) }

  var extent: Area? = none
  for site in sites.reader() {
    invariant if reads_back() { are_all_in(sites.records[.._rest.done()], extent) }

    extent = (extent else site.point().area()).including(site.point())
  }

  extent
}

// Cuts across the side that more rectangles fit along, since those halves share the fewest points.
fn halves_of(area: Area, shape: Shape) -> (Area, Area) {
  claim every site: Site {
    if is_in(site.point(), area) {
      is_in(site.point(), result.0) != is_in(site.point(), result.1)
    }
  }

  (width, height) = (area.right - area.left, area.top - area.bottom)
  if i128(width) * (shape.height + 1) > i128(height) * (shape.width + 1) {
    middle = area.left + width / 2
    (Area { ..area, right: middle }, Area { ..area, left: middle + 1 })
  } else {
    middle = area.bottom + height / 2
    (Area { ..area, top: middle }, Area { ..area, bottom: middle + 1 })
  }
}

fn Group.part_in(self, scratch: Scratch, shape: Shape, half: Area) -> Group {
  claim if succeeds and reads_back() {
    every site: Site {
      result.proposed.records.count_of(site)
        == if is_in(site.point(), half) { @proposed.records.count_of(site) } else { 0 }
    }
  }

  claim if succeeds and reads_back() { result.stands_for(@book.records, @today.records, shape) }

  var proposed = Spool<Site>(scratch)
  for site in @proposed.reader() {
    invariant if reads_back() {
      proposed.records
        == @proposed.records[.._rest.done()].filter(other => is_in(other.point(), half))
    }

    if half.has(site.x, site.y) { proposed.push(site) }
  }

  reach =
    shape.reach_from(extent_of(proposed) else panic("there's a site at each end of an extent"))
  proof if reads_back() {
    reach_is_enough(proposed.records, @book.records, shape, reach)
    reach_is_enough(proposed.records, @today.records, shape, reach)
  }

  Group {
    proposed,
    book: points_in(scratch, @book, reach),
    today: points_in(scratch, @today, reach),
  }
}

fn points_in(scratch: Scratch, points: Spool<Point>, area: Area) -> Spool<Point> {
  claim if succeeds and reads_back() { result.records == only_in(points.records, area) }

  var inside = Spool<Point>(scratch)
  for point in points.reader() {
    invariant if reads_back() {
      inside.records == only_in(points.records[.._rest.done()], area)
    }

    if area.has(point.x, point.y) { inside.push(point) }
  }

  inside
}

// Adds the rows of a group whose sites are all on this spot.
fn Group.sweep_at(self, scratch: Scratch, shape: Shape, spot: Point, edit rows: Sorter<Row>) {
  claim if succeeds and reads_back() and (old rows).is_valid() { rows.is_valid() }
  claim if succeeds and reads_back() and are_all_in(@proposed.records, spot.area()) {
    @adds_rows(old rows.records, rows.records, @proposed.records, shape)
  }

  placement = worst_covering(scratch, shape, spot, @book)
  Area { right, top, .. } = placement.area
  (today, _) = value_and_count_at(@today, shape, right, top)
  (_, sites) = value_and_count_at(@book, shape, right, top)
  for site in @proposed.reader() {
    invariant _rest.records() == @proposed.records
    invariant if reads_back() and are_all_in(@proposed.records, spot.area()) {
      @adds_rows(old rows.records, rows.records, @proposed.records[.._rest.done()], shape)
    }

    rows.push(Row { site, placement, today, sites })
  }
}

fn value_and_count_at(points: Spool<Point>, shape: Shape, right: Int, top: Int) -> (Int, Int) {
  claim if succeeds and reads_back() {
    result.0 == value_covered(points.records, shape, right, top)
      and result.1 == count_covered(points.records, shape, right, top)
  }

  area = shape.with_corner(right, top)
  var value = 0, count = 0
  for point in points.reader() {
    invariant if reads_back() {
      seen = points.records[.._rest.done()]
      value == value_covered(seen, shape, right, top)
        and count == count_covered(seen, shape, right, top)
    }

    if area.has(point.x, point.y) {
      value += point.value
      count += 1
    }
  }

  (value, count)
}

fn Group.chart_in(self, scratch: Scratch, shape: Shape, patch: Patch, edit rows: Sorter<Row>) {
  spec surrounds_all = every site in @proposed.records { patch.surrounds(site.point(), shape) }
  claim if succeeds and reads_back() and (old rows).is_valid() { rows.is_valid() }
  claim if succeeds and reads_back() and surrounds_all {
    @adds_rows(old rows.records, rows.records, @proposed.records, shape)
  }

  // Only one chart is held at a time, so that each can be large.
  placed = @placed_in(scratch, shape, patch)
  counted = with_counts(scratch, placed, Chart(shape, patch, @book, :count))
  todays = Chart(shape, patch, @today, :value)
  for row in counted.reader() {
    invariant _rest.records() == counted.records
    invariant if reads_back() and (old rows).is_valid() { rows.is_valid() }
    invariant if reads_back() and surrounds_all {
      @adds_rows(old rows.records, rows.records, @proposed.records[.._rest.done()], shape)
    }

    Area { right, top, .. } = row.placement.area
    rows.push(Row { ..row, today: todays.at(right, top) })
  }
}

// The group's rows, as yet with nothing but their placements.
fn Group.placed_in(self, scratch: Scratch, shape: Shape, patch: Patch) -> Spool<Row> {
  claim if succeeds and reads_back() {
    result.size == @proposed.size and @are_placed(result.records, shape, patch)
  }

  totals = Survey(Chart(shape, patch, @book, :value))
  var placed = Spool<Row>(scratch)
  for site in @proposed.reader() {
    invariant _rest.records() == @proposed.records and placed.size == _rest.done()
    invariant if reads_back() { @are_placed(placed.records, shape, patch) }

    placed.push(Row { site, placement: totals.worst_covering(site.point()), today: 0, sites: 0 })
  }

  placed
}

fn with_counts(scratch: Scratch, placed: Spool<Row>, counts: Chart) -> Spool<Row> {
  claim if succeeds and reads_back() {
    result.size == placed.size and are_counted(result.records, placed.records, counts)
  }

  var counted = Spool<Row>(scratch)
  for row in placed.reader() {
    invariant _rest.records() == placed.records and counted.size == _rest.done()

    Area { right, top, .. } = row.placement.area
    counted.push(Row { ..row, sites: counts.at(right, top) })
  }

  counted
}
