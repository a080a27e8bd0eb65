// Fills in the rows of a group that won't be halved again, by one sweep or from charts.
part of groups

// Adds the rows of a group whose sites are all on this spot.
fn Group.sweep_at(self, scratch: Scratch, shape: Shape, spot: Point, edit rows: Sorter<Row>) {
  claim if succeeds and reads_back() and (old rows).is_valid() { rows.is_valid() }
  claim if succeeds and reads_back() and are_all_in(@proposed.records, spot.area()) {
    @adds_rows(old rows.records, rows.records, @proposed.records, shape)
  }

  placement = worst_covering(scratch, shape, spot, @book)
  Area { right, top, .. } = placement.area
  (today, _) = value_and_count_at(@today, shape, right, top)
  (_, sites) = value_and_count_at(@book, shape, right, top)
  for site in @proposed.reader() {
    invariant _rest.records() == @proposed.records
    invariant if reads_back() and are_all_in(@proposed.records, spot.area()) {
      @adds_rows(old rows.records, rows.records, @proposed.records[.._rest.done()], shape)
    }

    rows.push(Row { site, placement, today, sites })
  }
}

fn value_and_count_at(points: Spool<Point>, shape: Shape, right: Int, top: Int) -> (Int, Int) {
  claim if succeeds and reads_back() {
    result.0 == value_covered(points.records, shape, right, top)
      and result.1 == count_covered(points.records, shape, right, top)
  }

  area = shape.with_corner(right, top)
  var value = 0, count = 0
  for point in points.reader() {
    invariant if reads_back() {
      seen = points.records[.._rest.done()]
      value == value_covered(seen, shape, right, top)
        and count == count_covered(seen, shape, right, top)
    }

    if area.has(point.x, point.y) {
      value += point.value
      count += 1
    }
  }

  (value, count)
}

// Adds the rows of a group whose sites are all surrounded by this patch.
fn Group.chart_in(self, scratch: Scratch, shape: Shape, patch: Patch, edit rows: Sorter<Row>) {
  spec surrounds_all = every site in @proposed.records { patch.surrounds(site.point(), shape) }
  claim if succeeds and reads_back() and (old rows).is_valid() { rows.is_valid() }
  claim if succeeds and reads_back() and surrounds_all {
    @adds_rows(old rows.records, rows.records, @proposed.records, shape)
  }

  // Only one chart is held at a time, so that each can be large.
  placements = @placements_in(scratch, shape, patch)
  counts = readings_at(scratch, placements, Chart(shape, patch, @book, :count))
  todays = readings_at(scratch, placements, Chart(shape, patch, @today, :value))

  var placed = placements.reader(), counted = counts.reader(), valued = todays.reader()
  for site in @proposed.reader() {
    invariant _rest.records() == @proposed.records
    invariant placed.records() == placements.records and placed.done() == _rest.done()
    invariant counted.records() == counts.records and counted.done() == _rest.done()
    invariant valued.records() == todays.records and valued.done() == _rest.done()
    invariant if reads_back() and (old rows).is_valid() { rows.is_valid() }
    invariant if reads_back() and surrounds_all {
      @adds_rows(old rows.records, rows.records, @proposed.records[.._rest.done()], shape)
    }

    placement = placed.next() else panic("each site has a placement")
    sites = counted.next() else panic("each placement has a count")
    today = valued.next() else panic("each placement has a value today")
    rows.push(Row { site, placement, today, sites })
  }
}

// The worst placement that covers each of the group's sites, in their order.
fn Group.placements_in(self, scratch: Scratch, shape: Shape, patch: Patch) -> Spool<Placement> {
  claim if succeeds { result.size == @proposed.size }
  claim if succeeds and reads_back() { @are_placed(result.records, shape, patch) }

  totals = Survey(Chart(shape, patch, @book, :value))
  var placements = Spool<Placement>(scratch)
  for site in @proposed.reader() {
    invariant _rest.records() == @proposed.records and placements.size == _rest.done()

    placements.push(totals.worst_covering(site.point()))
  }

  placements
}

// What the chart shows for each of the placements, in their order.
fn readings_at(scratch: Scratch, placements: Spool<Placement>, chart: Chart) -> Spool<Int> {
  claim if succeeds { result.size == placements.size }
  claim if succeeds and reads_back() { are_readings(result.records, placements.records, chart) }

  var readings = Spool<Int>(scratch)
  for placement in placements.reader() {
    invariant _rest.records() == placements.records and readings.size == _rest.done()

    readings.push(chart.at(placement.area.right, placement.area.top))
  }

  readings
}
