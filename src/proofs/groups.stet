// Why a row that's right for a group's own points is right for the whole book.
part of groups

spec fn are_all_in(sites: [Site], extent: Area?) -> Bool {
  area = extent else return sites.size == 0
  every site in sites { is_in(site.point(), area) }
}

// No position that covers the site can tell the two lists apart.
spec fn look_alike_from(site: Site, near: [Point], all: [Point], shape: Shape) -> Bool {
  every right: Int {
    every top: Int {
      if covers(shape, right, top, site.point()) {
        value_covered(near, shape, right, top) == value_covered(all, shape, right, top)
          and count_covered(near, shape, right, top) == count_covered(all, shape, right, top)
      }
    }
  }
}

spec fn Group.stands_for(self, book: [Point], today: [Point], shape: Shape) -> Bool {
  every site in @proposed.records {
    look_alike_from(site, @book.records, book, shape)
      and look_alike_from(site, @today.records, today, shape)
  }
}

proof fn reach_is_enough(sites: [Site], points: [Point], shape: Shape, reach: Area) {
  require every site in sites {
    reach.left + shape.width <= site.x <= reach.right - shape.width
      and reach.bottom + shape.height <= site.y <= reach.top - shape.height
  }

  claim every site in sites { look_alike_from(site, only_in(points, reach), points, shape) }
}

spec fn times_in_rows(rows: [Row], site: Site) -> Int { rows.count(row => row.site == site) }

spec fn times_waiting(pending: [Group], site: Site) -> Int {
  pending.sum(group => group.proposed.records.count_of(site))
}

// There's one more row for each of the sites, which is right for the group's own points.
spec fn Group.adds_rows(self, before: [Row], after: [Row], sites: [Site], shape: Shape) -> Bool {
  (every site: Site {
    times_in_rows(after, site) == times_in_rows(before, site) + sites.count_of(site)
  })
    and every row in after {
      before.has(row)
        or (sites.has(row.site) and row.is_right(@book.records, @today.records, shape))
    }
}

proof fn rows_stay_right(
  group: Group,
  before: [Row],
  after: [Row],
  book: [Point],
  today: [Point],
  shape: Shape,
) {
  require group.stands_for(book, today, shape),
    group.adds_rows(before, after, group.proposed.records, shape)
  require every row in before { row.is_right(book, today, shape) }
  claim every row in after { row.is_right(book, today, shape) }
}

// These are the right placements for the group's first sites.
spec fn Group.are_placed(self, placements: [Placement], shape: Shape, patch: Patch) -> Bool {
  placements.size <= @proposed.records.size and every index, placement in placements {
    spot = @proposed.records[index].point()
    if patch.surrounds(spot, shape) { is_worst_covering(placement, spot, @book.records, shape) }
  }
}

// These are what the chart shows for the first of the placements.
spec fn are_readings(readings: [Int], placements: [Placement], chart: Chart) -> Bool {
  readings.size <= placements.size and every index, reading in readings {
    reading == chart.shows(placements[index].area.right, placements[index].area.top)
  }
}
