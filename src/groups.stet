// Works out each proposed site's row of a quote, without reading the whole book for each.
//
// The proposed sites are halved again and again by where they are, and each half keeps only the
// points that are within its reach. That stops at a single spot, which is swept, or at a crowded
// neighborhood, whose sites share their charts.
import ./chart { Chart, Square }
import ./covering { worst_covering }
import ./geometry { Area, Placement, Point, Shape }
import ./site { Site }
import ./sorter { Sortable, Sorter }
import ./spool { Record, Scratch, Spool }

// Some proposed sites, and at least the points that could share a rectangle with one of them. The
// values in the book have to add up to an Int, and so do today's.
pub data Group { proposed: Spool<Site>, book: Spool<Point>, today: Spool<Point> }

// The worst placement in the book that covers a proposed site.
pub data Row {
  site: Site,
  placement: Placement,
  today: Int,  // The value that the same rectangle covers today.
  sites: Int,  // How many of the book's sites it covers.
}

// Returns a row for each proposed site, in the order of their ids.
pub fn rows_for(scratch: Scratch, shape: Shape, take whole: Group) -> Spool<Row> {
  var rows = Sorter<Row>(scratch), pending: List<Group> = [whole]
  while pending.pop() is some(group) {
    extent = extent_of(group.proposed) else continue
    if extent.left == extent.right and extent.bottom == extent.top {
      group.sweep_at(
        scratch,
        shape,
        Point { x: extent.left, y: extent.bottom, value: 0 },
        edit rows,
      )
    } else if group.square_to_chart(scratch, shape, extent) is some(square) {
      group.chart_in(shape, square, edit rows)
    } else {
      (low, high) = halves_of(extent, shape)
      var larger = group.part_in(scratch, shape, low), smaller = group.part_in(scratch, shape, high)

      // Taking the smaller half first keeps few groups waiting, however the sites are spread.
      if larger.proposed.size < smaller.proposed.size { swap(edit larger, edit smaller) }
      pending.push(larger)
      pending.push(smaller)
    }
  }

  rows.finish()
}

fn extent_of(sites: Spool<Site>) -> Area? {
  var extent: Area? = none
  for site in sites.reader() {
    extent = (extent else site.point().area()).including(site.point())
  }

  extent
}

// Cuts across the side that more rectangles fit along, since those halves share the fewest points.
fn halves_of(area: Area, shape: Shape) -> (Area, Area) {
  (width, height) = (area.right - area.left, area.top - area.bottom)
  if i128(width) * (shape.height + 1) > i128(height) * (shape.width + 1) {
    middle = area.left + width / 2
    (Area { ..area, right: middle }, Area { ..area, left: middle + 1 })
  } else {
    middle = area.bottom + height / 2
    (Area { ..area, top: middle }, Area { ..area, bottom: middle + 1 })
  }
}

fn Group.part_in(self, scratch: Scratch, shape: Shape, half: Area) -> Group {
  var proposed = Spool<Site>(scratch)
  for site in @proposed.reader() {
    if half.has(site.x, site.y) { proposed.push(site) }
  }

  reach =
    shape.reach_from(extent_of(proposed) else panic("there's a site at each end of an extent"))
  Group {
    proposed,
    book: points_in(scratch, @book, reach),
    today: points_in(scratch, @today, reach),
  }
}

fn points_in(scratch: Scratch, points: Spool<Point>, area: Area) -> Spool<Point> {
  var inside = Spool<Point>(scratch)
  for point in points.reader() {
    if area.has(point.x, point.y) { inside.push(point) }
  }

  inside
}

// Adds the rows of a group whose sites are all on this spot.
fn Group.sweep_at(self, scratch: Scratch, shape: Shape, spot: Point, edit rows: Sorter<Row>) {
  placement = worst_covering(scratch, shape, spot, @book)
  (today, _) = value_and_count_in(@today, placement.area)
  (_, sites) = value_and_count_in(@book, placement.area)
  for site in @proposed.reader() { rows.push(Row { site, placement, today, sites }) }
}

fn value_and_count_in(points: Spool<Point>, area: Area) -> (Int, Int) {
  var value = 0, count = 0
  for point in points.reader() {
    if area.has(point.x, point.y) {
      value += point.value
      count += 1
    }
  }

  (value, count)
}

// Sweeping a point takes about as long as charting this many positions.
const positions_per_point = 100

// Has all the positions that cover any of the group's sites. It's none if its charts wouldn't fit
// in memory, or if there are so few points that sweeping would be quicker.
fn Group.square_to_chart(self, scratch: Scratch, shape: Shape, extent: Area) -> Square? {
  side =
    max(extent.right - extent.left + shape.width, extent.top - extent.bottom + shape.height) + 1
  if side > scratch.budget.grid_side or side * side > positions_per_point * @book.size {
    return none
  }

  Square { left: extent.left, bottom: extent.bottom, side }
}

fn Group.chart_in(self, shape: Shape, square: Square, edit rows: Sorter<Row>) {
  totals = Chart(shape, square, @book, :value)
  counts = Chart(shape, square, @book, :count)
  todays = Chart(shape, square, @today, :value)
  for site in @proposed.reader() {
    placement = totals.worst_covering(site.point())
    Area { right, top, .. } = placement.area
    rows.push(Row { site, placement, today: todays.at(right, top), sites: counts.at(right, top) })
  }
}

pub Row is Record {
  fn put(self, edit out: List<u8>) {
    @site.put(edit out)
    Area { left, bottom, right, top } = @placement.area
    for number in [left, bottom, right, top, @placement.total, @today, @sites] {
      number.put(edit out)
    }
  }

  fn get(block: [u8], edit at: Int) -> Row {
    site = Site.get(block, edit at)
    var numbers = [0; 7]
    for edit number in numbers { number = Int.get(block, edit at) }
    [left, bottom, right, top, total, today, sites] = numbers
    placement = Placement { area: Area { left, bottom, right, top }, total }
    Row { site, placement, today, sites }
  }
}

pub Row is Sortable {
  fn is_before(self, other: Row) -> Bool { @site.id < other.site.id }
  fn sort_all(edit records: [Row]) { records.sort_by(row => row.site.id[..]) }
  fn footprint(self) -> Int { 56 + @site.footprint() }
}
