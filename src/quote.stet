// Reports the worst placement that would cover each site of an offer, if all of it was loaded.
import ./filter { Filter }
import ./geometry { Area, Point, Shape, Value }
import ./groups { Group, Row }
import ./site { Site }
import ./site_csv
import ./site_file { SiteFile }
import ./spool { Scratch, Spool }
import ./store { Batch, Loaded, Turn }

pub data Quote { filter: Filter, shape: Shape }

pub type Report {
  rows: Spool<Row>,  // In the order of their ids.
  highest_total: Int,
}

// Reads the store twice: once as it would be with the offer, and once as it stands.
pub fn Quote.run(self, stored: SiteFile, offer: Batch, scratch: Scratch) -> Report {
  store.refuse_unknown_kinds(stored, @filter.kinds, offer)

  var book = Spool<Point>(scratch), today = Spool<Point>(scratch), proposed = Spool<Site>(scratch)
  offer.preview(stored, site => if @filter.admits(site) { book.push(site.point()) })
  stored.each(site => if @filter.admits(site) { today.push(site.point()) })
  for site in offer.sites.reader() {
    if @filter.admits(site) { proposed.push(site) }
  }

  Report(groups.rows_for(scratch, @shape, Group { proposed, book, today }))
}

// Loads the offer if every row is within the limit. The quote and the load share one turn, so the
// book that was quoted is the store that results.
pub fn Quote.accept(
  self,
  folder: Path,
  offer: Batch,
  limit: Value,
  scratch: Scratch,
) -> (Report, Loaded?) {
  turn = Turn(folder)
  report = @run(turn.sites, offer, scratch)
  if not report.is_within(limit) { return (report, none) }
  (report, turn.load(offer))
}

// Reading the rows here also finds a damaged scratch file before part of a report is printed.
fn Report.new(take rows: Spool<Row>) -> Report {
  var highest_total = 0
  for row in rows.reader() { highest_total = max(highest_total, row.placement.total) }
  Report { rows, highest_total }
}

pub fn Report.is_within(self, limit: Value) -> Bool { @highest_total <= limit }

pub fn Report.write<E>(self, limit: Value?, print: fn([u8]) fails E) {
  print("id,total,today,sites,left,bottom,right,top")
  print(if limit is none { "\n" } else { ",room\n" })
  for row in @rows.reader() {
    Area { left, bottom, right, top } = row.placement.area
    numbers = [row.placement.total, row.today, row.sites, left, bottom, right, top]
    var cells: List<Text> = [row.site.id]
    for number in numbers { cells.push("{number}") }
    if limit is some(most) { cells.push("{most - row.placement.total}") }
    print(site_csv.line_of(cells))
  }
}
