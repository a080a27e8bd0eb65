// Reports the worst placement that would cover each site of an offer, if all of it was loaded.
import ./filter { Filter }
import ./geometry { Area, Point, Shape }
import ./groups { Group, Row }
import ./site { Site }
import ./site_csv
import ./site_file { SiteFile }
import ./spool { Scratch, Spool }
import ./store { Batch }

pub data Quote { filter: Filter, shape: Shape }

pub type Report { rows: Spool<Row> }

// Reads the store twice: once as it would be with the offer, and once as it stands.
pub fn Quote.run(self, stored: SiteFile, offer: Batch, scratch: Scratch) -> Report {
  var book = Spool<Point>(scratch), today = Spool<Point>(scratch), proposed = Spool<Site>(scratch)
  offer.preview(stored, site => if @filter.admits(site) { book.push(site.point()) })
  stored.each(site => if @filter.admits(site) { today.push(site.point()) })
  for site in offer.sites.reader() {
    if @filter.admits(site) { proposed.push(site) }
  }

  Report { rows: groups.rows_for(scratch, @shape, Group { proposed, book, today }) }
}

pub fn Report.write<E>(self, print: fn([u8]) fails E) {
  for _ in @rows.reader() {}  // This finds a damaged scratch file before any row is printed.

  print("id,total,today,sites,left,bottom,right,top\n")
  for row in @rows.reader() {
    Area { left, bottom, right, top } = row.placement.area
    numbers = [row.placement.total, row.today, row.sites, left, bottom, right, top]
    var cells: List<Text> = [row.site.id]
    for number in numbers { cells.push("{number}") }
    print(site_csv.line_of(cells))
  }
}
