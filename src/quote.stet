// Reports the worst placement that would cover each site of an offer, if all of it was loaded.
import ./coverage { covers, value_covered }
import ./filter { Filter, points_passing }
import ./geometry { Area, Point, Shape, Value }
import ./groups { Group }
import ./quote_row { Row, are_rows_of }
import ./site { Site }
import ./site_csv
import ./site_file { SiteFile }
import ./spool { Scratch, Spool, reads_back }
import ./store { Batch, Loaded }

pub data Quote { filter: Filter, shape: Shape }

pub type Report {
  rows: Spool<Row>,  // In the order of their ids.
  highest_total: Value,
  pub readonly unchecked: Int,    // How many offered sites failed the filter, and so have no row.
  book: ProofOnly<List<Site>>,    // All the sites that were read as the store with the offer,
  stored: ProofOnly<List<Site>>,  // and as the store without it.
}

// Each offered site that passes the filter has one row, which is right for the sites that pass it.
// The others are counted.
spec fn Quote.is_answered_by(self, report: Report, offered: [Site]) -> Bool {
  (book, today) = (points_passing(@filter, report.book), points_passing(@filter, report.stored))
  are_rows_of(report.rows.records, offered.filter(site => @filter.is_passed_by(site)))
    and every row in report.rows.records { row.is_right(book, today, @shape) }
    and report.unchecked == offered.count(site => not @filter.is_passed_by(site))
}

// No rectangle that covers an offered site has more than the limit in it, as the filter sees them.
spec fn Quote.is_safe(self, book: [Site], offered: [Site], limit: Value) -> Bool {
  every site in offered {
    every right: Int {
      every top: Int {
        if @filter.is_passed_by(site) and covers(@shape, right, top, site.point()) {
          value_covered(points_passing(@filter, book), @shape, right, top) <= limit
        }
      }
    }
  }
}

// The points of the sites that pass a filter.
type Selection {
  filter: Filter,
  points: Spool<Point>,
  seen: ProofOnly<List<Site>> = proof_only([]),
}
  claim @points.records == points_passing(@filter, @seen)

fn Selection.new(filter: Filter, scratch: Scratch) -> Selection {
  Selection { filter, points: Spool<Point>(scratch) }
}

fn Selection.add(edit self, site: Site) {
  @seen = proof_only(@seen + [site])
  if @filter.admits(site) { @points.push(site.point()) }
}

// Reads the store twice: once as it would be with the offer, and once as it stands.
pub fn Quote.run(self, sites: SiteFile, offer: Batch, scratch: Scratch) -> Report {
  claim if succeeds and reads_back() {
    @is_answered_by(result, offer.sites.records)
      and is_highest_total(result.highest_total, result.rows.records)
  }

  store.refuse_unknown_kinds(sites, @filter.kinds, offer) catch store.Refusal(refusal) {
    // What a load would refuse comes first, since a missing column can be why the kind is unknown.
    offer.refuse_if_unloadable(sites)
    fail refusal
  }

  var book = Selection(@filter, scratch), today = Selection(@filter, scratch)
  offer.preview(sites, site => book.add(site))
  sites.each(site => today.add(site))

  var proposed = Spool<Site>(scratch)
  for site in offer.sites.reader() {
    invariant if reads_back() {
      proposed.records
        == offer.sites.records[.._rest.done()].filter(seen => @filter.is_passed_by(seen))
    }

    if @filter.admits(site) { proposed.push(site) }
  }

  unchecked = offer.sites.size - proposed.size
  spec (booked, stored) = (book.seen, today.seen)
  rows = groups.rows_for(scratch, @shape, Group {
    proposed,
    book: take book.points,
    today: take today.points,
  })

  Report {
    highest_total: highest_total_in(rows),
    rows,
    unchecked,
    book: proof_only(booked),
    stored: proof_only(stored),
  }
}

// Loads the offer if every row is within the limit. The quote and the load share one turn, so the
// book that was quoted is the store that results.
pub fn Quote.accept(
  self,
  folder: Path,
  offer: Batch,
  limit: Value,
  scratch: Scratch,
) -> (Report, Loaded?) {
  claim if succeeds and reads_back() {
    (report, loaded) = result
    @is_answered_by(report, offer.sites.records)
      and (loaded is not none) == every row in report.rows.records { row.placement.total <= limit }
  }

  // Whatever the rows say, nothing is loaded that would put too much in one rectangle.
  claim before Batch.save(loading, _) {
    if reads_back() {
      any Quote.run(_, _, _, _) returned report {
        @is_safe(report.book, loading.sites.records, limit)
      }
    }
  }

  store.load_if(folder, offer, sites => @judge(sites, offer, limit, scratch))
}

// Returns the report, and whether the offer may be loaded.
fn Quote.judge(
  self,
  sites: SiteFile,
  offer: Batch,
  limit: Value,
  scratch: Scratch,
) -> (Report, Bool) {
  report = @run(sites, offer, scratch)
  if not report.is_within(limit) { return (report, false) }

  proof if reads_back() { rows_show_safety(self, report, offer.sites.records, limit) }
  (report, true)
}

proof fn rows_show_safety(quote: Quote, report: Report, offered: [Site], limit: Value) {
  spec rows = report.rows.records

  require quote.is_answered_by(report, offered), every row in rows { row.placement.total <= limit }

  claim quote.is_safe(report.book, offered, limit)

  prove every site in offered {
    if quote.filter.is_passed_by(site) {
      any row in rows { row.site == site }
    }
  }
}

spec fn is_highest_total(total: Value, rows: [Row]) -> Bool {
  (every row in rows { row.placement.total <= total })
    and (total == 0 or any row in rows { row.placement.total == total })
}

// Reading the rows here also finds a damaged scratch file before part of a report is printed.
fn highest_total_in(rows: Spool<Row>) -> Value {
  claim if succeeds and reads_back() { is_highest_total(result, rows.records) }

  var highest: Value = 0
  for row in rows.reader() {
    invariant if reads_back() { is_highest_total(highest, rows.records[.._rest.done()]) }

    highest = max(highest, row.placement.total)
  }

  highest
}

pub fn Report.is_within(self, limit: Value) -> Bool { @highest_total <= limit }

pub fn Report.write<E>(self, limit: Value?, print: fn([u8]) fails E) {
  print("id,total,today,sites,left,bottom,right,top")
  print(if limit is none { "\n" } else { ",room\n" })
  for row in @rows.reader() {
    Area { left, bottom, right, top } = row.placement.area
    numbers = [row.placement.total, row.today, row.sites, left, bottom, right, top]
    var cells: List<Text> = [row.site.id]
    for number in numbers { cells.push("{number}") }
    if limit is some(most) { cells.push("{most - row.placement.total}") }
    print(site_csv.line_of(cells))
  }
}
