// Answers `worst`: searches the stored sites, and lists the sites within each placement found.
import ./coverage { capped, covers, is_right_answer }
import ./filter { Filter, points_passing }
import ./geometry { Point, Shape, Value }
import ./search { Finding, Search, placements_in }
import ./site { Site }
import ./site_csv
import ./site_file { SiteFile }
import ./sorter { Sortable, Sorter }
import ./spool { Record, Scratch, Spool, reads_back }

pub data WorstQuery {
  filter: Filter,
  shape: Shape,
  cap: Value?,
  placements: Int,
  lists_sites: Bool,
}

pub type Answer {
  pub readonly findings: List<Finding>,
  site_counts: List<Int>,
  listing: Spool<Listed>?,        // In the order of the findings, and then by id.
  stored: ProofOnly<List<Site>>,  // All the sites that the search read from the store.
}

// A site at the value that it counts for, and the index of the placement that takes it.
data Listed { placement: Int, site: Site }

Listed is Record {
  fn put(self, edit out: List<u8>) {
    @placement.put(edit out)
    @site.put(edit out)
  }

  fn get(block: [u8], edit at: Int) -> Listed {
    Listed { placement: Int.get(block, edit at), site: Site.get(block, edit at) }
  }
}

Listed is Sortable {
  fn is_before(self, other: Listed) -> Bool { @placement < other.placement }
  fn sort_all(edit records: [Listed]) { records.sort_by_int(listed => listed.placement) }
  fn footprint(self) -> Int { 8 + @site.footprint() }
}

fn note_site(edit stored: ProofOnly<List<Site>>, site: Site) {
  stored = proof_only(stored + [site])
}

// What a site adds to a total. The filter goes by its full value.
fn WorstQuery.counted_value(self, site: Site) -> Value { min(site.value, @cap else site.value) }

// What the insurer would be left to pay, if all the sites were lost in the rectangle at this
// corner.
spec fn WorstQuery.loss_at(self, sites: [Site], right: Int, top: Int) -> Int {
  sites.sum(site => {
    is_lost = @filter.is_passed_by(site) and covers(@shape, right, top, site.point())
    reinsured = if @cap is some(most) { max(site.value - most, 0) } else { 0 }
    if is_lost { site.value - reinsured } else { 0 }
  })
}

// Reads the store twice: once for the search, and once to list the sites.
pub fn WorstQuery.run(self, sites: SiteFile, scratch: Scratch) -> Answer {
  // The placements are the true maxima among the stored sites that pass the filter, for any budget.
  claim if succeeds and reads_back() {
    points = capped(points_passing(@filter, result.stored), @cap)
    is_right_answer(placements_in(result.findings), points, @shape, @placements)
  }

  // No rectangle could cost more than the first total, or cost anything if there's no placement.
  claim if succeeds and reads_back() and @placements >= 1 {
    highest = result.findings.first()?.placement.total else 0
    every right: Int {
      every top: Int { @loss_at(result.stored, right, top) <= highest }
    }
  }

  var search = Search(scratch, @shape)
  var stored: ProofOnly<List<Site>> = proof_only([])
  sites.each(site => {
    invariant search.shape == @shape
      and search.added == capped(points_passing(@filter, stored), @cap)

    note_site(edit stored, site)
    if @filter.admits(site) {
      search.add(Point { ..site.point(), value: @counted_value(site) })
    }
  })

  findings = search.run(@placements)

  var site_counts = List.filled(findings.size, 0), totals = List.filled(findings.size, 0)
  var listing = Sorter<Listed>(scratch)
  sites.each(site => {
    if not @filter.admits(site) { return }
    placement = placement_of(site, findings) else return
    value = @counted_value(site)
    site_counts[placement] += 1
    totals[placement] += value

    // The rows have to add up to the total, so they're capped too.
    if @lists_sites {
      listing.push(Listed { placement, site: Site { ..site, value } })
    }
  })

  if totals != findings.map(found => found.placement.total) {
    panic("the sites within a placement don't add up to the total that the sweep found")
  }

  Answer {
    findings,
    site_counts,
    listing: if @lists_sites { listing.finish() } else { none },
    stored: proof_only(stored),
  }
}

// A site belongs to the first placement that covers it.
fn placement_of(site: Site, findings: [Finding]) -> Int? {
  findings.find_where(found => found.placement.area.has(site.x, site.y))
}

pub fn Answer.write<E>(self, print: fn([u8]) fails E) {
  if @findings.is_empty() { print("no placement covers any value\n") }

  listing = @listing else {
    for index in 0..@findings.size { print(@heading(index)) }
    return
  }

  // Reading the rows twice also finds a damaged scratch file before part of a report is printed.
  if not @agrees_with(listing) {
    panic("the rows to be printed don't agree with their headings")
  }

  // Every placement has a site, so each gets its heading.
  var current: Int? = none
  for listed in listing.reader() {
    if current != listed.placement {
      if current is not none { print("\n") }
      print(@heading(listed.placement) + site_csv.header)
      current = listed.placement
    }

    print(site_csv.row_of(listed.site))
  }
}

// Whether each row is under its own placement just once, and they give the headings' numbers.
fn Answer.agrees_with(self, listing: Spool<Listed>) -> Bool {
  var site_counts = List.filled(@findings.size, 0), totals = List.filled(@findings.size, 0)
  var previous: Listed? = none
  for listed in listing.reader() {
    if placement_of(listed.site, @findings) != listed.placement { return false }
    if previous is some(above) and not listed.follows(above) { return false }
    site_counts[listed.placement] += 1
    totals[listed.placement] += listed.site.value
    previous = listed
  }

  site_counts == @site_counts and totals == @findings.map(found => found.placement.total)
}

fn Listed.follows(self, above: Listed) -> Bool {
  if @placement == above.placement {
    @site.id > above.site.id
  } else {
    @placement > above.placement
  }
}

fn Answer.heading(self, index: Int) -> Text {
  placement = @findings[index].placement
  area = placement.area
  position = "x {area.left} to {area.right}, y {area.bottom} to {area.top}"
  "placement {index + 1}: total {placement.total}, sites {@site_counts[index]}, {position}\n"
}
