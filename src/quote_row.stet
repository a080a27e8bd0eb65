// One row of a quote: what it says, when it's right, and how it's spilled and sorted.
import ./coverage { count_covered, is_worst_covering, value_covered }
import ./geometry { Placement, Point, Shape }
import ./site { Site }
import ./sorter { Sortable }
import ./spool { Record }

// The worst placement in the book that covers a proposed site.
pub data Row {
  site: Site,
  placement: Placement,
  today: Int,  // The value that the same rectangle covers today.
  sites: Int,  // How many of the book's sites it covers.
}

pub spec fn Row.is_right(self, book: [Point], today: [Point], shape: Shape) -> Bool {
  area = @placement.area
  is_worst_covering(@placement, @site.point(), book, shape)
    and @today == value_covered(today, shape, area.right, area.top)
    and @sites == count_covered(book, shape, area.right, area.top)
}

// Each proposed site has just one row, and there are no others.
pub spec fn are_rows_of(rows: [Row], proposed: [Site]) -> Bool {
  every site: Site {
    rows.count(row => row.site == site) == proposed.count_of(site)
  }
}

pub Row is Record {
  fn put(self, edit out: List<u8>) {
    @site.put(edit out)
    @placement.put(edit out)
    @today.put(edit out)
    @sites.put(edit out)
  }

  fn get(block: [u8], edit at: Int) -> Row {
    Row {
      site: Site.get(block, edit at),
      placement: Placement.get(block, edit at),
      today: Int.get(block, edit at),
      sites: Int.get(block, edit at),
    }
  }
}

pub Row is Sortable {
  fn is_before(self, other: Row) -> Bool { @site.id < other.site.id }
  fn sort_all(edit records: [Row]) { records.sort_by(row => row.site.id[..]) }

  // Beside its site, a row has seven numbers of 8 bytes: four edges, `total`, `today` and `sites`.
  fn footprint(self) -> Int { 7 * 8 + @site.footprint() }
}
