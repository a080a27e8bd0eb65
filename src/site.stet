// An insured site, as the store keeps it.
import bytes { Bytes }
import ./geometry { Coordinate, Point, Value }
import ./sorter { Sortable }
import ./spool { Record }

pub type Id = Text where not it.is_empty()

pub data Site { id: Id, x: Coordinate, y: Coordinate, value: Value, kind: Text }

pub Site is Bytes { is_saved = true }

pub fn Site.point(self) -> Point { Point { x: @x, y: @y, value: @value } }

pub Site is Record {
  fn put(self, edit out: List<u8>) { bytes.encode_to(self, edit out) }

  fn get(block: [u8], edit at: Int) -> Site {
    bytes.try_decode_at<Site>(block, edit at) else panic("this run wrote a site here")
  }
}

pub Site is Sortable {
  fn is_before(self, other: Site) -> Bool { @id < other.id }
  fn sort_all(edit records: [Site]) { records.sort_by(site => site.id[..]) }
  fn footprint(self) -> Int { 112 + @id.size + @kind.size }
}
