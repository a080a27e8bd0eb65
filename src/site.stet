// An insured site, as the store keeps it.
import bytes { Bytes }
import ./geometry { Coordinate, Point, Value }
import ./sorter { Sortable }
import ./spool { Record }

pub type Id = Text where not it.is_empty()

pub data Site { id: Id, x: Coordinate, y: Coordinate, value: Value, kind: Text }

pub Site is Bytes { is_saved = true }

pub fn Site.point(self) -> Point { Point { x: @x, y: @y, value: @value } }

pub Site is Record {
  fn put(self, edit out: List<u8>) { bytes.encode_to(self, edit out) }

  fn get(block: [u8], edit at: Int) -> Site {
    bytes.try_decode_at<Site>(block, edit at) else panic("this run wrote a site here")
  }
}

// Three numbers take 8 bytes each, and two texts take 24 each, apart from their characters.
const field_bytes = 3 * 8 + 2 * 24

// An allowance for what the allocator adds to a text's characters, as it rounds their size up.
const text_overhead_bytes = 20

pub Site is Sortable {
  fn is_before(self, other: Site) -> Bool { @id < other.id }
  fn sort_all(edit records: [Site]) { records.sort_by(site => site.id[..]) }
  fn footprint(self) -> Int {
    field_bytes + 2 * text_overhead_bytes + @id.size + @kind.size
  }
}
