// The file that holds a store's sites.
//
// It has a signature, then blocks of sites in the order of their ids, and then an empty block, so
// that a file that was cut short can't pass for a smaller one. It's only ever replaced whole, and a
// reader that has it open goes on seeing the version that it opened.
import bytes
import io
import ./blocks { Damaged, Position }
import ./site { Site }

pub const file_name = "sites"
const signature = "crowded sites 1\n"
const first_block = Position { offset: signature.size }

pub fn path_in(folder: Path) -> Path { "{folder}/{file_name}" }

pub data TooMuchValue {}

pub TooMuchValue is Shown {
  fn text(self) -> LogLine {
    "the sites' values would add up to more than {Int.max_value()}"
  }
}

// Gives `add` the bytes of a file with the sites that `fill` passes on. Their total has to fit in
// an Int, so that no sum in a search can overflow.
pub fn write<E>(
  add: fn([u8]) fails io.Error,
  block_bytes: Int = 64 * 1024,
  fill: fn(fn(Site) fails TooMuchValue | io.Error) fails E | TooMuchValue | io.Error,
) {
  var position = first_block, block = List<u8>(), total = 0
  add(signature)
  fill(site => {
    total = total.checked_add(site.value) else fail TooMuchValue {}
    if block.size >= block_bytes { write_block(edit position, edit block, add) }
    bytes.encode_to(site, edit block)
  })

  if not block.is_empty() { write_block(edit position, edit block, add) }
  add(position.header_for([]))
}

fn write_block(edit position: Position, edit block: List<u8>, add: fn([u8]) fails io.Error) {
  add(position.header_for(block))
  add(block)
  block.clear()
}

// Every pass has to arrive at the end that the file had when it was opened. That notices another
// version being written over it, as when a backup is restored with cp.
pub type SiteFile { file: io.File, end: Position }

// Returns none if the folder has no such file.
pub fn open(folder: Path) -> SiteFile? {
  file = io.open(path_in(folder)) catch io.Error { reason: :missing, .. } { return none }
  start = file.read_exact(0, signature.size) else fail Damaged { file: file.name }
  if start != signature.bytes { fail Damaged { file: file.name } }
  SiteFile { end: Position.at_end_of(file), file }
}

// Whether the name leads to this very file, and nothing else has been copied over it.
pub fn SiteFile.is_still_at(self, folder: io.Folder, name: Str) -> Bool {
  seen = @file.stat()
  end = Position.at_end_of(@file) catch Damaged(_) { return false }
  end == @end and folder.stat(name) == seen
}

// Visits the sites in the order of their ids. It may visit some before it comes upon damage.
pub fn SiteFile.each<E>(self, visit: fn(Site) fails E) {
  @each_block(block => {
    var at = 0
    while at < block.size {
      visit(bytes.try_decode_at<Site>(block, edit at) else fail Damaged { file: @file.name })
    }
  })
}

// Fails if any checksum is wrong.
pub fn SiteFile.verify(self) {
  @each_block(_ => {})
}

fn SiteFile.each_block<E>(self, visit: fn([u8]) fails E) {
  var position = first_block, block = List<u8>()
  loop {
    position.read(@file, @end.offset, edit block)
    if block.is_empty() { break }
    visit(block)
  }

  if position != @end { fail Damaged { file: @file.name } }
}
