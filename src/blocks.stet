// The framing that the store and the scratch files share.
//
// A block is its payload's size (8 bytes), a CRC-32C of that size, a CRC-32C of the payload, and
// the payload. Each payload's checksum goes on from the one before it, so a block that's lost,
// repeated or moved is noticed too.
import crc
import io

const header_size = 16

pub data Damaged { file: Text }

pub Damaged is Shown {
  fn text(self) -> LogLine { "{@file} is damaged" }
}

// A position between two blocks of a file.
pub data Position { offset: Size = 0, checksum: u32 = 0 }

// The end of a file whose last block is empty. That block's checksum stands for all the payloads.
pub fn Position.at_end_of(file: io.File) -> Position {
  size = file.size()
  if size < header_size { fail Damaged { file: file.name } }
  header = file.read_exact(size - header_size, header_size) else fail Damaged { file: file.name }
  Position { offset: size, checksum: header.load_le32(12) }
}

// Returns the header that goes before this payload, and moves past the block.
pub fn Position.header_for(edit self, payload: [u8]) -> List<u8> {
  @checksum = crc.crc32c(@checksum, payload)
  @offset += header_size + payload.size
  var header = List<u8>()
  header.put_le64(u64(payload.size))
  header.put_le32(crc.crc32c(0, header))
  header.put_le32(@checksum)
  header
}

// Reads the next block's payload, and moves past it. The file's blocks stop at the offset `end`.
pub fn Position.read(edit self, file: io.File, end: Size, edit payload: List<u8>) {
  header = file.read_exact(@offset, header_size) else fail Damaged { file: file.name }

  // A damaged size could ask for as much memory as the file is long.
  if crc.crc32c(0, header[..8]) != header.load_le32(8) { fail Damaged { file: file.name } }
  start = @offset + header_size
  size = Size.of(header.load_le64(0)) else fail Damaged { file: file.name }
  if size > end - start { fail Damaged { file: file.name } }

  payload.truncate(size)
  payload.grow_to(size, 0)
  if file.read_at(start, edit payload) < size { fail Damaged { file: file.name } }
  checksum = crc.crc32c(@checksum, payload)
  if checksum != header.load_le32(12) { fail Damaged { file: file.name } }
  self = Position { offset: start + size, checksum }
}
