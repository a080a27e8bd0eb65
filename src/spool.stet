// Lists that move to disk as they grow, and are read back in order.
import file_changes
import io
import ./blocks
import ./budget { Budget }

// What a spool can hold. `get` reads only what `put` wrote in this run, after its checksum passed.
pub trait Record {
  put(self, edit out: List<u8>)
  get(block: [u8], edit at: Int) -> Self
}

Int is Record {
  fn put(self, edit out: List<u8>) { out.put_le_i64(self) }

  fn get(block: [u8], edit at: Int) -> Int {
    at += 8
    Int.wrap(block.load_le64(at - 8))
  }
}

// Where spools keep their files, and how much may stay in memory.
pub data Scratch { folder: Path, budget: Budget }

// The file has no name, so it goes away when the spool is dropped or the program is killed.
pub type Spool<T> {
  scratch: Scratch,
  file: io.File? = none,
  end: blocks.Position = blocks.Position {},
  tail: List<u8> = [],  // The records that come after the file's.
  pub readonly size: Size = 0,
  pub readonly longest_block: Size = 0,  // A reader holds one block at a time.
}

pub fn Spool.new<T>(scratch: Scratch) -> Spool<T> { Spool { scratch } }

pub fn Spool.push<T: Record>(edit self, record: T) {
  record.put(edit @tail)
  @size += 1
  if @tail.size >= @scratch.budget.block_bytes { @spill() }
}

fn Spool.spill(edit self) {
  if @file is none { @file = file_changes.create_unnamed(@scratch.folder) }
  file = @file else panic("the file was just made")
  start = @end.offset
  header = @end.header_for(@tail)
  file.write_at(start, header)
  file.write_at(start + header.size, @tail)
  @longest_block = max(@longest_block, @tail.size)

  // Many spools may be waiting to be merged, so they don't keep the room that a long record took.
  if @tail.size / 2 > @scratch.budget.block_bytes { @tail = List<u8>() } else { @tail.clear() }
}

// Reads a spool from its start. Several readers can read one spool at their own pace.
pub type Reader<T> {
  spool: read Spool<T>,
  position: blocks.Position = blocks.Position {},
  block: List<u8> = [],
  at: Int = 0,
  unread: Size,
}

pub fn Spool.reader(self) -> Reader<T> { Reader { spool: self, unread: @size } }

pub Reader<T: Record + Owned> is Iterator {
  fn next(edit self) -> T? fails blocks.Damaged | io.Error {
    if @unread == 0 { return none }
    if @at == @block.size { @load_block() }
    @unread -= 1
    T.get(@block, edit @at)
  }
}

fn Reader.load_block(edit self) {
  if @spool.file is some(file) and @position.offset < @spool.end.offset {
    @position.read(file, @spool.end.offset, edit @block)
  } else {
    @block = @spool.tail
  }

  @at = 0
}
