// Lists that move to disk as they grow, and are read back in order.
import file_changes
import io
import ./blocks
import ./budget { Budget }

// What a spool can hold. `get` reads only what `put` wrote in this run, after its checksum passed.
pub trait Record {
  put(self, edit out: List<u8>)
  get(block: [u8], edit at: Int) -> Self
}

Int is Record {
  fn put(self, edit out: List<u8>) { out.put_le_i64(self) }

  fn get(block: [u8], edit at: Int) -> Int {
    at += 8
    Int.wrap(block.load_le64(at - 8))
  }
}

// Where spools keep their files, and how much may stay in memory.
pub data Scratch { folder: Path, budget: Budget }

// The file has no name, so it goes away when the spool is dropped or the program is killed.
pub type Spool<T> {
  scratch: Scratch,
  file: io.File? = none,
  end: blocks.Position = blocks.Position {},
  tail: List<u8> = [],  // The records that come after the file's.
  pub readonly size: Size = 0,
  pub readonly longest_block: Size = 0,                       // A reader holds one block at a time.
  pub readonly records: ProofOnly<List<T>> = proof_only([]),  // All that were pushed.
}
  claim @records.size == @size

pub fn Spool.new<T>(scratch: Scratch) -> Spool<T> {
  claim result.records.is_empty()

  Spool { scratch }
}

pub fn Spool.push<T: Record>(edit self, record: T) {
  claim if succeeds { identical(@records, old @records + [record]) }

  record.put(edit @tail)
  @size += 1
  @records = proof_only(@records + [record])
  if @tail.size >= @scratch.budget.block_bytes { @spill() }
}

fn Spool.spill(edit self) {
  if @file is none { @file = file_changes.create_unnamed(@scratch.folder) }
  file = @file else panic("the file was just made")
  start = @end.offset
  header = @end.header_for(@tail)
  file.write_at(start, header)
  file.write_at(start + header.size, @tail)
  @longest_block = max(@longest_block, @tail.size)

  // Many spools may be waiting to be merged, so they don't keep the room that a long record took.
  if @tail.size / 2 > @scratch.budget.block_bytes { @tail = List<u8>() } else { @tail.clear() }
}

// Reads a spool from its start. Several readers can read one spool at their own pace.
pub type Reader<T> {
  spool: read Spool<T>,
  position: blocks.Position = blocks.Position {},
  block: List<u8> = [],
  at: Int = 0,
  unread: Size,
}
  claim @unread <= @spool.size

pub spec fn Reader.records(self) -> [T] { @spool.records }

// How many of them it has returned.
pub spec fn Reader.done(self) -> Int { @spool.size - @unread }

// `next` was its last result: the record at this index, or none if that's the end.
pub spec fn Reader.has_peeked(self, index: Int, next: T?) -> Bool {
  0 <= index <= @records().size
    and @done() == min(index + 1, @records().size)
    and identical(next, @records().get(index))
}

pub fn Spool.reader(self) -> Reader<T> {
  claim identical(result.records(), @records) and result.done() == 0

  Reader { spool: self, unread: @size }
}

// Every record read so far was the one that was pushed in its place. A proof can't know that of a
// disk, so this is the condition of every claim about spilled data. Checksums and tests back it up.
pub spec fn reads_back() -> Bool {
  every note_read(is_right) returned _ { is_right }
}

fn note_read(_is_right: ProofOnly<Bool>) {}

pub Reader<T: Record + Owned> is Iterator {
  fn next(edit self) -> T? fails blocks.Damaged | io.Error {
    spec index = (old self).done()
    claim identical(@records(), (old self).records())
    claim if succeeds { (result is none) == (index == @records().size) }
    claim if succeeds { @done() == min(index + 1, @records().size) }
    claim if succeeds and reads_back() and result is some(record) {
      identical(record, @records()[index])
    }

    // Only a wrong record makes that condition false, or else the claims that have it would be
    // empty.
    claim if succeeds and not reads_back() {
      result is some(record) and not identical(record, @records()[index])
    }

    if @unread == 0 { return none }
    if @at == @block.size { @load_block() }
    record = T.get(@block, edit @at)
    note_read(proof_only(identical(record, @records()[@done()])))
    @unread -= 1
    record
  }
}

// Reads all the records into memory.
pub fn Spool.list<T: Record + Owned>(self) -> List<T> {
  claim if succeeds and reads_back() { identical(result, @records) }

  var records = List<T>()
  for record in @reader() {
    invariant if reads_back() { identical(records, @records[.._rest.done()]) }

    records.push(record)
  }

  records
}

fn Reader.load_block(edit self) {
  if @spool.file is some(file) and @position.offset < @spool.end.offset {
    @position.read(file, @spool.end.offset, edit @block)
  } else {
    @block = @spool.tail
  }

  @at = 0
}
