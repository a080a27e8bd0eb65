import system { FakeDisk }
import ./samples { TinyBudget, roomy, scratch_with, spool_of }

with Fs, Disk, FileInfo, FileControl = FakeDisk.new()

const small_blocks = Budget { ..roomy, block_bytes: 16 }

test "each reader gets back what was pushed" (numbers: List<Int>, tiny: TinyBudget) {
  spool = spool_of(tiny.scratch(), numbers)
  var first = spool.reader(), second = spool.reader()
  for number in numbers { expect first.next() == number and second.next() == number }
  expect first.next() is none and spool.size == numbers.size
  expect io.list_names(".").is_empty()
}

test "only a spool that outgrows a block needs the disk" {
  Fs.free_bytes = 0
  var spool = spool_of(scratch_with(small_blocks), [1])
  expect spool.push(2) fails io.Error { reason: :full, .. }
}

test "a changed byte in the file is noticed" {
  spool = spool_of(scratch_with(small_blocks), [1, 2, 3, 4])
  file = try spool.file
  file.write_at(each(0..spool.end.offset), [0xff])
  expect spool.reader().list() fails blocks.Damaged { .. }
}
