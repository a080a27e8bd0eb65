import system { FakeDisk }
import ./budget { Budget }
import ./samples { TinyBudget, roomy, scratch_with }

with Fs, Disk, FileInfo, FileControl = FakeDisk.new()

// Sorted by its key alone, so that the tag shows whether ties kept their order.
data Tagged { key: Int, tag: Int }

Tagged is Record {
  fn put(self, edit out: List<u8>) {
    @key.put(edit out)
    @tag.put(edit out)
  }

  fn get(block: [u8], edit at: Int) -> Tagged {
    Tagged { key: Int.get(block, edit at), tag: Int.get(block, edit at) }
  }
}

Tagged is Sortable {
  fn is_before(self, other: Tagged) -> Bool { @key < other.key }
  fn sort_all(edit records: [Tagged]) { records.sort_by_int(record => record.key) }
  fn footprint(self) -> Int { 16 }
}

test "numbers come out sorted" (numbers: List<Int>, tiny: TinyBudget) {
  var sorter = Sorter<Int>(tiny.scratch())
  for number in numbers { sorter.push(number) }
  expect sorter.finish().reader().list() == numbers.sorted()
}

test "ties keep their order" (keys: List<u8>, tiny: TinyBudget) {
  records = List.filled_by(keys.size, tag => Tagged { key: keys[tag] % 4, tag })
  var sorter = Sorter<Tagged>(tiny.scratch())
  for record in records { sorter.push(record) }
  expect sorter.finish().reader().list() == records.sorted_by(record => record.key)
}

test "a long sort keeps few runs open" {
  limits = Budget { ..roomy, fan_out: 3, sort_bytes: 8 }
  var sorter = Sorter<Int>(scratch_with(limits))
  for number in reverse 0..242 {
    sorter.push(number)
    expect sorter.runs.size <= 10  // At most two runs of each size from 1 to 81.
  }

  expect sorter.finish().reader().list() == List.filled_by(242, number => number)
}
