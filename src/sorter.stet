// A stable merge sort for more records than fit in memory.
import ./merge { Merge }
import ./spool { Record, Scratch, Spool }

pub trait Sortable: Record + Owned {
  is_before(self, other: Self) -> Bool

  // Sorts stably in the order of `is_before`, by whatever means is fastest for the type.
  sort_all(edit records: [Self])

  // Roughly how many bytes the record takes in a List.
  footprint(self) -> Int
}

Int is Sortable {
  fn is_before(self, other: Int) -> Bool { self < other }
  fn sort_all(edit records: [Int]) { records.sort_by_int(number => number) }
  fn footprint(self) -> Int { 8 }
}

pub spec fn is_in_order<T: Sortable>(records: [T]) -> Bool {
  every later in 0..records.size {
    every earlier in 0..later { not records[later].is_before(records[earlier]) }
  }
}

pub type Sorter<T> {
  scratch: Scratch,
  batch: List<T> = [],
  batch_bytes: Int = 0,
  runs: List<Spool<T>> = [],  // Each is sorted, and the oldest comes first.
  batches_saved: Int = 0,
}

pub fn Sorter.new<T>(scratch: Scratch) -> Sorter<T> { Sorter { scratch } }

pub fn Sorter.push<T: Sortable>(edit self, take record: T) {
  @batch_bytes += record.footprint()
  @batch.push(record)
  if @batch_bytes >= @scratch.budget.sort_bytes { @save_batch() }
}

pub fn Sorter.finish<T: Sortable>(take self) -> Spool<T> {
  if not @batch.is_empty() { @save_batch() }
  while @runs.size > 1 { @merge_newest_runs() }
  @runs.pop() else Spool<T>(@scratch)
}

fn Sorter.save_batch<T: Sortable>(edit self) {
  T.sort_all(edit @batch)
  var run = Spool<T>(@scratch)
  for record in @batch { run.push(record) }
  @runs.push(run)
  @batch.clear()
  @batch_bytes = 0

  // Runs are merged as a counter's digits carry, so that few files are ever open.
  @batches_saved += 1
  var count = @batches_saved
  while count % @scratch.budget.fan_out == 0 {
    @merge_newest_runs()
    count /= @scratch.budget.fan_out
  }
}

fn Sorter.merge_newest_runs<T: Sortable>(edit self) {
  newest = @runs.split_off(max(@runs.size - @scratch.budget.fan_out, 0))
  @runs.push(merged(@scratch, newest))
}

fn merged<T: Sortable>(scratch: Scratch, take runs: List<Spool<T>>) -> Spool<T> {
  // Long records make long blocks, and then fewer runs fit in memory side by side.
  if runs.size > 3 and runs.sum(run => run.longest_block) > scratch.budget.merge_bytes() {
    newer = runs.split_off(runs.size / 2)
    runs = [merged(scratch, runs), merged(scratch, newer)]
  }

  var output = Spool<T>(scratch), merge = Merge(runs)
  while merge.next() is some((_, record)) { output.push(record) }
  output
}
