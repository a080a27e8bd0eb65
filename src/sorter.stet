// A stable merge sort for more records than fit in memory.
part proofs/sorter

import ./merge { Merge }
import ./spool { Record, Scratch, Spool, reads_back }

pub trait Sortable: Record + Owned {
  is_before(self, other: Self) -> Bool

  // Sorts stably in the order of `is_before`, by whatever means is fastest for the type.
  sort_all(edit records: [Self])
    claim is_in_order(records) and is_permutation(records, old records)

  // Roughly how many bytes the record takes in a List.
  footprint(self) -> Int
}

Int is Sortable {
  fn is_before(self, other: Int) -> Bool { self < other }
  fn sort_all(edit records: [Int]) { records.sort_by_int(number => number) }
  fn footprint(self) -> Int { 8 }
}

pub spec fn is_in_order<T: Sortable>(records: [T]) -> Bool {
  every later in 0..records.size {
    every earlier in 0..later { not records[later].is_before(records[earlier]) }
  }
}

pub type Sorter<T> {
  scratch: Scratch,
  batch: List<T> = [],
  batch_bytes: Int = 0,
  runs: List<Spool<T>> = [],  // Each is sorted, and the oldest comes first.
  batches_saved: Int = 0,
  pub readonly records: ProofOnly<List<T>> = proof_only([]),  // All that were pushed.
}

// This holds for as long as the spools read back.
pub spec fn Sorter.is_valid<T: Sortable>(self) -> Bool {
  are_in_order(@runs) and every record: T {
    times_in_runs(@runs, record) + @batch.count_of(record) == @records.count_of(record)
  }
}

pub fn Sorter.new<T: Sortable>(scratch: Scratch) -> Sorter<T> {
  claim result.is_valid() and result.records.is_empty()

  Sorter { scratch }
}

pub fn Sorter.push<T: Sortable>(edit self, take record: T) {
  claim identical(@records, old @records + [record])
  claim if succeeds and reads_back() and (old self).is_valid() { @is_valid() }

  @records = proof_only(@records + [record])
  @batch_bytes += record.footprint()
  @batch.push(record)
  if @batch_bytes >= @scratch.budget.sort_bytes { @save_batch() }
}

pub fn Sorter.finish<T: Sortable>(take self) -> Spool<T> {
  // The records come out in order, with none lost or repeated.
  claim if succeeds and reads_back() and (old self).is_valid() {
    is_in_order(result.records) and is_permutation(result.records, old @records)
  }

  if not @batch.is_empty() { @save_batch() }
  while @runs.size > 1 {
    invariant if reads_back() and (old self).is_valid() { @is_valid() }

    @merge_newest_runs()
  }

  @runs.pop() else Spool<T>(@scratch)
}

fn Sorter.save_batch<T: Sortable>(edit self) {
  claim identical(@records, old @records)
  claim if succeeds { @batch.is_empty() }
  claim if succeeds and reads_back() and (old self).is_valid() { @is_valid() }

  T.sort_all(edit @batch)
  var run = Spool<T>(@scratch)
  for record in @batch { run.push(record) }
  @runs.push(run)
  @batch.clear()
  @batch_bytes = 0

  // Runs are merged as a counter's digits carry, so that few files are ever open.
  @batches_saved += 1
  var count = @batches_saved
  while count % @scratch.budget.fan_out == 0 {
    invariant identical(@records, old @records) and @batch.is_empty()

    @merge_newest_runs()
    count /= @scratch.budget.fan_out
  }
}

fn Sorter.merge_newest_runs<T: Sortable>(edit self) {
  claim identical(@records, old @records) and identical(@batch, old @batch)
  claim if succeeds and reads_back() and (old self).is_valid() { @is_valid() }

  newest = @runs.split_off(max(@runs.size - @scratch.budget.fan_out, 0))
  @runs.push(merged(@scratch, newest))
}

fn merged<T: Sortable>(scratch: Scratch, take runs: List<Spool<T>>) -> Spool<T> {
  claim if succeeds and reads_back() and are_in_order(runs) {
    is_in_order(result.records) and every record: T {
      result.records.count_of(record) == times_in_runs(runs, record)
    }
  }

  // Long records make long blocks, and then fewer runs fit in memory side by side.
  if runs.size > 3 and runs.sum(run => run.longest_block) > scratch.budget.merge_bytes() {
    newer = runs.split_off(runs.size / 2)
    runs = [merged(scratch, runs), merged(scratch, newer)]
  }

  var output = Spool<T>(scratch), merge = Merge(runs)
  proof output_starts(runs, merge.taken)
  spec var taken = merge.taken
  while merge.next() is some((_source, record)) {
    invariant identical(merge.spools, runs) and taken == merge.taken
    invariant if reads_back() { merge.is_valid() and taken.size == runs.size }
    invariant if reads_back() and are_in_order(runs) { is_output_of(output.records, runs, taken) }

    proof if reads_back() and are_in_order(runs) {
      output_grows(output.records, runs, taken, _source, record)
    }

    spec taken = merge.taken
    output.push(record)
  }

  proof if reads_back() and are_in_order(runs) { output_ends(output.records, runs, taken) }
  output
}
