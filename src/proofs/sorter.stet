part of sorter

spec fn are_in_order<T: Sortable>(runs: [Spool<T>]) -> Bool {
  every run in runs { is_in_order(run.records) }
}

spec fn times_in_runs<T>(runs: [Spool<T>], record: T) -> Int {
  runs.sum(run => run.records.count_of(record))
}

// How often the record is among the first `taken[source]` of each of the first `count` runs.
spec fn times_taken<T>(runs: [Spool<T>], taken: [Size], count: Int, record: T) -> Int {
  if not 0 < count <= min(runs.size, taken.size) { return 0 }
  records = runs[count - 1].records
  times_taken(runs, taken, count - 1, record)
    + records[..min(taken[count - 1], records.size)].count_of(record)
}

// The output is in order, has what the merge has returned, and can be followed by all the rest.
spec fn is_output_of<T: Sortable>(output: [T], runs: [Spool<T>], taken: [Size]) -> Bool {
  opaque

  taken.size == runs.size
    and is_in_order(output)
    and (every record: T {
      output.count_of(record) == times_taken(runs, taken, runs.size, record)
    })
    and every source, run in runs {
      if output.size > 0 and taken[source] < run.records.size {
        not run.records[taken[source]].is_before(output[output.size - 1])
      }
    }
}

proof fn one_more_is_taken<T>(runs: [Spool<T>], taken: [Size], source: Int, count: Int, record: T) {
  require 0 <= count <= runs.size, taken.size == runs.size
  require 0 <= source < runs.size, taken[source] < runs[source].size
  claim times_taken(runs, taken.with_item_at(source, taken[source] + 1), count, record)
    == times_taken(runs, taken, count, record)
      + if source < count and identical(runs[source].records[taken[source]], record) {
        1
      } else {
        0
      }

  decreases count

  if count > 0 { one_more_is_taken(runs, taken, source, count - 1, record) }
}

proof fn output_starts<T: Sortable>(runs: [Spool<T>], taken: [Size]) {
  require taken.size == runs.size, every count in taken { count == 0 }
  claim is_output_of([], runs, taken)
}

proof fn output_grows<T: Sortable>(
  output: [T],
  runs: [Spool<T>],
  taken: [Size],
  source: Int,
  next: T,
) {
  require are_in_order(runs), taken.size == runs.size, is_output_of(output, runs, taken)
  require 0 <= source < runs.size, identical(runs[source].records.get(taken[source]), next)
  require every other, run in runs {
    if run.records.get(taken[other]) is some(waiting) { not waiting.is_before(next) }
  }

  claim is_output_of(output + [next], runs, taken.with_item_at(source, taken[source] + 1))

  now_taken = taken.with_item_at(source, taken[source] + 1)
  prove every record: T {
    (output + [next]).count_of(record) == times_taken(runs, now_taken, runs.size, record)
  } by {
    one_more_is_taken(runs, taken, source, runs.size, record)
  }
}

proof fn output_ends<T: Sortable>(output: [T], runs: [Spool<T>], taken: [Size]) {
  require taken.size == runs.size, is_output_of(output, runs, taken)
  require every source, count in taken { count == runs[source].size }
  claim is_in_order(output)
  claim every record: T { output.count_of(record) == times_in_runs(runs, record) }
}
