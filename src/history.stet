// Saves how a strip's summary changes as the rectangle moves up, and merges what strips have saved.
part proofs/history

import ./merge { Merge }
import ./peaks { Summary, Tree, describes }
import ./sorter { Sortable }
import ./spool { Record, Scratch, Spool, reads_back }

// A strip's summary while the rectangle's top edge is at `top`, or above it until the next level.
pub data Level { top: Int, summary: Summary }

pub spec fn are_rising(levels: [Level]) -> Bool {
  every later in 0..levels.size {
    every earlier in 0..later { levels[earlier].top < levels[later].top }
  }
}

// What some saved levels say of a height. Below them all, the strip is empty.
pub spec fn summary_at(levels: [Level], empty: Summary, top: Int) -> Summary {
  highest = levels.last() else return empty
  if highest.top <= top {
    highest.summary
  } else {
    summary_at(levels[..levels.size - 1], empty, top)
  }
}

// Saves a strip's levels. It keeps only the last summary at each height, since the earlier ones
// have some of that height's changes missing, and only if that differs from the one below.
pub type History {
  levels: Spool<Level>,
  saved: Summary,
  pub readonly latest: Level,
  pub readonly empty: ProofOnly<Summary>,
}

// This holds for as long as heights are noted in order.
pub spec fn History.is_valid(self) -> Bool {
  are_rising(@levels.records)
    and (every level in @levels.records { level.top < @latest.top })
    and @saved == (@levels.records.last()?.summary else @empty)
}

pub spec fn History.at(self, top: Int) -> Summary {
  if top >= @latest.top { @latest.summary } else { summary_at(@levels.records, @empty, top) }
}

pub fn History.new(scratch: Scratch, empty: Summary) -> History {
  claim result.is_valid() and result.empty == empty
  claim every top: Int { result.at(top) == empty }
  claim result.latest == Level { top: Int.min_value(), summary: empty }

  History {
    levels: Spool<Level>(scratch),
    saved: empty,
    latest: Level { top: Int.min_value(), summary: empty },
    empty: proof_only(empty),
  }
}

pub fn History.note(edit self, top: Int, summary: Summary) {
  claim if succeeds { @latest == Level { top, summary } and @empty == old @empty }
  claim if succeeds and (old self).is_valid() and top >= old @latest.top {
    @is_valid() and every lower: Int {
      if lower < top { @at(lower) == (old self).at(lower) }
    }
  }

  if top != @latest.top { @save_latest() }
  @latest = Level { top, summary }
}

fn History.save_latest(edit self) {
  if @latest.summary == @saved { return }
  @levels.push(@latest)
  @saved = @latest.summary
}

pub fn History.finish(take self) -> Spool<Level> {
  claim if succeeds and (old self).is_valid() {
    are_rising(result.records) and every top: Int {
      summary_at(result.records, old @empty, top) == (old self).at(top)
    }
  }

  @save_latest()
  take @levels
}

// What each strip's levels say of a height.
pub spec fn row_at(first_columns: [Int], saved: [Spool<Level>], top: Int) -> [Summary] {
  range_list(0, min(first_columns.size, saved.size)).map(index => {
    summary_at(saved[index].records, Summary.of_column(first_columns[index], 0), top)
  })
}

// The summary describes the row, unless that ends above its own peak, which no real strip does.
pub spec fn joins(summary: Summary, row: [Summary]) -> Bool {
  opaque

  if row.last() is some(last) and last.peak >= last.sum { describes(summary, row) }
}

pub spec fn is_merger_of(levels: [Level], first_columns: [Int], saved: [Spool<Level>]) -> Bool {
  first = first_columns.first() else return false
  are_rising(levels) and every top: Int {
    joins(summary_at(levels, Summary.of_column(first, 0), top), row_at(first_columns, saved, top))
  }
}

// Returns the levels of neighboring strips, taken as one.
pub fn merge_levels(scratch: Scratch, first_columns: [Int], saved: [Spool<Level>]) -> Spool<Level> {
  spec all_rise = every levels in saved { are_rising(levels.records) }
  proved require first_columns.size == saved.size
  claim if succeeds and reads_back() and all_rise {
    is_merger_of(result.records, first_columns, saved)
  }

  var tree = Tree(first_columns), history = History(scratch, tree.summary())
  proof peaks.zeros_peak_at_once(history.empty, tree.stretches())
  var merge = Merge(saved)
  spec var taken = merge.taken
  while merge.next() is some((index, level)) {
    spec is_sound = reads_back() and all_rise
    spec latest = history.latest

    invariant identical(merge.spools, saved) and taken == merge.taken
    invariant if reads_back() { merge.is_valid() }
    invariant if reads_back() { is_latest(tree.stretches(), first_columns, saved, taken) }
    invariant if is_sound { are_taken_up_to(saved, taken, latest.top, latest.top) }
    invariant if is_sound { history.is_valid() }
    invariant if is_sound { history.joins_below(first_columns, saved, latest.top) }

    proof if reads_back() and all_rise {
      prove level.top >= history.latest.top
      row_lasts(history, tree.stretches(), first_columns, saved, taken, level.top)
    }

    spec taken = merge.taken
    tree.set(index, level.summary)
    history.note(level.top, tree.summary())
  }

  proof if reads_back() and all_rise {
    row_lasts(history, tree.stretches(), first_columns, saved, taken, Int.max_value() + 1)
  }

  history.finish()
}

pub Level is Record {
  fn put(self, edit out: List<u8>) {
    for number in [@top, @summary.sum, @summary.peak, @summary.column] { number.put(edit out) }
  }

  fn get(block: [u8], edit at: Int) -> Level {
    top = Int.get(block, edit at)
    sum = Int.get(block, edit at)
    peak = Int.get(block, edit at)
    Level { top, summary: Summary { sum, peak, column: Int.get(block, edit at) } }
  }
}

pub Level is Sortable {
  fn is_before(self, other: Level) -> Bool { @top < other.top }
  fn sort_all(edit records: [Level]) { records.sort_by_int(level => level.top) }
  fn footprint(self) -> Int { 32 }
}
