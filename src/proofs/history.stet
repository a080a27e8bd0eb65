part of history

// The first `count` levels are at or below the height `since`, and no other is below `until`.
spec fn is_taken_up_to(levels: [Level], count: Int, since: Int, until: Int) -> Bool {
  0 <= count <= levels.size and every index, level in levels {
    if index < count { level.top <= since } else { level.top >= until }
  }
}

spec fn summary_after(levels: [Level], empty: Summary, count: Int) -> Summary {
  if 0 < count <= levels.size { levels[count - 1].summary } else { empty }
}

proof fn last_taken_holds(levels: [Level], empty: Summary, count: Int, top: Int) {
  require is_taken_up_to(levels, count, top, top + 1)
  claim summary_at(levels, empty, top) == summary_after(levels, empty, count)
  decreases levels.size

  if count < levels.size {
    last_taken_holds(levels[..levels.size - 1], empty, count, top)
  }
}

// The row has the latest level that was taken from each strip.
spec fn is_latest(
  row: [Summary],
  first_columns: [Int],
  saved: [Spool<Level>],
  taken: [Size],
) -> Bool {
  row.size == first_columns.size
    and row.size == saved.size
    and row.size == taken.size
    and every index, stretch in row {
      stretch == summary_after(
        saved[index].records,
        Summary.of_column(first_columns[index], 0),
        taken[index],
      )
    }
}

spec fn are_taken_up_to(saved: [Spool<Level>], taken: [Size], since: Int, until: Int) -> Bool {
  taken.size == saved.size
    and every index, levels in saved { is_taken_up_to(levels.records, taken[index], since, until) }
}

spec fn History.joins_below(self, first_columns: [Int], saved: [Spool<Level>], limit: Int) -> Bool {
  every top: Int {
    if top < limit { joins(@at(top), row_at(first_columns, saved, top)) }
  }
}

proof fn row_lasts(
  history: History,
  row: [Summary],
  first_columns: [Int],
  saved: [Spool<Level>],
  taken: [Size],
  until: Int,
) {
  require is_latest(row, first_columns, saved, taken),
    are_taken_up_to(saved, taken, history.latest.top, until)
  require joins(history.latest.summary, row),
    history.joins_below(first_columns, saved, history.latest.top)
  claim history.joins_below(first_columns, saved, until)

  prove every top: Int {
    if history.latest.top <= top < until { row_at(first_columns, saved, top) == row }
  } by {
    prove every index, stretch in row { row_at(first_columns, saved, top)[index] == stretch } by {
      last_taken_holds(
        saved[index].records,
        Summary.of_column(first_columns[index], 0),
        taken[index],
        top,
      )
    }
  }
}

pub proof fn summary_is_from_below(levels: [Level], empty: Summary, top: Int) {
  spec summary = summary_at(levels, empty, top)

  require are_rising(levels)

  claim summary == empty or any level in levels { level.top <= top and level.summary == summary }
  claim every level in levels {
    if level.top == top { level.summary == summary }
  }

  decreases levels.size

  if levels.size > 0 { summary_is_from_below(levels[..levels.size - 1], empty, top) }
}
