// Why the worst of each row's worst is the worst in a whole box.
part of survey

// Each window that starts before `end` has its answer.
spec fn are_found_until(line: [Int], highests: [u16], span: Int, end: Int) -> Bool {
  every start, at in highests {
    if start < end { is_first_highest(line, at, start, start + span) }
  }
}

// Each window that starts from `first` to `middle` has the answer for its part up to `middle`.
spec fn are_half_found(line: [Int], highests: [u16], first: Int, middle: Int) -> Bool {
  every start, at in highests {
    if first <= start <= middle { is_first_highest(line, at, start, middle) }
  }
}

spec fn entry(lists: [List<u16>], outer: Int, inner: Int) -> Int {
  if 0 <= outer < lists.size and 0 <= inner < lists[outer].size { lists[outer][inner] } else { 0 }
}

// In this row of the boxes that start at this column, `at` is the worst column.
spec fn is_worst_column(chart: Chart, row: Int, column: Int, at: Int) -> Bool {
  column <= at <= column + chart.shape.width
    and every other in column..=column + chart.shape.width {
      (total, worst) = (chart.cell(other, row), chart.cell(at, row))
      total < worst or (total == worst and other >= at)
    }
}

// In the box that starts at this column and row, `at` is the row whose worst column is worst.
spec fn is_worst_row(chart: Chart, rights: [List<u16>], column: Int, row: Int, at: Int) -> Bool {
  row <= at <= row + chart.shape.height and every other in row..=row + chart.shape.height {
    total = chart.cell(entry(rights, other, column), other)
    worst = chart.cell(entry(rights, at, column), at)
    total < worst or (total == worst and other >= at)
  }
}

spec fn are_worst_columns(chart: Chart, rights: [List<u16>]) -> Bool {
  every row in 0..rights.size {
    every column in 0..chart.patch.columns - chart.shape.width {
      is_worst_column(chart, row, column, entry(rights, row, column))
    }
  }
}

spec fn are_worst_rows(chart: Chart, rights: [List<u16>], tops: [List<u16>]) -> Bool {
  every column in 0..tops.size {
    every row in 0..chart.patch.rows - chart.shape.height {
      is_worst_row(chart, rights, column, row, entry(tops, column, row))
    }
  }
}
