// Why merging the parts' levels gives the whole strip's, across the borders between them.
part of sweep

// A part has every point that makes a difference within it.
proof fn part_has_its_gains(span: Span, part: Strip, x: Int, top: Int) {
  require part.points.records == with_steps_between(span.points, span.shape, part.after, part.end())
  require part.has(x)
  claim part.span(span.shape).gain(x, top) == span.gain(x, top) - span.gain(part.after, top)
}

// The part's summary, in terms of the whole strip's gains and columns.
spec fn Span.has_stretch(self, part: Strip, top: Int, stretch: Summary) -> Bool {
  carried = @gain(part.after, top)
  carried + stretch.sum == @gain(part.end(), top)
    and stretch.peak >= stretch.sum
    and @columns.has(stretch.column)
    and part.has(stretch.column)
    and carried + stretch.peak == @gain(stretch.column, top)
    and every x in @columns {
      if part.has(x) {
        @gain(x, top) + (if x < stretch.column { 1 } else { 0 }) <= carried + stretch.peak
      }
    }
}

spec fn Span.has_row(self, parts: [Strip], top: Int, row: [Summary]) -> Bool {
  row.size == parts.size and every index, part in parts { @has_stretch(part, top, row[index]) }
}

proof fn summary_is_stretch(span: Span, part: Strip, top: Int, summary: Summary) {
  require part.points.records == with_steps_between(span.points, span.shape, part.after, part.end())
  require is_stretch_of(span.columns, part.after, part.columns.records)
  require part.span(span.shape).has_summary(top, summary)
  claim span.has_stretch(part, top, summary)

  prove part.columns.records.has(part.end())
  prove every x in part.columns.records {
    part.span(span.shape).gain(x, top) == span.gain(x, top) - span.gain(part.after, top)
  } by {
    part_has_its_gains(span, part, x, top)
  }
}

// The running total at a border is the gain there.
proof fn sums_carry_over(span: Span, parts: [Strip], top: Int, row: [Summary], count: Int) {
  require are_side_by_side(span.after, parts), 0 <= count <= parts.size, row.size == parts.size
  require every index, part in parts {
    row[index].sum == span.gain(part.end(), top) - span.gain(part.after, top)
  }

  claim row[..count].sum(stretch => stretch.sum) == span.gain(border(span.after, parts, count), top)
  decreases count

  if count > 0 { sums_carry_over(span, parts, top, row, count - 1) }
}

proof fn stretches_give_summary(
  span: Span,
  parts: [Strip],
  top: Int,
  row: [Summary],
  summary: Summary,
) {
  require are_side_by_side(span.after, parts), border(span.after, parts, parts.size) == span.end()
  require every x in span.columns { span.after < x <= span.end() }
  require span.has_row(parts, top, row), describes(summary, row)
  claim span.has_summary(top, summary)

  // Each part's peak is raised by all that the parts to its left have gained.
  prove every index, part in parts {
    peak_in(row, index) == span.gain(part.after, top) + row[index].peak
  } by {
    // Their sums add up to the gain at its border.
    sums_carry_over(span, parts, top, row, index)
  }

  prove every x in span.columns {
    span.gain(x, top) + (if x < summary.column { 1 } else { 0 }) <= summary.peak
  } by {
    falls_in_one_part(span.after, parts, parts.size, x)
    prove any part in parts { part.has(x) }
  }
}

proof fn parts_give_levels(
  span: Span,
  parts: [Strip],
  first_columns: [Int],
  saved: [Spool<Level>],
  levels: [Level],
) {
  require span.is_valid(), span.is_divided_into(parts)
  require are_swept(parts, span.shape, first_columns, saved), saved.size == parts.size
  require is_merger_of(levels, first_columns, saved)
  claim span.has_levels(levels)

  prove parts[0].columns.records.has(span.columns[0])
  prove span.columns.has(parts[0].columns.records[0])

  empty = Summary.of_column(span.columns[0], 0)
  prove every top: Int { span.has_summary(top, summary_at(levels, empty, top)) } by {
    row = row_at(first_columns, saved, top)
    prove every index, part in parts { span.has_stretch(part, top, row[index]) } by {
      summary_is_stretch(span, part, top, row[index])
    }

    stretches_give_summary(span, parts, top, row, summary_at(levels, empty, top))
  }
}

// These are the first columns and the levels of the leftmost parts.
spec fn are_swept(
  parts: [Strip],
  shape: Shape,
  first_columns: [Int],
  saved: [Spool<Level>],
) -> Bool {
  first_columns.size == saved.size <= parts.size and every index, levels in saved {
    parts[index].columns.records.first() == first_columns[index]
      and parts[index].span(shape).has_levels(levels.records)
  }
}
