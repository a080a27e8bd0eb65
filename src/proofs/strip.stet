// Why sweeping one strip gives its summary at every height.
part of sweep

// What a point adds to the gain at x, for as long as the rectangle is level with it.
spec fn share_of(point: Point, shape: Shape, after: Int, x: Int) -> Int {
  (if x - shape.width <= point.x <= x { point.value } else { 0 })
    - (if after - shape.width <= point.x <= after { point.value } else { 0 })
}

spec fn Span.share_of_all(self, points: [Point], x: Int) -> Int {
  points.sum(point => share_of(point, @shape, @after, x))
}

spec fn is_row_of(row: [Summary], columns: [Int]) -> Bool {
  row.size == columns.size and every index in 0..row.size {
    row[index].column == columns[index] and row[index].peak == row[index].sum
  }
}

// The running total at each column is what these points gain there.
spec fn Span.is_held_in(self, row: [Summary], points: [Point]) -> Bool {
  is_row_of(row, @columns) and every index in 0..@columns.size {
    peak_in(row, index) == @share_of_all(points, @columns[index])
  }
}

// By the height `since`, the first `entered` points had entered the rectangle, and the first `left`
// had left it again. No other does either below the height `until`.
spec fn Span.is_steady(self, left: Int, entered: Int, since: Int, until: Int) -> Bool {
  0 <= left <= entered <= @points.size and every index in 0..@points.size {
    y = @points[index].y
    (if index < entered { y <= since } else { y >= until })
      and if index < left { y + @shape.height < since } else { y + @shape.height + 1 >= until }
  }
}

spec fn Span.is_summarized_below(self, history: History, limit: Int) -> Bool {
  every top: Int {
    if top < limit { @has_summary(top, history.at(top)) }
  }
}

proof fn only_held_points_gain(span: Span, left: Int, entered: Int, x: Int, top: Int) {
  require span.is_steady(left, entered, top, top + 1)
  claim span.gain(x, top) == span.share_of_all(span.points[left..entered], x)

  held = span.points[left..entered]
  prove Span { ..span, points: span.points[..left] }.gain(x, top) == 0
  prove Span { ..span, points: held }.gain(x, top) == span.share_of_all(held, x)
}

proof fn row_gives_summary(
  span: Span,
  row: [Summary],
  summary: Summary,
  left: Int,
  entered: Int,
  top: Int,
) {
  require is_rising(span.columns), span.is_steady(left, entered, top, top + 1)
  require span.is_held_in(row, span.points[left..entered]), describes(summary, row)
  claim span.has_summary(top, summary)

  // The running total at a column is what the rectangle gains there.
  prove every index in 0..row.size {
    peak_in(row, index) == span.gain(span.columns[index], top)
  } by {
    only_held_points_gain(span, left, entered, span.columns[index], top)
  }
}

proof fn summary_lasts(
  span: Span,
  row: [Summary],
  history: History,
  left: Int,
  entered: Int,
  until: Int,
) {
  require is_rising(span.columns), span.is_steady(left, entered, history.latest.top, until)
  require span.is_held_in(row, span.points[left..entered]), describes(history.latest.summary, row)
  require span.is_summarized_below(history, history.latest.top)
  claim span.is_summarized_below(history, until)

  prove every top: Int {
    if history.latest.top <= top < until { span.has_summary(top, history.latest.summary) }
  } by {
    row_gives_summary(span, row, history.latest.summary, left, entered, top)
  }
}
