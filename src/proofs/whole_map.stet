// Why the highest peak among the whole map's levels is the best of all positions.
part of sweep

spec fn Span.is_whole_map(self) -> Bool {
  @after == Int.min_value() and @is_valid() and every point in @points { @columns.has(point.x) }
}

// A rectangle loses nothing by sliding left until its right edge is on a column.
proof fn slides_to_a_column(span: Span, right: Int, top: Int) {
  spec total = value_covered(span.points, span.shape, right, top)

  require every point in span.points { span.columns.has(point.x) }

  claim total == 0 or any x in span.columns {
    x <= right and value_covered(span.points, span.shape, x, top) >= total
  }

  decreases max(right - Int.min_value(), 0)

  if right > Int.min_value() and not span.columns.any(x => x == right) {
    slides_to_a_column(span, right - 1, top)
  }
}

proof fn peak_is_best_at_its_height(span: Span, summary: Summary, right: Int, top: Int) {
  spec total = value_covered(span.points, span.shape, right, top)

  require span.is_whole_map(), span.has_summary(top, summary)

  claim summary.peak == value_covered(span.points, span.shape, summary.column, top)
  claim total <= summary.peak
  claim if total == summary.peak and total > 0 { right >= summary.column }

  slides_to_a_column(span, right, top)
}

// The level's peak is a real total, and the position at `right` and `top` doesn't win against it.
spec fn is_unbeaten(level: Level, points: [Point], shape: Shape, right: Int, top: Int) -> Bool {
  best = level.summary
  total = value_covered(points, shape, right, top)
  best.peak == value_covered(points, shape, best.column, level.top)
    and total <= best.peak
    and if total == best.peak {
      top > level.top or (top == level.top and right >= best.column)
    }
}

proof fn highest_peak_is_best(
  span: Span,
  points: [Point],
  levels: [Level],
  highest: Level?,
  right: Int,
  top: Int,
) {
  spec total = value_covered(points, span.shape, right, top)

  require span.is_whole_map(), is_permutation(span.points, points)
  require span.has_levels(levels), is_highest_level(highest, levels)
  require Int.min_value() <= top <= Int.max_value()

  claim if highest is none { total == 0 }
  claim if highest is some(level) { is_unbeaten(level, points, span.shape, right, top) }

  empty = Summary.of_column(span.columns[0], 0)
  peak_is_best_at_its_height(span, summary_at(levels, empty, top), right, top)
  history.summary_is_from_below(levels, empty, top)
  if highest is some(level) {
    history.summary_is_from_below(levels, empty, level.top)
    peak_is_best_at_its_height(span, level.summary, right, level.top)
  }
}

proof fn highest_gives_answer(span: Span, points: [Point], levels: [Level], highest: Level?) {
  require span.is_whole_map(), is_permutation(span.points, points)
  require span.has_levels(levels), is_highest_level(highest, levels)
  claim if highest is none { have_no_value(points) } by {
    prove every point in points { point.value == 0 } by {
      highest_peak_is_best(span, points, levels, highest, point.x, point.y)
    }
  }

  claim every right: Int {
    every top: Int {
      if highest is some(level) { is_unbeaten(level, points, span.shape, right, top) }
    }
  } by {
    highest_peak_is_best(span, points, levels, highest, right, top)
  }
}
