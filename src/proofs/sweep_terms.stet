// The terms in which the sweep's private functions make their claims.
part of sweep

// It's the lowest of the levels with the highest peak, or none if no peak is above 0.
spec fn is_highest_level(highest: Level?, levels: [Level]) -> Bool {
  best = highest else return levels.all(level => level.summary.peak <= 0)
  best.summary.peak > 0 and levels.has(best) and every level in levels {
    level.summary.peak < best.summary.peak
      or (level.summary.peak == best.summary.peak and level.top >= best.top)
  }
}

spec fn is_rising(numbers: [Int]) -> Bool {
  every later in 0..numbers.size {
    every earlier in 0..later { numbers[earlier] < numbers[later] }
  }
}

// A strip as the claims see it.
spec data Span { shape: Shape, after: Int, columns: List<Int>, points: List<Point> }

spec fn Strip.span(self, shape: Shape) -> Span {
  Span { shape, after: @after, columns: @columns.records, points: @points.records }
}

spec fn Span.is_valid(self) -> Bool {
  @columns.size > 0 and @after < @columns[0] and is_rising(@columns) and is_in_order(@points)
}

spec fn Span.end(self) -> Int { @columns.last() else @after }

// How much more the rectangle covers with its corner at x than just left of the strip.
spec fn Span.gain(self, x: Int, top: Int) -> Int {
  value_covered(@points, @shape, x, top) - value_covered(@points, @shape, @after, top)
}

// The summary has the gain at the last column, the highest gain, and the first column with that.
spec fn Span.has_summary(self, top: Int, summary: Summary) -> Bool {
  opaque

  summary.sum == @gain(@end(), top)
    and @columns.has(summary.column)
    and summary.peak == @gain(summary.column, top)
    and every x in @columns {
      if x < summary.column { @gain(x, top) < summary.peak } else { @gain(x, top) <= summary.peak }
    }
}

// The levels give the true summary at every height.
spec fn Span.has_levels(self, levels: [Level]) -> Bool {
  first = @columns.first() else return false
  are_rising(levels) and every top: Int {
    @has_summary(top, summary_at(levels, Summary.of_column(first, 0), top))
  }
}

spec fn Strip.end(self) -> Int { @columns.records.last() else @after }
spec fn Strip.has(self, x: Int) -> Bool { @after < x <= @end() }

// Where the first `count` parts end.
spec fn border(after: Int, parts: [Strip], count: Int) -> Int {
  if 0 < count <= parts.size { parts[count - 1].end() } else { after }
}

spec fn are_side_by_side(after: Int, parts: [Strip]) -> Bool {
  every index, part in parts {
    part.after == border(after, parts, index) and part.after < part.end()
  }
}

// The parts leave no gap, and each has just the columns that fall in it.
spec fn is_cut(after: Int, columns: [Int], parts: [Strip]) -> Bool {
  are_side_by_side(after, parts)
    and border(after, parts, parts.size) == (columns.last() else after)
    and every part in parts { is_stretch_of(columns, part.after, part.columns.records) }
}

spec fn is_stretch_of(columns: [Int], after: Int, stretch: [Int]) -> Bool {
  end = stretch.last() else return false
  is_rising(stretch) and every x: Int { stretch.has(x) == (columns.has(x) and after < x <= end) }
}

spec fn with_steps_between(points: [Point], shape: Shape, after: Int, end: Int) -> [Point] {
  points.filter(point => after < point.x <= end or after < point.x + shape.width + 1 <= end)
}

spec fn Span.is_divided_into(self, parts: [Strip]) -> Bool {
  is_cut(@after, @columns, parts) and every part in parts {
    part.points.records == with_steps_between(@points, @shape, part.after, part.end())
  }
}
