// Finds the worst placement for every spot that a chart surrounds, in a few steps for each
// position.
//
// The positions that cover a spot are a box of the chart. A window slides along each row to find
// the worst in that row of every box, and then up each column to find the worst of those.
part proofs/survey

import ./chart { Chart }
import ./coverage { is_worst_covering }
import ./geometry { Placement, Point }

// The most columns or rows that the chart may have, since their numbers are kept in two bytes.
pub const max_side = 1 << 16

// Of the numbers from `first` to `last`, none is higher than this one, or as high and before it.
spec fn is_first_highest(line: [Int], at: Int, first: Int, last: Int) -> Bool {
  0 <= first <= at <= last < line.size and every other in first..=last {
    line[other] < line[at] or (line[other] == line[at] and other >= at)
  }
}

// For each window from `start` to `start + span` that fits in the line, where its highest number
// is.
fn first_highests(line: [Int], span: Size) -> List<u16> {
  require span < line.size <= max_side
  claim result.size == line.size - span
  claim every start, at in result { is_first_highest(line, at, start, start + span) }

  var highests = List.filled(line.size - span, u16(0)), first: Size = 0
  while first < highests.size {
    // The windows that start before `first` have their answers.
    invariant highests.size == line.size - span and are_found_until(line, highests, span, first)

    // All the windows that start from `first` to `middle` include `middle`, so each is a part that
    // ends there and a part that starts there.
    middle = first + span
    var before = middle, after = middle
    for start in reverse first..middle + 1 {
      // Going back, each window gets the answer for its first part.
      invariant highests.size == line.size - span and are_found_until(line, highests, span, first)
      invariant is_first_highest(line, before, min(start, middle), middle)
      invariant are_half_found(line, highests, start, middle)

      if line[start] >= line[before] { before = start }
      if start < highests.size { highests[start] = u16(before) }
    }

    for start in first..min(middle + 1, highests.size) {
      // Going forward, each gets its whole answer, while the rest still have their first part's.
      invariant highests.size == line.size - span and are_found_until(line, highests, span, start)
      invariant is_first_highest(line, after, middle, max(start + span - 1, middle))
      invariant are_half_found(line, highests, start, middle)

      if line[start + span] > line[after] { after = start + span }
      if line[after] > line[highests[start]] { highests[start] = u16(after) }
    }

    first = middle + 1
  }

  highests
}

// A spot's column and row are those of the position whose corner is on it.
pub type Survey {
  pub readonly chart: Chart,
  rights: List<List<u16>>,  // By row and then by a spot's column, the worst column in that row.
  tops: List<List<u16>>,    // By a spot's column and then by its row, the worst of those rows.
}
  claim @rights.size == @chart.patch.rows and are_worst_columns(@chart, @rights)
  claim @tops.size >= @chart.patch.columns - @chart.shape.width
  claim are_worst_rows(@chart, @rights, @tops)

pub fn Survey.new(take chart: Chart) -> Survey {
  claim identical(result.chart, old chart)

  (patch, shape) = (chart.patch, chart.shape)
  var rights = List<List<u16>>(), tops = List<List<u16>>()
  for row in 0..patch.rows { rights.push(first_highests(chart.row(row), shape.width)) }

  for column in 0..patch.columns - shape.width {
    tops.push(first_highests(worst_in_each_row(chart, rights, column), shape.height))
  }

  Survey { chart, rights, tops }
}

fn worst_in_each_row(chart: Chart, rights: [List<u16>], column: Size) -> List<Int> {
  claim result.size == rights.size
  claim every row, total in result { total == chart.cell(entry(rights, row, column), row) }

  List.filled_by(rights.size, row => chart.row(row)[rights[row][column]])
}

// Of several, this is the lowest, and of those the leftmost. The chart has to have every position
// that covers the spot.
pub fn Survey.worst_covering(self, spot: Point) -> Placement {
  claim if @chart.is_valid(:value) and @chart.patch.surrounds(spot, @chart.shape) {
    is_worst_covering(result, spot, @chart.points, @chart.shape)
  }

  patch = @chart.patch
  column = spot.x - patch.left
  row = Int(@tops[column][spot.y - patch.bottom])
  (right, top) = (patch.left + Int(@rights[row][column]), patch.bottom + row)
  Placement { area: @chart.shape.with_corner(right, top), total: @chart.at(right, top) }
}
