// Finds the highest running total along a row of columns, while the columns keep changing.
//
// The sweep notes at each column how much more value the rectangle covers there than at the column
// before. The running total is then the value covered, and its peak is the best position.
part proofs/peaks

// Describes a stretch of columns.
pub data Summary {
  sum: Int,     // The running total at the stretch's end, counted from its start.
  peak: Int,    // The highest running total at any of its columns.
  column: Int,  // The first column with that total.
}

pub fn Summary.of_column(column: Int, change: Int) -> Summary {
  Summary { sum: change, peak: change, column }
}

// The highest running total within one stretch of a row, counted from the start of the row.
pub spec fn peak_in(row: [Summary], index: Int) -> Int {
  if 0 <= index < row.size { row[..index].sum(stretch => stretch.sum) + row[index].peak } else { 0 }
}

// The summary has the row's sum, its highest running total, and the first column to reach that.
pub spec fn describes(summary: Summary, row: [Summary]) -> Bool {
  summary.sum == row.sum(stretch => stretch.sum)
    and (every index in 0..row.size { peak_in(row, index) <= summary.peak })
    and (any index in 0..row.size { first_peaks_in(summary, row, index) })
}

spec fn first_peaks_in(summary: Summary, row: [Summary], index: Int) -> Bool {
  0 <= index < row.size
    and peak_in(row, index) == summary.peak
    and row[index].column == summary.column
    and every earlier in 0..index { peak_in(row, earlier) < summary.peak }
}

// Describes two neighboring stretches as one. The left one's sum carries across their border.
fn join(left: Summary, right: Summary) -> Summary {
  claim is_join(result, left, right)

  carried = left.sum + right.peak
  Summary {
    sum: left.sum + right.sum,
    peak: max(left.peak, carried),
    column: if carried > left.peak { right.column } else { left.column },
  }
}

// A row of stretches, which may be single columns or whole strips.
//
// Node 1 is the root, and node n joins nodes 2n and 2n + 1. The stretches are the second half of
// the nodes. With an odd number of nodes in a level, they wouldn't join in order, so the row is
// padded to a power of two.
pub type Tree { nodes: List<Summary>, width: Size, count: Size }
  claim @width.is_power_of_two() and @nodes.size == 2 * @width
  claim every node in 1..@width { is_joined(@nodes, node) }
  claim 1 <= @count <= @width
  claim every node in @width + @count..@nodes.size {
    @nodes[node].sum == 0 and @nodes[node].peak == 0
  }

spec fn Tree.row(self) -> [Summary] { @nodes[@width..] }

// The row without its padding.
pub spec fn Tree.stretches(self) -> [Summary] { @row()[..@count] }

// Starts with a stretch of zeros at each of the columns.
pub fn Tree.new(columns: [Int]) -> Tree {
  require columns.size > 0
  claim result.row().size >= columns.size and result.stretches().size == columns.size
  claim every index, column in columns { result.stretches()[index] == Summary.of_column(column, 0) }
  claim every index, stretch in result.row() {
    stretch == Summary.of_column(columns[min(index, columns.size - 1)], 0)
  }

  var width: Size = 1
  while width < columns.size {
    invariant width.is_power_of_two()

    width *= 2
  }

  // The padding can tie with the last real column, but a tie goes to the left.
  var nodes = List.filled(2 * width, Summary.of_column(columns[columns.size - 1], 0))
  for index, column in columns { nodes[width + index] = Summary.of_column(column, 0) }
  for node in reverse 1..width {
    invariant every above in node..width { is_joined(nodes, above) }

    nodes[node] = join(nodes[2 * node], nodes[2 * node + 1])
  }

  Tree { nodes, width, count: columns.size }
}

// Describes the whole row.
pub fn Tree.summary(self) -> Summary {
  claim describes(result, @row())
  claim if @stretches().last() is some(last) and last.peak >= last.sum {
    describes(result, @stretches())
  }

  proof node_describes_its_stretches(@nodes, @width, 1, @width, @width)
  proof padding_never_wins(@nodes[1], @row(), @count)
  @nodes[1]
}

pub fn Tree.set(edit self, index: Size, stretch: Summary) {
  require index < @count
  claim @row() == (old self).row().with_item_at(index, stretch)
  claim @stretches() == (old self).stretches().with_item_at(index, stretch)

  var node = @width + index
  @nodes[node] = stretch
  while node > 1 {
    invariant every other in 1..@width { other == node / 2 or is_joined(@nodes, other) }

    node /= 2
    @nodes[node] = join(@nodes[2 * node], @nodes[2 * node + 1])
  }
}

// Raises the running total from the start of this stretch onward.
pub fn Tree.add(edit self, index: Size, change: Int) {
  require index < @count
  claim @row() == (old self).row().with_item_at(index, @row()[index])
  claim @row()[index].sum == (old self).row()[index].sum + change
  claim @row()[index].peak == (old self).row()[index].peak + change
  claim @row()[index].column == (old self).row()[index].column
  claim @count == old @count
  claim every other in 0..@count {
    peak_in(@stretches(), other)
      == peak_in((old self).stretches(), other) + if other >= index { change } else { 0 }
  }

  stretch = @nodes[@width + index]
  @set(index, Summary { ..stretch, sum: stretch.sum + change, peak: stretch.peak + change })
}
