// Finds the highest running total along a row of columns, while the columns keep changing.
//
// The sweep notes at each column how much more value the rectangle covers there than at the column
// before. The running total is then the value covered, and its peak is the best position.

// Describes a stretch of columns.
pub data Summary {
  sum: Int,     // The running total at the stretch's end, counted from its start.
  peak: Int,    // The highest running total at any of its columns.
  column: Int,  // The first column with that total.
}

pub fn Summary.of_column(column: Int, change: Int) -> Summary {
  Summary { sum: change, peak: change, column }
}

// Describes two neighboring stretches as one. The left one's sum carries across their border.
fn join(left: Summary, right: Summary) -> Summary {
  carried = left.sum + right.peak
  Summary {
    sum: left.sum + right.sum,
    peak: max(left.peak, carried),
    column: if carried > left.peak { right.column } else { left.column },
  }
}

// A row of stretches, which may be single columns or whole strips.
//
// Node 1 is the root, and node n joins nodes 2n and 2n + 1. The stretches are the second half of
// the nodes. With an odd number of nodes in a level, they wouldn't join in order, so the row is
// padded to a power of two.
pub type Tree { nodes: List<Summary>, width: Size }

// Starts with a stretch of zeros at each of the columns.
pub fn Tree.new(columns: [Int]) -> Tree {
  require columns.size > 0

  var width: Size = 1
  while width < columns.size { width *= 2 }

  // The padding can tie with the last real column, but a tie goes to the left.
  var nodes = List.filled(2 * width, Summary.of_column(columns[columns.size - 1], 0))
  for index, column in columns { nodes[width + index] = Summary.of_column(column, 0) }
  for node in reverse 1..width { nodes[node] = join(nodes[2 * node], nodes[2 * node + 1]) }
  Tree { nodes, width }
}

// Describes the whole row.
pub fn Tree.summary(self) -> Summary { @nodes[1] }

pub fn Tree.set(edit self, index: Size, stretch: Summary) {
  require index < @width

  var node = @width + index
  @nodes[node] = stretch
  while node > 1 {
    node /= 2
    @nodes[node] = join(@nodes[2 * node], @nodes[2 * node + 1])
  }
}

// Raises the running total from the start of this stretch onward.
pub fn Tree.add(edit self, index: Size, change: Int) {
  require index < @width

  stretch = @nodes[@width + index]
  @set(index, Summary { ..stretch, sum: stretch.sum + change, peak: stretch.peak + change })
}
