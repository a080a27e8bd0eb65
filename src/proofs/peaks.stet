part of peaks

spec fn is_join(joined: Summary, left: Summary, right: Summary) -> Bool {
  joined.sum == left.sum + right.sum
    and joined.peak == max(left.peak, left.sum + right.peak)
    and joined.column == if joined.peak == left.peak { left.column } else { right.column }
}

spec fn is_joined(nodes: [Summary], node: Int) -> Bool {
  node >= 1
    and 2 * node + 1 < nodes.size
    and is_join(nodes[node], nodes[2 * node], nodes[2 * node + 1])
}

proof fn join_describes_both(
  joined: Summary,
  a: Summary,
  b: Summary,
  left: [Summary],
  right: [Summary],
) {
  require is_join(joined, a, b), describes(a, left), describes(b, right)
  claim describes(joined, left + right)

  spec row = left + right
  prove every index in 0..left.size { peak_in(row, index) == peak_in(left, index) }

  // Past the border, every running total is raised by the left row's sum.
  prove every index in left.size..row.size {
    peak_in(row, index) == a.sum + peak_in(right, index - left.size)
  }
}

// The node has `count` stretches under it, which start at the node `first`.
proof fn node_describes_its_stretches(
  nodes: [Summary],
  width: Int,
  node: Int,
  first: Int,
  count: Int,
) {
  require nodes.size == 2 * width, every parent in 1..width { is_joined(nodes, parent) }
  require node >= 1, count.is_power_of_two(), first == node * count
  require width <= first, first + count <= nodes.size
  claim describes(nodes[node], nodes[first..first + count])
  decreases count

  if count > 1 {
    half = count / 2
    node_describes_its_stretches(nodes, width, 2 * node, first, half)
    node_describes_its_stretches(nodes, width, 2 * node + 1, first + half, half)
    left = nodes[first..first + half]
    right = nodes[first + half..first + count]
    join_describes_both(nodes[node], nodes[2 * node], nodes[2 * node + 1], left, right)
  }
}

proof fn padding_never_wins(summary: Summary, row: [Summary], count: Int) {
  require describes(summary, row), 1 <= count <= row.size
  require every index in count..row.size { row[index].sum == 0 and row[index].peak == 0 }
  claim if row[count - 1].peak >= row[count - 1].sum { describes(summary, row[..count]) }
}

pub proof fn zeros_peak_at_once(summary: Summary, row: [Summary]) {
  require describes(summary, row), every stretch in row { stretch.sum == 0 and stretch.peak == 0 }
  claim every index in 0..row.size { peak_in(row, index) == 0 }
  claim summary == Summary.of_column(row[0].column, 0)
}
