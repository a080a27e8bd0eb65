type ColumnCount = Int where 1 <= it <= 20

// Walks along the row, whose columns are numbered from `first`.
fn walk(changes: [Int], first: Int) -> Summary {
  var summary = Summary { sum: 0, peak: changes[0], column: first }
  for index, change in changes {
    summary.sum += change
    if summary.sum > summary.peak {
      (summary.peak, summary.column) = (summary.sum, first + index)
    }
  }

  summary
}

test "a tree agrees with a walk along the row" (count: ColumnCount, steps: List<(u8, i8)>) {
  var changes = List.filled(count, 0), tree = Tree(List.filled_by(count, index => 100 + index))
  expect tree.summary() == walk(changes, 100)
  for (position, change) in steps {
    index = Int(position) % count
    changes[index] += change
    tree.add(index, change)
    expect tree.summary() == walk(changes, 100)
  }
}

test "a row can be cut anywhere and put together from its summaries" (
  first: i8,
  before: List<i8>,
  after: List<i8>,
  last: i8,
) {
  left = [Int(first)] + before.map(change => Int(change))
  right = after.map(change => Int(change)) + [Int(last)]
  var tree = Tree([0, left.size])
  tree.set(0, walk(left, 0))
  tree.set(1, walk(right, left.size))
  expect tree.summary() == walk(left + right, 0)
}
