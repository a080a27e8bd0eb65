// Finds the exact best placement over a set of points, with a line that sweeps upward.
//
// A rectangle loses nothing by sliding left until a point is on its right edge. So that edge is
// only tried at the points' own x coordinates, which are called columns.
//
// Columns that don't fit in memory are divided into strips. Each strip is swept alone, and saves
// how its summary changes with height. Merging those is the same sweep again, with whole strips in
// place of columns. A point adds its value in one strip and takes it back in the same or a later
// one, so the running total carries it across every border in between.
import ./geometry { Placement, Point, Shape }
import ./history { History, Level }
import ./peaks
import ./sorter { Sorter, is_in_order }
import ./spool { Scratch, Spool, reads_back }

// Collects the points, in any order.
pub type Sweep { scratch: Scratch, shape: Shape, xs: Sorter<Int>, points: Sorter<Point> }

pub fn Sweep.new(scratch: Scratch, shape: Shape) -> Sweep {
  Sweep { scratch, shape, xs: Sorter<Int>(scratch), points: Sorter<Point>(scratch) }
}

pub fn Sweep.add(edit self, point: Point) {
  @xs.push(point.x)
  @points.push(point)
}

// Of several best placements, this is the lowest, and of those the leftmost. It's none if the
// points have no value.
pub fn Sweep.best(take self) -> Placement? {
  Sweep { scratch, shape, xs, points } = take self
  columns = without_repeats(scratch, xs.finish())
  if columns.size == 0 { return none }
  whole_map = Strip { after: Int.min_value(), columns, points: points.finish() }
  levels = levels_of(scratch, shape, whole_map)

  var best: Placement? = none
  for level in levels.reader() {
    if level.summary.peak > (best?.total else 0) {
      area = shape.with_corner(level.summary.column, level.top)
      best = Placement { area, total: level.summary.peak }
    }
  }

  best
}

spec fn is_rising(numbers: [Int]) -> Bool {
  every later in 0..numbers.size {
    every earlier in 0..later { numbers[earlier] < numbers[later] }
  }
}

fn without_repeats(scratch: Scratch, sorted: Spool<Int>) -> Spool<Int> {
  claim if succeeds and reads_back() and is_in_order(sorted.records) {
    is_rising(result.records) and every x: Int { result.records.has(x) == sorted.records.has(x) }
  }

  var distinct = Spool<Int>(scratch), previous: Int? = none
  for number in sorted.reader() {
    invariant _rest.records() == sorted.records and previous == distinct.records.last()
    invariant if reads_back() and is_in_order(sorted.records) {
      seen = sorted.records[.._rest.done()]
      is_rising(distinct.records)
        and previous == seen.last()
        and every x: Int { distinct.records.has(x) == seen.has(x) }
    }

    if previous != number { distinct.push(number) }
    previous = number
  }

  distinct
}

// As the rectangle moves right, the value that it covers changes by `change` at `x`.
data Step { x: Int, change: Int }

fn steps_of(shape: Shape, point: Point) -> [Step; 2] {
  corners = shape.corners_covering(point)
  [
    Step { x: corners.left, change: point.value },
    Step { x: corners.right + 1, change: -point.value },
  ]
}

// Some neighboring columns. A step belongs to the first column that isn't left of it.
type Strip {
  after: Int,            // The last column of the strip to the left.
  columns: Spool<Int>,   // In rising order.
  points: Spool<Point>,  // Those with a step in this strip, lowest first.
}

// Returns how the strip's summary changes as the rectangle moves up.
fn levels_of(scratch: Scratch, shape: Shape, take strip: Strip) -> Spool<Level> {
  if strip.columns.size <= scratch.budget.strip_columns {
    return sweep_strip(scratch, shape, strip)
  }

  var first_columns = List<Int>(), saved = List<Spool<Level>>()
  parts = divide(scratch, shape, strip)
  for part in take parts {
    first_columns.push(part.columns.reader().first() else panic("every strip has a column"))
    saved.push(levels_of(scratch, shape, part))
  }

  var tree = peaks.Tree(first_columns), history = History(scratch, tree.summary())
  sorter.merge(
    saved,
    (a, b) => a.top < b.top,
    (index, level) => {
      tree.set(index, level.summary)
      history.note(level.top, tree.summary())
    },
  )

  history.finish()
}

// Cuts a strip into narrower ones, which may have to be cut again.
fn divide(scratch: Scratch, shape: Shape, take strip: Strip) -> List<Strip> {
  columns_each =
    max(scratch.budget.strip_columns, strip.columns.size.ceil_div(scratch.budget.fan_out))
  var parts = List<Strip>(), last_columns = List<Int>()
  for column in strip.columns.reader() {
    if parts.is_empty() or parts[parts.size - 1].columns.size == columns_each {
      after = last_columns.last() else strip.after
      parts.push(Strip { after, columns: Spool<Int>(scratch), points: Spool<Point>(scratch) })
      last_columns.push(column)
    }

    parts[parts.size - 1].columns.push(column)
    last_columns[parts.size - 1] = column
  }

  for point in strip.points.reader() {
    [rise, fall] = steps_of(shape, point)
    first = column_index(strip.after, last_columns, rise.x)
    second = column_index(strip.after, last_columns, fall.x)
    if first is some(index) { parts[index].points.push(point) }
    if second is some(index) and second != first { parts[index].points.push(point) }
  }

  parts
}

// Only the strip's columns are held in memory, however many points it has.
fn sweep_strip(scratch: Scratch, shape: Shape, strip: Strip) -> Spool<Level> {
  columns = strip.columns.reader().list()
  var tree = peaks.Tree(columns), history = History(scratch, tree.summary())

  // Points leave the rectangle in the order that they entered it.
  var entering = strip.points.reader(), leaving = strip.points.reader()
  var next_in = entering.next(), next_out = leaving.next()
  while next_out is some(oldest) {
    var point = oldest, top = shape.corners_covering(oldest).top + 1, sign = -1
    if next_in is some(newest) and newest.y < top {
      (point, top, sign) = (newest, newest.y, 1)
      next_in = entering.next()
    } else {
      next_out = leaving.next()
    }

    for step in steps_of(shape, point) {
      if column_index(strip.after, columns, step.x) is some(index) {
        tree.add(index, sign * step.change)
      }
    }

    history.note(top, tree.summary())
  }

  history.finish()
}

// Finds the first of the rising columns that isn't left of x, unless x is outside their strip.
fn column_index(after: Int, columns: [Int], x: Int) -> Size? {
  index = columns.partition_point(column => column < x)
  if x > after and index < columns.size { index } else { none }
}
