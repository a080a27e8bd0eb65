// Finds the exact best placement over a set of points, with a line that sweeps upward.
//
// A rectangle loses nothing by sliding left until a point is on its right edge. So that edge is
// only tried at the points' own x coordinates, which are called columns.
//
// Columns that don't fit in memory are divided into strips. Each strip is swept alone, and saves
// how its summary changes with height. Merging those is the same sweep again, with whole strips in
// place of columns. A point adds its value in one strip and takes it back in the same or a later
// one, so the running total carries it across every border in between.
part proofs/borders, proofs/divide, proofs/strip, proofs/sweep_terms, proofs/whole_map

import ./coverage { have_no_value, is_best_of, value_covered }
import ./geometry { Placement, Point, Shape }
import ./history { History, Level, are_rising, is_merger_of, merge_levels, row_at, summary_at }
import ./peaks { Summary, Tree, describes, peak_in }
import ./sorter { Sorter, is_in_order }
import ./spool { Scratch, Spool, reads_back }

// Collects the points, in any order.
pub type Sweep {
  scratch: Scratch,
  pub readonly shape: Shape,
  xs: Sorter<Int>,
  points: Sorter<Point>,
}

pub spec fn Sweep.added(self) -> [Point] { @points.records }

// This holds for as long as the spools read back.
pub spec fn Sweep.is_valid(self) -> Bool {
  @xs.is_valid()
    and @points.is_valid()
    and @xs.records == @points.records.map(point => Int(point.x))
}

pub fn Sweep.new(scratch: Scratch, shape: Shape) -> Sweep {
  claim result.is_valid() and result.shape == shape and result.added().is_empty()

  Sweep { scratch, shape, xs: Sorter<Int>(scratch), points: Sorter<Point>(scratch) }
}

pub fn Sweep.add(edit self, point: Point) {
  claim if succeeds {
    @shape == old @shape and @added() == (old self).added() + [point]
  }

  claim if succeeds and reads_back() and (old self).is_valid() { @is_valid() }

  @xs.push(point.x)
  @points.push(point)
}

// Of several best placements, this is the lowest, and of those the leftmost. It's none if the
// points have no value.
pub fn Sweep.best(take self) -> Placement? {
  spec added = (old self).added()
  claim if succeeds and reads_back() and (old self).is_valid() {
    is_best_of(result, added, old @shape)
  }

  Sweep { scratch, shape, xs, points } = take self
  columns = without_repeats(scratch, xs.finish())
  if columns.size == 0 { return none }
  whole_map = Strip { after: Int.min_value(), columns, points: points.finish() }
  best_in(scratch, shape, whole_map, proof_only(added))
}

fn best_in(
  scratch: Scratch,
  shape: Shape,
  take whole_map: Strip,
  added: ProofOnly<List<Point>>,
) -> Placement? {
  spec span = (old whole_map).span(shape)
  spec is_valid = span.is_whole_map() and is_permutation(span.points, added)
  claim if succeeds and reads_back() and is_valid { is_best_of(result, added, shape) }

  levels = levels_of(scratch, shape, whole_map)
  highest = highest_of(levels)
  proof if reads_back() and is_valid { highest_gives_answer(span, added, levels.records, highest) }
  level = try highest
  Placement { area: shape.with_corner(level.summary.column, level.top), total: level.summary.peak }
}

fn highest_of(levels: Spool<Level>) -> Level? {
  claim if succeeds and reads_back() and are_rising(levels.records) {
    is_highest_level(result, levels.records)
  }

  var highest: Level? = none
  for level in levels.reader() {
    invariant if reads_back() and are_rising(levels.records) {
      is_highest_level(highest, levels.records[.._rest.done()])
    }

    if level.summary.peak > (highest?.summary.peak else 0) { highest = level }
  }

  highest
}

fn without_repeats(scratch: Scratch, sorted: Spool<Int>) -> Spool<Int> {
  claim if succeeds and reads_back() and is_in_order(sorted.records) {
    is_rising(result.records) and every x: Int { result.records.has(x) == sorted.records.has(x) }
  }

  var distinct = Spool<Int>(scratch), previous: Int? = none
  for number in sorted.reader() {
    invariant if reads_back() and is_in_order(sorted.records) {
      seen = sorted.records[.._rest.done()]
      is_rising(distinct.records)
        and previous == seen.last()
        and every x: Int { distinct.records.has(x) == seen.has(x) }
    }

    if previous != number { distinct.push(number) }
    previous = number
  }

  distinct
}

// As the rectangle moves right, the value that it covers changes by `change` at `x`.
data Step { x: Int, change: Int }

fn steps_of(shape: Shape, point: Point) -> [Step; 2] {
  corners = shape.corners_covering(point)
  [
    Step { x: corners.left, change: point.value },
    Step { x: corners.right + 1, change: -point.value },
  ]
}

// Some neighboring columns. A step belongs to the first column that isn't left of it.
type Strip {
  after: Int,            // The last column of the strip to the left.
  columns: Spool<Int>,   // In rising order.
  points: Spool<Point>,  // Those with a step in this strip, lowest first.
}

// Returns how the strip's summary changes as the rectangle moves up.
fn levels_of(scratch: Scratch, shape: Shape, take strip: Strip) -> Spool<Level> {
  spec span = (old strip).span(shape)
  claim if succeeds and reads_back() and span.is_valid() { span.has_levels(result.records) }

  if strip.columns.size <= scratch.budget.strip_columns {
    return sweep_strip(scratch, shape, strip)
  }

  var first_columns = List<Int>(), saved = List<Spool<Level>>()
  parts = divide(scratch, shape, strip)
  spec all_parts = parts
  for _index, part in take parts {
    invariant first_columns.size == _index and saved.size == _index
    invariant if reads_back() and span.is_valid() {
      are_swept(all_parts, shape, first_columns, saved)
    }

    var columns = part.columns.reader()
    first_columns.push(columns.next() else panic("every strip has a column"))
    saved.push(levels_of(scratch, shape, part))
  }

  levels = merge_levels(scratch, first_columns, saved)
  proof if reads_back() and span.is_valid() {
    parts_give_levels(span, all_parts, first_columns, saved, levels.records)
  }

  levels
}

// Cuts a strip into narrower ones, which may have to be cut again.
fn divide(scratch: Scratch, shape: Shape, take strip: Strip) -> List<Strip> {
  claim if succeeds and reads_back() and strip.span(shape).is_valid() {
    strip.span(shape).is_divided_into(result)
  }

  // Each of the strip's steps falls in exactly one part, and no other step falls in any.
  claim every x: Int {
    if succeeds and reads_back() and strip.span(shape).is_valid() {
      result.count(part => part.has(x)) == if strip.has(x) { 1 } else { 0 }
    }
  } by {
    falls_in_one_part(strip.after, result, result.size, x)
  }

  var (parts, last_columns) = cut_columns(scratch, strip.after, strip.columns)
  spec empty_parts = parts
  for point in strip.points.reader() {
    invariant _rest.records() == strip.points.records
    invariant have_same_columns(parts, empty_parts)
    invariant if reads_back() and strip.span(shape).is_valid() {
      every part in parts {
        part.points.records
          == with_steps_between(strip.points.records[.._rest.done()], shape, part.after, part.end())
      }
    }

    deal(edit parts, strip.after, last_columns, shape, point)
  }

  parts
}

// Returns parts that have no points yet, and the last column of each.
fn cut_columns(scratch: Scratch, after: Int, columns: Spool<Int>) -> (List<Strip>, List<Int>) {
  spec are_valid = is_rising(columns.records) and every x in columns.records { after < x }
  claim if succeeds {
    end_at(result.0, result.1) and every part in result.0 { part.points.size == 0 }
  }

  claim if succeeds and reads_back() and are_valid { is_cut(after, columns.records, result.0) }

  columns_each = max(scratch.budget.strip_columns, columns.size.ceil_div(scratch.budget.fan_out))
  var parts = List<Strip>(), last_columns = List<Int>()
  for column in columns.reader() {
    invariant _rest.records() == columns.records
    invariant end_at(parts, last_columns) and every part in parts { part.points.size == 0 }
    invariant if reads_back() and are_valid {
      is_cut(after, columns.records[.._rest.done()], parts)
    }

    if parts.is_empty() or parts[parts.size - 1].columns.size == columns_each {
      parts.push(Strip {
        after: last_columns.last() else after,
        columns: Spool<Int>(scratch),
        points: Spool<Point>(scratch),
      })

      last_columns.push(column)
    }

    parts[parts.size - 1].columns.push(column)
    last_columns[parts.size - 1] = column
  }

  (parts, last_columns)
}

// Gives the point to each part that has one of its steps.
fn deal(edit parts: List<Strip>, after: Int, last_columns: [Int], shape: Shape, point: Point) {
  claim if succeeds { have_same_columns(parts, old parts) }
  claim if succeeds and are_side_by_side(after, old parts) and end_at(old parts, last_columns) {
    every index, part in old parts {
      parts[index].points.records
        == part.points.records + with_steps_between([point], shape, part.after, part.end())
    }
  }

  proof if are_side_by_side(after, parts) and end_at(parts, last_columns) {
    last_columns_rise(after, parts, last_columns)
  }

  [rise, fall] = steps_of(shape, point)
  first = column_index(after, last_columns, rise.x)
  second = column_index(after, last_columns, fall.x)
  if first is some(index) { parts[index].points.push(point) }
  if second is some(index) and second != first { parts[index].points.push(point) }
}

// Only the strip's columns are held in memory, however many points it has.
fn sweep_strip(scratch: Scratch, shape: Shape, strip: Strip) -> Spool<Level> {
  claim if succeeds and reads_back() and strip.span(shape).is_valid() {
    strip.span(shape).has_levels(result.records)
  }

  spec span = strip.span(shape)
  columns = strip.columns.list()
  var tree = Tree(columns), history = History(scratch, tree.summary())
  proof peaks.zeros_peak_at_once(history.empty, tree.stretches())

  // Points leave the rectangle in the order that they entered it.
  var entering = strip.points.reader(), leaving = strip.points.reader()
  var next_in = entering.next(), next_out = leaving.next()
  spec var entered = 0
  spec var left = 0
  while next_out is some(oldest) {
    spec is_sound = reads_back() and span.is_valid()
    spec latest = history.latest

    invariant if reads_back() { columns == span.columns }
    invariant if reads_back() {
      entering.has_peeked(entered, next_in) and leaving.has_peeked(left, next_out)
    }

    invariant entering.records() == span.points and leaving.records() == span.points
    invariant if is_sound { span.is_steady(left, entered, latest.top, latest.top) }
    invariant if is_sound {
      span.is_held_in(tree.stretches(), span.points[left..entered])
    }

    invariant if is_sound { history.is_valid() }
    invariant if is_sound { span.is_summarized_below(history, latest.top) }

    spec (was_left, was_entered) = (left, entered)
    var point = oldest, top = shape.corners_covering(oldest).top + 1, sign = -1
    if next_in is some(newest) and newest.y < top {
      (point, top, sign) = (newest, newest.y, 1)
      next_in = entering.next()
      spec entered += 1
    } else {
      next_out = leaving.next()
      spec left += 1
    }

    proof if reads_back() and span.is_valid() {
      summary_lasts(span, tree.stretches(), history, was_left, was_entered, top)
    }

    add_point(edit tree, shape, strip.after, columns, point, sign)
    history.note(top, tree.summary())
  }

  proof if reads_back() and span.is_valid() {
    summary_lasts(span, tree.stretches(), history, left, entered, Int.max_value() + 1)
  }

  history.finish()
}

// With a sign of -1, it takes the point out again.
fn add_point(edit tree: Tree, shape: Shape, after: Int, columns: [Int], point: Point, sign: Int) {
  proved require is_row_of(tree.stretches(), columns), sign == 1 or sign == -1
  claim is_row_of(tree.stretches(), columns)
  claim if is_rising(columns) and after < columns[0] {
    every index in 0..columns.size {
      share = share_of(point, shape, after, columns[index])
      peak_in(tree.stretches(), index)
        == peak_in((old tree).stretches(), index) + if sign == 1 { share } else { -share }
    }
  }

  [rise, fall] = steps_of(shape, point)
  add_step(edit tree, after, columns, rise.x, sign * rise.change)
  add_step(edit tree, after, columns, fall.x, sign * fall.change)
}

fn add_step(edit tree: Tree, after: Int, columns: [Int], x: Int, change: Int) {
  proved require is_row_of(tree.stretches(), columns)
  claim is_row_of(tree.stretches(), columns)
  claim if is_rising(columns) {
    every index in 0..columns.size {
      peak_in(tree.stretches(), index)
        == peak_in((old tree).stretches(), index)
          + if after < x <= columns[index] { change } else { 0 }
    }
  }

  if column_index(after, columns, x) is some(index) { tree.add(index, change) }
}

// Finds the first of the rising columns that isn't left of x, unless x is outside their strip.
fn column_index(after: Int, columns: [Int], x: Int) -> Size? {
  claim if result is some(index) { index < columns.size }
  claim if is_rising(columns) {
    every other in 0..columns.size {
      (after < x <= columns[other]) == (result is some(index) and index <= other)
    }
  }

  index = columns.partition_point(column => column < x)
  if x > after and index < columns.size { index } else { none }
}
