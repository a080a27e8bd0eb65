// What the tests of several modules share.
import random
import ./budget { Budget }
import ./geometry { Point }
import ./site { Site }
import ./spool { Record, Scratch, Spool }

// With this, a test's few records stay in memory.
pub const roomy = Budget.of(1 << 20)

// With this, even a few records spill, but into few enough files to simulate a failing disk.
pub const cramped = Budget {
  ..roomy,
  block_bytes: 64,
  fan_out: 2,
  sort_bytes: 96,
  strip_columns: 3,
  grid_side: 2,
  chart_positions: 1,
}

pub fn scratch_with(budget: Budget) -> Scratch { Scratch { folder: ".", budget } }

// Limits so small that a handful of records reach every path that millions would.
pub data TinyBudget {
  block_bytes: ByteCount,
  fan_out: FanOut,
  sort_bytes: ByteCount,
  strip_columns: Few,
  grid_side: Few,
  chart_positions: ByteCount,
}

type ByteCount = Int where 1 <= it <= 200
type Few = Int where 1 <= it <= 8
type FanOut = Int where 2 <= it <= 4

pub fn TinyBudget.budget(self) -> Budget {
  Budget {
    ..roomy,
    block_bytes: @block_bytes,
    fan_out: @fan_out,
    sort_bytes: @sort_bytes,
    strip_columns: @strip_columns,
    grid_side: @grid_side,
    chart_positions: @chart_positions,
  }
}

pub fn TinyBudget.scratch(self) -> Scratch { scratch_with(@budget()) }

pub fn spool_of<T: Record>(scratch: Scratch, records: [T]) -> Spool<T> {
  var spool = Spool<T>(scratch)
  for record in records { spool.push(record) }
  spool
}

// Points on the model's small map, with so few values that totals often tie.
pub fn crowd(edit rng: random.Rng, count: Int) -> List<Point> {
  List.filled_by(count, _ => Point {
    x: rng.below(13) - 6,
    y: rng.below(13) - 6,
    value: rng.below(3),
  })
}

pub fn sites_at(points: [Point]) -> List<Site> {
  List.filled_by(points.size, index => {
    Point { x, y, value } = points[index]
    Site { id: index.zero_pad(5), x, y, value, kind: "" }
  })
}
