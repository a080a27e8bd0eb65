// What the tests of several modules share.
import ./budget { Budget }
import ./spool { Record, Scratch, Spool }

// Limits so small that a handful of records reach every path that millions would.
pub data TinyBudget {
  block_bytes: ByteCount,
  fan_out: FanOut,
  sort_bytes: ByteCount,
  strip_columns: Few,
  grid_side: Few,
  chart_positions: ByteCount,
}

type ByteCount = Int where 1 <= it <= 200
type Few = Int where 1 <= it <= 8
type FanOut = Int where 2 <= it <= 4

pub fn TinyBudget.scratch(self) -> Scratch {
  budget = Budget {
    block_bytes: @block_bytes,
    fan_out: @fan_out,
    sort_bytes: @sort_bytes,
    strip_columns: @strip_columns,
    grid_side: @grid_side,
    chart_positions: @chart_positions,
  }

  Scratch { folder: ".", budget }
}

pub fn spool_of<T: Record>(scratch: Scratch, records: [T]) -> Spool<T> {
  var spool = Spool<T>(scratch)
  for record in records { spool.push(record) }
  spool
}
