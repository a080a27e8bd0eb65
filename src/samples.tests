// What the tests of several modules share.
import ./budget { Budget }
import ./spool { Record, Scratch, Spool }

// Limits so small that a handful of records reach every path that millions would.
pub data TinyBudget { block_bytes: BlockBytes, fan_out: FanOut }

type BlockBytes = Int where 1 <= it <= 200
type FanOut = Int where 2 <= it <= 4

pub fn TinyBudget.scratch(self) -> Scratch {
  Scratch { folder: ".", budget: Budget { block_bytes: @block_bytes, fan_out: @fan_out } }
}

pub fn spool_of<T: Record>(scratch: Scratch, records: [T]) -> Spool<T> {
  var spool = Spool<T>(scratch)
  for record in records { spool.push(record) }
  spool
}
