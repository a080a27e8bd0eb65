// Shares out the memory that the user allows.
import ./grid

const min_memory = 64 * 1024
pub type Memory = Int where it >= min_memory
pub type Positive = Int where it >= 1
pub type FanOut = Int where it >= 2

pub data Budget {
  block_bytes: Positive,      // What a spool holds before it writes to its file.
  fan_out: FanOut,            // How many spools are written or merged side by side.
  sort_bytes: Positive,       // What a sorter holds before it saves a run.
  strip_columns: Positive,    // How many columns are swept at once.
  grid_side: grid.Side,       // The most regions that the grid has each way.
  chart_positions: Positive,  // The most that a chart has.
  row_bytes: Size,            // The longest row of CSV that a load accepts.
}

pub fn Budget.of(memory: Memory) -> Budget {
  Budget {
    block_bytes: (memory / 1024).clamp(2 * 1024, 64 * 1024),  // Tiny ones waste system calls.
    fan_out: 32,
    sort_bytes: memory / 8,
    strip_columns: min(memory / 256, 16 * 1024),  // A wider strip's tree outgrows the CPU's cache.
    grid_side: min((memory / 64).isqrt(), 2048),  // Each placement visits every region.
    chart_positions: memory / 24,                 // Each takes up to 12 bytes.

    // A dozen copies of long rows may be held at once, so each gets a sixteenth of the memory.
    row_bytes: (memory / 16).clamp(128 * 1024, Size.largest()),
  }
}

// What the blocks of a merge may add up to. A block runs over by its last record.
pub fn Budget.merge_bytes(self) -> Int { 2 * @fan_out * @block_bytes }

// Each row and each column also has lists of its own, which take as much as a few positions.
pub fn Budget.has_room_for_chart(self, columns: Int, rows: Int) -> Bool {
  (columns + 8) * (rows + 8) <= @chart_positions
}
