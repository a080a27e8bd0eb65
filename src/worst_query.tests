import sim
import system { FakeDisk }
import tasks
import ./blocks
import ./budget { Budget }
import ./samples { roomy, scratch_with, spool_of }
import ./site_file
import ./turn { Turn }

with Fs, Disk, FileInfo, FileControl = FakeDisk.new()

fn spilling() -> Scratch {
  scratch_with(Budget { ..roomy, block_bytes: 1, sort_bytes: 1 })
}

fn row(placement: Int, id: Str, x: Int, value: Int) -> Listed {
  Listed { placement, site: Site { id, x, y: 0, value, kind: "" } }
}

// The first placement has x from 2 to 4, and the second from 4 to 6, so both cover b and c.
const right_rows: List<Listed> = [
  row(0, "a", 2, 9),
  row(0, "b", 4, 5),
  row(0, "c", 4, 5),
  row(0, "d", 3, 0),
  row(1, "e", 6, 5),
]

fn answer_with(rows: [Listed]) -> Answer {
  Turn(".").save(keep => for listed in right_rows { keep(listed.site) })
  sites = site_file.open(".") else panic("it was saved")
  shape = Shape { width: 2, height: 0 }
  filter = Filter { min_value: none, max_value: none, within: none }
  query = WorstQuery { filter, shape, cap: none, placements: 2, lists_sites: true }
  Answer { ..query.run(sites, spilling()), listing: spool_of(spilling(), rows) }
}

test "rows that agree with their headings are printed" {
  var lines = 0
  answer_with(right_rows).write(text => lines += text.count(byte => byte == '\n'))
  expect lines == 10
}

type Slip = lost | lost_worthless | revalued | moved | repeated | under_both | unsorted

// Apart from `lost` and `revalued`, these leave the totals as they were.
fn rows_after(slip: Slip) -> List<Listed> {
  var rows = copy right_rows
  match slip {
    :lost => rows.truncate(4)
    :lost_worthless => _ = rows.remove(3)
    :revalued => rows[0].site.value += 1
    :moved => rows[0].site.x = 1
    :repeated => rows[2] = rows[1]
    :under_both => rows[4].site = rows[1].site
    :unsorted => rows.swap(3, 4)
  }

  rows
}

data Printed {}

test "a slip in sorting or spilling the rows stops the report before its first line" {
  sim.allow_panics(1)
  answer = answer_with(rows_after(each(Slip.all)))
  expect tasks.isolated(() => answer.write(_ => fail Printed {})) fails tasks.StopReport(_)
}

test "damage to the last of the spilled rows stops the report before its first line" {
  answer = answer_with(right_rows)
  file = try answer.listing?.file
  file.write_at(file.size() - 1, [0xff])
  expect answer.write(_ => fail Printed {}) fails blocks.Damaged { .. }
}
