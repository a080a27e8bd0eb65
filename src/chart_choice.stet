// Guesses whether one chart would answer some proposed sites sooner than a sweep at each of their
// spots. Both give the same rows, so a wrong guess only costs time.
import ./budget { Budget }
import ./chart { Patch }
import ./coverage { is_in }
import ./geometry { Area, Shape }
import ./site { Site }
import ./spool { Spool }
import ./survey

// How many positions could be charted in the time that a sweep takes to start, and for each point.
const positions_per_sweep = 500
const positions_per_point = 25

// Has all the positions that cover any part of the sites' extent. It's none if a chart of them
// wouldn't fit in memory, or if it would be quicker to sweep at each of the sites' spots.
pub fn patch_to_chart(
  budget: Budget,
  shape: Shape,
  extent: Area,
  proposed: Spool<Site>,
  points_in_reach: Size,
) -> Patch? {
  claim if succeeds and result is some(patch) {
    every site in proposed.records {
      if is_in(site.point(), extent) { patch.surrounds(site.point(), shape) }
    }
  }

  columns = extent.right - extent.left + shape.width + 1
  rows = extent.top - extent.bottom + shape.height + 1
  if max(columns, rows) > survey.max_side { return none }
  if not budget.has_room_for_chart(columns, rows) { return none }

  // A sweep takes the points within reach of its spot. This supposes that they're spread evenly.
  spot_reach = (2 * shape.width + 1) * (2 * shape.height + 1)
  group_reach = (columns + shape.width) * (rows + shape.height)
  estimated_points_per_sweep = Int(i128(points_in_reach) * spot_reach / group_reach)
  sweep_cost = positions_per_sweep + positions_per_point * estimated_points_per_sweep
  break_even_spots = columns * rows / sweep_cost
  if not has_more_spots_than(proposed, break_even_spots) { return none }
  Patch { left: extent.left, bottom: extent.bottom, columns, rows }
}

fn has_more_spots_than(sites: Spool<Site>, count: Int) -> Bool {
  if sites.size <= count { return false }
  var spots = Set<(Int, Int)>()
  for site in sites.reader() {
    _ = spots.add((site.x, site.y))
    if spots.size > count { return true }
  }

  false
}
