// Finds the run that's at a position.

import ../regions { Regions, rests_on }
import ../runs { Run, are_in_order }

// The index of the run that covers a position, or else -1.
pub spec fn run_over(runs: [Run], x: Int, y: Int) -> Int {
  opaque

  claim -1 <= result < runs.size
  claim if result >= 0 {
    runs[result].covers(x, y)
  } else {
    every run in runs { not run.covers(x, y) }
  }

  runs.find_where(run => run.covers(x, y)) else -1
}

// The region that has a position, or else -1.
pub spec fn region_over(runs: [Run], regions: Regions, x: Int, y: Int) -> Int {
  at = run_over(runs, x, y)
  if 0 <= at < regions.of_run.size { Int(regions.of_run[at]) } else { -1 }
}

// Whether a step of this size leads to a pixel that touches.
pub spec fn is_step(reach: Int, across: Int, down: Int) -> Bool {
  -1 <= across <= 1 and -1 <= down <= 1 and (reach == 1 or across == 0 or down == 0)
}

pub proof fn a_step_stays_in_a_region(
  runs: [Run],
  regions: Regions,
  reach: Int,
  x: Int,
  y: Int,
  to_x: Int,
  to_y: Int,
) {
  require are_in_order(runs), 0 <= reach <= 1, regions.follow_touches(runs, reach)
  require run_over(runs, x, y) >= 0, run_over(runs, to_x, to_y) >= 0
  require is_step(reach, to_x - x, to_y - y)
  claim region_over(runs, regions, x, y) == region_over(runs, regions, to_x, to_y)

  (i, j) = (run_over(runs, x, y), run_over(runs, to_x, to_y))
  prove i == j or rests_on(runs[min(i, j)], runs[max(i, j)], reach)
}
