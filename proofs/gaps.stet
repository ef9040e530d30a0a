// Says where the gaps between runs are. A gap's position is in the frame, which is one more than in
// the image.

import ../regions { Regions, are_numbered_in_order }
import ../runs { Run, are_in_order }
import ./points { a_step_stays_in_a_region, region_over, run_over }

// Whether a place in row y of the frame can come just before run `next`.
pub spec fn is_between(runs: [Run], next: Int, y: Int) -> Bool {
  0 <= next <= runs.size
    and (next == 0 or runs[next - 1].y + 1 <= y)
    and (next == runs.size or runs[next].y + 1 >= y)
}

pub spec fn gap_start(runs: [Run], next: Int, y: Int) -> Int {
  if runs.get(next - 1) is some(run) and run.y + 1 == y { run.end + 1 } else { 0 }
}

pub spec fn gap_end(runs: [Run], width: Int, next: Int, y: Int) -> Int {
  if runs.get(next) is some(run) and run.y + 1 == y { run.start + 1 } else { width + 2 }
}

// Each row has one more gap than it has runs, so a gap's index and row say which run is next.
pub spec fn lie_between(gaps: [Run], runs: [Run], width: Int) -> Bool {
  every at, gap in gaps {
    is_between(runs, at - gap.y, gap.y)
      and gap.start == gap_start(runs, at - gap.y, gap.y)
      and gap.end == gap_end(runs, width, at - gap.y, gap.y)
  }
}

pub spec fn are_gaps_of(gaps: [Run], runs: [Run], width: Int, height: Int) -> Bool {
  are_in_order(runs)
    and are_in_order(gaps)
    and width >= 0
    and height >= 0
    and (every run in runs { run.end <= width and run.y < height })
    and gaps.size == runs.size + height + 2
    and (every gap in gaps { gap.y < height + 2 })
    and lie_between(gaps, runs, width)
}

pub proof fn gap_is_in_row(gaps: [Run], runs: [Run], width: Int, height: Int, next: Int, y: Int) {
  require are_gaps_of(gaps, runs, width, height), is_between(runs, next, y), 0 <= y < height + 2
  claim gaps[next + y].y == y
}

// The gaps cover all of the frame that the runs don't.
pub proof fn gaps_are_the_background(
  gaps: [Run],
  runs: [Run],
  width: Int,
  height: Int,
  x: Int,
  y: Int,
) {
  require are_gaps_of(gaps, runs, width, height), -1 <= x <= width, -1 <= y <= height
  claim (run_over(gaps, x + 1, y + 1) >= 0) == (run_over(runs, x, y) < 0)

  if run_over(runs, x, y) < 0 {
    next = runs.find_where(run => run.y > y or (run.y == y and run.start > x)) else runs.size
    gap_is_in_row(gaps, runs, width, height, next, y + 1)
  }
}

// The frame's left side is all in the first space.
pub proof fn left_side_is_outside(
  gaps: [Run],
  runs: [Run],
  width: Int,
  height: Int,
  spaces: Regions,
  reach: Int,
  y: Int,
) {
  require are_gaps_of(gaps, runs, width, height), 0 <= y < height + 2, 0 <= reach <= 1
  require spaces.follow_touches(gaps, reach), are_numbered_in_order(spaces.of_run, spaces.count)
  decreases y
  claim region_over(gaps, spaces, 0, y) == 0

  gaps_are_the_background(gaps, runs, width, height, -1, y - 1)
  if y > 0 {
    left_side_is_outside(gaps, runs, width, height, spaces, reach, y - 1)

    // Each row's first gap touches the one above it.
    a_step_stays_in_a_region(gaps, spaces, reach, 0, y - 1, 0, y)
  }
}

// Every gap follows a run, or else it's outside.
pub proof fn holes_follow_runs(
  gaps: [Run],
  runs: [Run],
  width: Int,
  height: Int,
  spaces: Regions,
  reach: Int,
) {
  require are_gaps_of(gaps, runs, width, height), 0 <= reach <= 1
  require spaces.follow_touches(gaps, reach), are_numbered_in_order(spaces.of_run, spaces.count)
  claim every at, gap in gaps {
    spaces.of_run[at] == 0 or (runs.get(at - gap.y - 1) is some(run) and run.y + 1 == gap.y)
  } by {
    left_side_is_outside(gaps, runs, width, height, spaces, reach, gap.y)
  }
}
