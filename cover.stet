// Counts the foreground that lies in holes, without visiting it, since what's nested deeply lies in
// many holes at once.

import ./interior { Interior }
import ./labeling { Labeling, no_label }
import ./runs { Run }

// Returns, for each run, the number of foreground pixels that are read before it.
pub fn foreground_before(runs: [Run]) -> List<u32> {
  var before = List.filled(runs.size, u32(0))
  for at in 1..runs.size { before[at] = before[at - 1] + u32(runs[at - 1].size()) }
  before
}

// Returns the number of foreground pixels in each hole that's listed. `own_runs` has the index of
// each of the part's walls among all the runs.
pub fn count_covered(
  before: [u32],
  own_runs: [u32],
  interior: Interior,
  listed: Labeling,
) -> List<Int> {
  var covered = List.filled(listed.count, 0)
  for at, wall in interior.left_walls {
    label = listed.of_region[interior.spaces.of_run[at]]
    if label == no_label { continue }

    // A span has all the runs that come after its left wall, and before its right one.
    covered[label - 1] += before[own_runs[wall + 1]] - before[own_runs[wall] + 1]
  }

  covered
}
