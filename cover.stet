// Counts the foreground that lies in holes, without visiting it, since what's nested deeply lies in
// many holes at once.

part proofs/cover

import ./image { max_pixels }
import ./interior { Interior }
import ./labeling { Labeling, no_label }
import ./proofs/foreground { owners_of }
import ./proofs/layout { are_laid_out, first_pixel }
import ./proofs/points { run_over }
import ./proofs/totals { over_runs }
import ./runs { Run, are_in_order }

// Each count is the one before it, plus that run's size.
pub spec fn are_running_totals(before: [u32], runs: [Run]) -> Bool {
  before.size == runs.size
    and (every at in 1..runs.size { before[at] == before[at - 1] + runs[at - 1].size() })
    and every later in 0..runs.size {
      every earlier in 0..later { before[earlier] <= before[later] }
    }
}

// Whether these are indexes below `limit`, in rising order.
pub spec fn are_rising(indexes: [u32], limit: Int) -> Bool {
  every later in 0..indexes.size {
    indexes[later] < limit and every earlier in 0..later { indexes[earlier] < indexes[later] }
  }
}

// What's counted for the span with this index.
pub spec fn cover_of(before: [u32], own_runs: [u32], left_walls: [u32], at: Int) -> Int {
  wall = left_walls.get(at) else 0
  (left, right) = (own_runs.get(wall) else 0, own_runs.get(wall + 1) else 0)
  Int(before.get(right) else 0) - Int(before.get(left + 1) else 0)
}

// Returns, for each run, the number of foreground pixels that are read before it.
pub fn foreground_before(runs: [Run]) -> List<u32> {
  proved require are_in_order(runs), runs.sum(run => run.size()) <= max_pixels
  claim are_running_totals(result, runs)

  var before = List.filled(runs.size, u32(0))
  for at in 1..runs.size {
    invariant runs.is_empty() or before[at - 1] == runs[..at - 1].sum(run => run.size())

    before[at] = before[at - 1] + u32(runs[at - 1].size())
  }

  before
}

// Returns the number of foreground pixels in each hole that's listed. `own_runs` has the index of
// each of the part's walls among all the runs.
pub fn count_covered(
  before: [u32],
  own_runs: [u32],
  interior: Interior,
  hole_labeling: Labeling,
) -> List<Int> {
  spec owners = owners_of(interior.spaces, hole_labeling)

  proved require are_rising(own_runs, before.size), before.is_sorted()
  proved require interior.spaces.number_each_of(interior.spans)
  proved require interior.left_walls.size == interior.spans.size <= max_pixels
  proved require every wall in interior.left_walls { wall + 1 < own_runs.size <= max_pixels }
  proved require hole_labeling.is_in_order(), hole_labeling.of_region.size == interior.spaces.count
  proved require before.size <= max_pixels
  claim result.size == hole_labeling.count
  claim every index, count in result {
    count == over_runs(
      owners,
      index + 1,
      owners.size,
      span => cover_of(before, own_runs, interior.left_walls, span),
    )
  }

  var covered = List.filled(hole_labeling.count, 0)
  for at, wall in interior.left_walls {
    invariant every index, count in covered {
      count == over_runs(
        owners,
        index + 1,
        at,
        span => cover_of(before, own_runs, interior.left_walls, span),
      )
    }

    label = hole_labeling.of_region[interior.spaces.of_run[at]]
    if label == no_label { continue }

    // A span has all the runs that come after its left wall, and before its right one.
    covered[label - 1] += before[own_runs[wall + 1]] - before[own_runs[wall] + 1]
  }

  covered
}
