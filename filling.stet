// Works out the area that each blob would have if it were solid.
//
// Each stretch of a row of the solid blob starts where one of the blob's own runs does, and ends
// where one does, with the outside beyond. So its area is the total of those ends, less the total
// of those starts. What lies in a hole is never visited, so nesting adds no work.

part proofs/filling

import ./background { gap_after, gap_before }
import ./image { max_pixels }
import ./labeling { Labeling, no_label }
import ./proofs/foreground { Foreground, owners_of, shape_is_made_of_runs }
import ./proofs/gaps { gap_is_in_row }
import ./proofs/outline { run_is_of_its_shape }
import ./proofs/parents { are_around_spaces, shape_in, shape_is_shown, wall_is_innermost }
import ./proofs/solid { end_less_start, ends_add_up, ends_along_a_run }
import ./proofs/spaces { Layers }
import ./proofs/totals { along, over_runs, total_from_runs }
import ./regions { Regions }
import ./runs { Run }
import ./shapes { Point }

// Returns a filled area for each label, in order. `spaces` joins up the gaps between the runs, and
// `around_space` has the label of the innermost blob around each space.
pub fn find_filled_areas(
  runs: [Run],
  regions: Regions,
  labeling: Labeling,
  spaces: Regions,
  around_space: [u32],
) -> List<Int> {
  proved require labeling.is_in_order(), labeling.of_region.size == regions.count
  proved require regions.number_each_of(runs), runs.size <= max_pixels
  proved require every at, run in runs { gap_after(run, at) < spaces.of_run.size }
  proved require every space in spaces.of_run { space < around_space.size }
  claim are_totals_of_ends(result, runs, regions, labeling, spaces, around_space, runs.size)

  var areas = List.filled(labeling.count, 0)
  for at, run in runs {
    // A total may be negative until its blob's row is done.
    invariant are_totals_of_ends(areas, runs, regions, labeling, spaces, around_space, at)

    label = labeling.of_region[regions.of_run[at]]
    if label == no_label { continue }

    // An end that faces one of the blob's own holes isn't an end of the solid blob.
    if around_space[spaces.of_run[gap_before(run, at)]] != label { areas[label - 1] -= run.start }
    if around_space[spaces.of_run[gap_after(run, at)]] != label { areas[label - 1] += run.end }
  }

  areas
}
