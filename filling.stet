// Works out the area that each blob would have if it were solid.
//
// Each stretch of a row of the solid blob starts where one of the blob's own runs does, and ends
// where one does, with the outside beyond. So its area is the total of those ends, less the total
// of those starts. What lies in a hole is never visited, so nesting adds no work.

import ./labeling { Labeling, no_label }
import ./regions { Regions }
import ./runs { Run }

// Returns a filled area for each label, in order. `spaces` joins up the gaps between the runs, and
// `around_space` has the label of the innermost blob around each space.
pub fn find_filled_areas(
  runs: [Run],
  regions: Regions,
  labeling: Labeling,
  spaces: Regions,
  around_space: [u32],
) -> List<Int> {
  var areas = List.filled(labeling.count, 0)
  for at, run in runs {
    label = labeling.of_region[regions.of_run[at]]
    if label == no_label { continue }

    // Each row has one more gap than it has runs, and the frame's top comes before them all.
    gap_before = at + run.y + 1
    if around_space[spaces.of_run[gap_before]] != label { areas[label - 1] -= run.start }
    if around_space[spaces.of_run[gap_before + 1]] != label { areas[label - 1] += run.end }
  }

  areas
}
