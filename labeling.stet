// Discards specks, gives labels to the regions that are left, and paints them.

import ./regions { Regions }
import ./runs { Run }

// The label of the background and of specks.
export const no_label: u32 = 0

// The regions that are kept have the labels from 1 to `count`.
pub data Labeling { count: Size, of_region: List<u32> }

pub fn region_areas(runs: [Run], regions: Regions) -> List<Int> {
  var areas = List.filled(regions.count, 0)
  for at, run in runs { areas[regions.of_run[at]] += run.size() }
  areas
}

pub fn assign_labels(areas: [Int], min_area: Int) -> Labeling {
  var count: Size = 0, of_region = List.filled(areas.size, no_label)
  for region, area in areas {
    if area < min_area { continue }
    count += 1
    of_region[region] = u32(count)
  }

  Labeling { count, of_region }
}

// Writes every label once, from first to last, since this is most of a call's memory traffic.
pub simd fn paint(
  edit labels: [u32],
  width: Size,
  runs: [Run],
  regions: Regions,
  labeling: Labeling,
) {
  var painted: Size = 0
  for at, run in runs {
    start = run.y * width + run.start
    end = run.y * width + run.end
    labels[painted..start].fill(no_label)
    labels[start..end].fill(labeling.of_region[regions.of_run[at]])
    painted = end
  }

  labels[painted..].fill(no_label)
}
