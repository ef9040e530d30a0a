// Discards specks, gives labels to the regions that are left, and paints them.

import ./image { max_pixels }
import ./proofs/areas { area_of }
import ./proofs/layout { are_laid_out, value_at }
import ./regions { Regions }
import ./runs { Run }

// The label of the background and of specks.
export const no_label: u32 = 0

// The regions that are kept have the labels from 1 to `count`.
pub data Labeling { count: Size, of_region: List<u32> }

// The labels from 1 to `count` go to regions in order, one each.
pub spec fn Labeling.is_in_order(self) -> Bool {
  (every label in 1..@count + 1 {
    any given in @of_region { given == label }
  })
    and every later, label in @of_region {
      label <= @count
        and every earlier in 0..later { label == no_label or @of_region[earlier] < label }
    }
}

// Whether the regions before `limit` have the first `given` labels.
pub spec fn Labeling.has_given(self, given: Int, limit: Int) -> Bool {
  given <= @count and every region, label in @of_region {
    label == no_label or (label <= given) == (region < limit)
  }
}

// The next region that's kept has the next label.
pub proof fn next_label_is_given(labeling: Labeling, given: Int, region: Int) {
  require labeling.is_in_order(), given >= 0, labeling.has_given(given, region)
  require 0 <= region < labeling.of_region.size

  spec label = labeling.of_region[region]
  claim label == no_label or label == given + 1
  claim labeling.has_given(max(given, label), region + 1)
}

// The label of a region, or of the background if `region` is -1.
pub spec fn Labeling.label_of(self, region: Int) -> u32 { @of_region.get(region) else no_label }

pub spec fn is_painted(
  labels: [u32],
  width: Int,
  runs: [Run],
  regions: Regions,
  labeling: Labeling,
) -> Bool {
  every pixel, label in labels {
    label == labeling.label_of(value_at(runs, width, regions.of_run, pixel))
  }
}

// The labels that `paint` writes, or would write if the table had room.
pub spec fn painting(
  size: Int,
  width: Int,
  runs: [Run],
  regions: Regions,
  labeling: Labeling,
) -> List<u32> {
  range_list(0, size).map(pixel => labeling.label_of(value_at(runs, width, regions.of_run, pixel)))
}

pub fn region_areas(runs: [Run], regions: Regions) -> List<Int> {
  proved require runs.size <= max_pixels, regions.number_each_of(runs)
  claim result.size == regions.count
  claim every region, area in result { area == area_of(runs, regions.of_run, region, runs.size) }

  var areas = List.filled(regions.count, 0)
  for at, run in runs { areas[regions.of_run[at]] += run.size() }
  areas
}

pub fn assign_labels(areas: [Int], min_area: Int) -> Labeling {
  proved require areas.size <= max_pixels
  claim result.is_in_order() and result.of_region.size == areas.size
  claim every region, label in result.of_region {
    (label != no_label) == (areas[region] >= min_area)
  }

  var count: Size = 0, of_region = List.filled(areas.size, no_label)
  for region, area in areas {
    if area < min_area { continue }
    count += 1
    of_region[region] = u32(count)
  }

  Labeling { count, of_region }
}

// Writes every label once, from first to last, since this is most of a call's memory traffic.
pub simd fn paint(
  edit labels: [u32],
  width: Size,
  runs: [Run],
  regions: Regions,
  labeling: Labeling,
) {
  proved require are_laid_out(runs, width, labels.size)
  proved require regions.number_each_of(runs), labeling.of_region.size == regions.count
  claim is_painted(labels, width, runs, regions, labeling)
  claim never allocates

  var painted: Size = 0
  for at, run in runs {
    start = run.y * width + run.start
    end = run.y * width + run.end

    labels[painted..start].fill(no_label)
    labels[start..end].fill(labeling.of_region[regions.of_run[at]])
    painted = end
  }

  labels[painted..].fill(no_label)
}
