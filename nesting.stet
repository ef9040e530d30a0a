// Finds which blobs lie in others' holes.
//
// The gaps between runs are joined into spaces, just as runs are joined into regions. A frame of
// background around the image makes all that's outside into one space, and every other is a hole.

import ./image { Bitmap, max_pixels }
import ./labeling { Labeling, no_label }
import ./regions { Connectivity, Regions, find_regions }
import ./runs { Run, are_in_order }

// Returns, for each blob in order, the label of the innermost blob that shuts it in, or `no_label`.
pub fn find_parents(
  bitmap: Bitmap,
  runs: [Run],
  regions: Regions,
  labeling: Labeling,
  connectivity: Connectivity,
) -> List<u32> {
  proved require are_in_order(runs), every run in runs { run.end <= bitmap.width }
  proved require runs.size <= max_pixels

  spaces = find_regions(find_gaps(bitmap, runs), background_connectivity(connectivity))

  // These have the innermost blob around each space and each region that's been met so far. Both
  // are numbered in reading order, so one is new if its number is the list's size.
  var around_space: List<u32> = [no_label], around_region = List<u32>(), parents = List<u32>()
  for at, run in runs {
    region = regions.of_run[at]
    label = labeling.of_region[region]

    // Each row has one more gap than it has runs, and the frame's top comes before them all.
    gap_before = at + run.y + 1

    // What's just left of a region's first run is the space that it lies in.
    if region == around_region.size {
      around_region.push(around_space[spaces.of_run[gap_before]])
      if label != no_label { parents.push(around_region[region]) }
    }

    // What's just left of a hole's first gap is its wall. If that's a speck, look further out.
    if spaces.of_run[gap_before + 1] == around_space.size {
      around_space.push(if label != no_label { label } else { around_region[region] })
    }
  }

  parents
}

// Where foreground joins across a corner, background can't, and the other way around.
fn background_connectivity(foreground: Connectivity) -> Connectivity {
  match foreground {
    :four => :eight
    :eight => :four
  }
}

// Returns the background's runs, in the image with a frame of one pixel around it. So their
// positions are one more than the image's own.
fn find_gaps(bitmap: Bitmap, runs: [Run]) -> List<Run> {
  proved require are_in_order(runs), every run in runs { run.end <= bitmap.width }
  claim are_in_order(result) and result.size <= runs.size + bitmap.height + 2

  var gaps = List<Run>(), next = 0
  gaps.reserve(runs.size + bitmap.height + 2)
  for y in 0..u32(bitmap.height + 2) {
    var start: u32 = 0
    while runs.get(next) is some(run) and run.y + 1 == y {
      invariant if runs.get(next) is some(coming) and coming.y + 1 == y { start <= coming.start }

      gaps.push(Run { y, start, end: run.start + 1 })
      start = run.end + 1
      next += 1
    }

    gaps.push(Run { y, start, end: u32(bitmap.width + 2) })
  }

  gaps
}
