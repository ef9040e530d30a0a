// Finds which blobs lie in others' holes, and how large each would be with its holes filled.
//
// The gaps between runs are joined into spaces, just as runs are joined into regions. A frame of
// background around the image makes all that's outside into one space, and every other is a hole.

import ./filling { are_filled_areas, filled_areas_are_right, find_filled_areas }
import ./image { Bitmap, max_pixels }
import ./labeling { Labeling, next_label_is_given, no_label }
import ./proofs/gaps { are_gaps_of, gap_start, holes_follow_runs, is_between, lie_between }
import ./proofs/parents {
  are_parents, is_around_region, is_around_space, nothing_is_around_the_outside,
  region_is_in_its_space, space_is_in_its_wall,
}
import ./proofs/scene { scene_of }
import ./proofs/spaces { Tray }
import ./regions { Connectivity, Regions, are_first_met, find_regions }
import ./runs { Run, are_in_order }

// Returns the blobs' parents and their filled areas, in order. A parent is the label of the
// innermost blob that shuts another in, or `no_label`.
pub fn find_nesting(
  bitmap: Bitmap,
  runs: [Run],
  regions: Regions,
  labeling: Labeling,
  connectivity: Connectivity,
) -> (List<u32>, List<Int>) {
  spec scene = scene_of(bitmap, connectivity, runs, regions, labeling)
  proved require scene.is_sound(), runs.size <= max_pixels
  claim result.0.size == labeling.count and are_parents(scene, result.0)
  claim every at, parent in result.0 { parent <= at }
  claim are_filled_areas(scene, result.1)

  gaps = find_gaps(bitmap, runs)
  spaces = find_regions(gaps, background_connectivity(connectivity))
  proof holes_follow_runs(
    gaps,
    runs,
    bitmap.width,
    bitmap.height,
    spaces,
    background_connectivity(connectivity).reach(),
  )

  spec tray = Tray { scene, gaps, spaces }
  proof nothing_is_around_the_outside(tray)

  // These have the innermost blob around each space and each region that's been met so far. Both
  // are numbered in reading order, so one is new if its number is the list's size.
  var around_space: List<u32> = [no_label], around_region = List<u32>(), parents = List<u32>()
  for at, run in runs {
    invariant are_first_met(regions.of_run, at, around_region.size)
    invariant are_first_met(
      spaces.of_run,
      if at == 0 { 1 } else { at + runs[at - 1].y + 2 },
      around_space.size,
    )
    invariant labeling.has_given(parents.size, around_region.size)
    invariant every label in around_space { label <= parents.size }
    invariant every label in around_region { label <= parents.size }
    invariant every space, label in around_space { is_around_space(tray, label, space) }
    invariant every region, label in around_region { is_around_region(scene, label, region) }

    // Each parent was copied from `around_region`.
    invariant are_parents(scene, parents)

    region = regions.of_run[at]
    label = labeling.of_region[region]

    // Each row has one more gap than it has runs, and the frame's top comes before them all.
    gap_before = at + run.y + 1
    prove are_first_met(spaces.of_run, gap_before + 1, around_space.size)

    // What's just left of a region's first run is the space that it lies in.
    if region == around_region.size {
      proof region_is_in_its_space(tray, at, around_space[spaces.of_run[gap_before]])
      proof next_label_is_given(labeling, parents.size, region)
      around_region.push(around_space[spaces.of_run[gap_before]])
      if label != no_label { parents.push(around_region[region]) }
    }

    // What's just left of a hole's first gap is its wall. If that's a speck, look further out.
    if spaces.of_run[gap_before + 1] == around_space.size {
      proof space_is_in_its_wall(tray, at, around_region[region])
      around_space.push(if label != no_label { label } else { around_region[region] })
    }
  }

  filled_areas = find_filled_areas(runs, regions, labeling, spaces, around_space)
  proof filled_areas_are_right(tray, around_space, filled_areas)
  (parents, filled_areas)
}

// Where foreground joins across a corner, background can't, and the other way around.
pub fn background_connectivity(foreground: Connectivity) -> Connectivity {
  match foreground {
    :four => :eight
    :eight => :four
  }
}

// Returns the background's runs, in the image with a frame of one pixel around it. So their
// positions are one more than the image's own.
fn find_gaps(bitmap: Bitmap, runs: [Run]) -> List<Run> {
  proved require are_in_order(runs)
  proved require every run in runs { run.end <= bitmap.width and run.y < bitmap.height }
  claim are_gaps_of(result, runs, bitmap.width, bitmap.height)

  var gaps = List<Run>(), next = 0
  gaps.reserve(runs.size + bitmap.height + 2)
  for y in 0..u32(bitmap.height + 2) {
    invariant gaps.size == next + y and lie_between(gaps, runs, bitmap.width)

    var start: u32 = 0
    while runs.get(next) is some(run) and run.y + 1 == y {
      invariant is_between(runs, next, y) and start == gap_start(runs, next, y)

      gaps.push(Run { y, start, end: run.start + 1 })
      start = run.end + 1
      next += 1
    }

    gaps.push(Run { y, start, end: u32(bitmap.width + 2) })
  }

  gaps
}
