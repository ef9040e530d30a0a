// Finds which blobs lie in others' holes.

import ./background { Background, gap_after, gap_before }
import ./image { Bitmap, max_pixels }
import ./labeling { Labeling, next_label_is_given, no_label }
import ./proofs/foreground { foreground_of }
import ./proofs/gaps { holes_follow_runs }
import ./proofs/parents {
  are_around_spaces, are_parents, is_around_region, is_around_space, nothing_is_around_the_outside,
  region_is_in_its_space, space_is_in_its_wall,
}
import ./proofs/spaces { Layers }
import ./regions { Connectivity, Regions, are_first_met }
import ./runs { Run }

// Each item is the label of the innermost blob that shuts something in, or `no_label`.
pub data Nesting {
  // For each blob, in order.
  parents: List<u32>,
  // For each space of the background.
  around_space: List<u32>,
}

// Only the proof needs the bitmap and the connectivity.
pub fn find_nesting(
  bitmap: Bitmap,
  connectivity: Connectivity,
  runs: [Run],
  regions: Regions,
  labeling: Labeling,
  background: Background,
) -> Nesting {
  spec foreground = foreground_of(bitmap, connectivity, runs, regions, labeling)
  spec layers = Layers { foreground, background }

  proved require layers.is_sound(), runs.size <= max_pixels
  claim result.parents.size == labeling.count and are_parents(foreground, result.parents)
  claim every at, parent in result.parents { parent <= at }
  claim are_around_spaces(layers, result.around_space)

  spaces = background.spaces
  proof holes_follow_runs(
    background.gaps,
    runs,
    bitmap.width,
    bitmap.height,
    spaces,
    1 - connectivity.reach(),
  )
  proof nothing_is_around_the_outside(layers)

  // These have the innermost blob around each space and each region that's been met so far. Both
  // are numbered in reading order, so one is new if its number is the list's size.
  var around_space: List<u32> = [no_label], around_region = List<u32>(), parents = List<u32>()
  for at, run in runs {
    invariant are_first_met(regions.of_run, at, around_region.size)

    // The gaps that have been met end after the latest run. At first there's just the frame's top.
    invariant are_first_met(
      spaces.of_run,
      if at == 0 { 1 } else { gap_after(runs[at - 1], at - 1) + 1 },
      around_space.size,
    )
    invariant labeling.has_given(parents.size, around_region.size)
    invariant every label in around_space { label <= parents.size }
    invariant every label in around_region { label <= parents.size }
    invariant every space, label in around_space { is_around_space(layers, label, space) }
    invariant every region, label in around_region { is_around_region(foreground, label, region) }

    // Each parent was copied from `around_region`.
    invariant are_parents(foreground, parents)

    region = regions.of_run[at]
    label = labeling.of_region[region]
    prove are_first_met(spaces.of_run, gap_after(run, at), around_space.size)

    // What's just left of a region's first run is the space that it lies in.
    if region == around_region.size {
      proof region_is_in_its_space(layers, at, around_space[spaces.of_run[gap_before(run, at)]])
      proof next_label_is_given(labeling, parents.size, region)
      around_region.push(around_space[spaces.of_run[gap_before(run, at)]])
      if label != no_label { parents.push(around_region[region]) }
    }

    // What's just left of a hole's first gap is its wall. If that's a speck, look further out.
    if spaces.of_run[gap_after(run, at)] == around_space.size {
      proof space_is_in_its_wall(layers, at, around_region[region])
      around_space.push(if label != no_label { label } else { around_region[region] })
    }
  }

  Nesting { parents, around_space }
}
