// Joins the gaps between runs into spaces, just as runs are joined into regions. A frame of
// background around the image makes all that's outside into one space, and every other is a hole.

import ./image { Bitmap, max_pixels }
import ./proofs/gaps { are_gaps_of, gap_start, is_between, lie_between }
import ./regions { Connectivity, Regions, are_numbered_in_order, find_regions }
import ./runs { Run, are_in_order }

// The gaps are freed once they're joined, since keeping them would raise a call's peak memory.
pub data Background { gaps: ProofOnly<List<Run>>, spaces: Regions }

pub spec fn Background.is_of(
  self,
  runs: [Run],
  width: Int,
  height: Int,
  connectivity: Connectivity,
) -> Bool {
  are_gaps_of(@gaps, runs, width, height)
    and @spaces.follow_touches(@gaps, 1 - connectivity.reach())
    and are_numbered_in_order(@spaces.of_run, @spaces.count)
}

// The index of the gap that's just left of a run, given the run's own index. Each row has one more
// gap than it has runs, and the frame's top comes before them all.
pub fn gap_before(run: Run, at: Size) -> Int { at + run.y + 1 }

// The index of the gap that's just right of it.
pub fn gap_after(run: Run, at: Size) -> Int { gap_before(run, at) + 1 }

pub fn find_background(bitmap: Bitmap, runs: [Run], connectivity: Connectivity) -> Background {
  proved require are_in_order(runs), runs.size <= max_pixels
  proved require every run in runs { run.end <= bitmap.width and run.y < bitmap.height }
  claim result.is_of(runs, bitmap.width, bitmap.height, connectivity)

  gaps = find_gaps(bitmap, runs)
  spaces = find_regions(gaps, background_connectivity(connectivity))
  Background { gaps: proof_only(gaps), spaces }
}

// Where foreground joins across a corner, background can't, and the other way around.
pub fn background_connectivity(foreground: Connectivity) -> Connectivity {
  match foreground {
    :four => :eight
    :eight => :four
  }
}

// Returns the background's runs, in the image with a frame of one pixel around it. So their
// positions are one more than the image's own.
fn find_gaps(bitmap: Bitmap, runs: [Run]) -> List<Run> {
  proved require are_in_order(runs)
  proved require every run in runs { run.end <= bitmap.width and run.y < bitmap.height }
  claim are_gaps_of(result, runs, bitmap.width, bitmap.height)

  var gaps = List<Run>(), next = 0
  gaps.reserve(runs.size + bitmap.height + 2)
  for y in 0..u32(bitmap.height + 2) {
    invariant gaps.size == next + y and lie_between(gaps, runs, bitmap.width)

    var start: u32 = 0
    while runs.get(next) is some(run) and run.y + 1 == y {
      invariant is_between(runs, next, y) and start == gap_start(runs, next, y)

      gaps.push(Run { y, start, end: run.start + 1 })
      start = run.end + 1
      next += 1
    }

    gaps.push(Run { y, start, end: u32(bitmap.width + 2) })
  }

  gaps
}
