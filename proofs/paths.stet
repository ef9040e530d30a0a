// Shows that two pixels are in one region exactly when a path joins them.

import ../image { Image }
import ../regions { Connectivity, Regions, Split, rests_on }
import ../rules {
  PixelPath, are_joined, are_touching, column_of, is_foreground, is_path, pixel_count, row_of,
}
import ../runs { Run, are_in_order }
import ./layout { are_laid_out, first_pixel, pixel_has_position, run_at, value_at }

// The runs are the image's foreground.
pub spec fn are_runs_of(image: Image, runs: [Run]) -> Bool {
  are_in_order(runs)
    and are_laid_out(runs, image.width, pixel_count(image))
    and (every run in runs { run.end <= image.width })
    and every pixel in 0..pixel_count(image) {
      is_foreground(image, pixel) == (run_at(runs, image.width, pixel) >= 0)
    }
}

// Each pixel of a run is foreground, and has the position that the run gives it.
proof fn pixel_of_run(image: Image, runs: [Run], at: Int, x: Int) {
  require are_runs_of(image, runs), 0 <= at < runs.size, runs[at].start <= x < runs[at].end

  spec pixel = runs[at].y * image.width + x
  claim is_foreground(image, pixel)
    and row_of(image, pixel) == runs[at].y
    and column_of(image, pixel) == x
}

proof fn touching_pixels_share_a_region(
  image: Image,
  connectivity: Connectivity,
  runs: [Run],
  regions: Regions,
  a: Int,
  b: Int,
) {
  require are_runs_of(image, runs), regions.follow_touches(runs, connectivity.reach())
  require is_foreground(image, a), is_foreground(image, b), are_touching(image, connectivity, a, b)
  claim value_at(runs, image.width, regions.of_run, a)
    == value_at(runs, image.width, regions.of_run, b)

  (i, j) = (run_at(runs, image.width, a), run_at(runs, image.width, b))
  pixel_has_position(runs[i], image.width, a)

  // They're in the same run, or one run rests on the other.
  prove i == j or rests_on(runs[min(i, j)], runs[max(i, j)], connectivity.reach())
}

proof fn joined_pixels_share_a_region(
  image: Image,
  connectivity: Connectivity,
  runs: [Run],
  regions: Regions,
  a: Int,
  b: Int,
) {
  require are_runs_of(image, runs), regions.follow_touches(runs, connectivity.reach())
  require are_joined(image, connectivity, a, b)

  spec region = value_at(runs, image.width, regions.of_run, a)
  claim value_at(runs, image.width, regions.of_run, b) == region

  prove every path: PixelPath {
    if is_path(image, connectivity, path.pixels, a, b) {
      value_at(runs, image.width, regions.of_run, b) == region
    }
  } by {
    prove every at in 0..path.pixels.size {
      value_at(runs, image.width, regions.of_run, path.pixels[at]) == region
    } by {
      if at > 0 {
        touching_pixels_share_a_region(
          image,
          connectivity,
          runs,
          regions,
          path.pixels[at - 1],
          path.pixels[at],
        )
      }
    }
  }
}

proof fn path_joins(image: Image, connectivity: Connectivity, path: PixelPath, from: Int, to: Int) {
  require is_path(image, connectivity, path.pixels, from, to)
  claim are_joined(image, connectivity, from, to)
}

proof fn one_more_step(image: Image, connectivity: Connectivity, from: Int, a: Int, b: Int) {
  require is_foreground(image, b), are_touching(image, connectivity, a, b)
  claim if are_joined(image, connectivity, from, a) { are_joined(image, connectivity, from, b) }

  prove every path: PixelPath {
    if is_path(image, connectivity, path.pixels, from, a) {
      are_joined(image, connectivity, from, b)
    }
  } by {
    path_joins(image, connectivity, PixelPath { pixels: path.pixels + [b] }, from, b)
  }
}

// A path that reaches one pixel of a run can reach them all.
proof fn along_a_run(
  image: Image,
  connectivity: Connectivity,
  runs: [Run],
  from: Int,
  at: Int,
  x: Int,
) {
  require are_runs_of(image, runs), 0 <= at < runs.size, runs[at].start <= x < runs[at].end
  decreases x

  spec pixel = runs[at].y * image.width + x
  claim are_joined(image, connectivity, from, pixel)
    == are_joined(image, connectivity, from, first_pixel(runs[at], image.width))

  if x > runs[at].start {
    along_a_run(image, connectivity, runs, from, at, x - 1)
    one_more_step(image, connectivity, from, pixel - 1, pixel)

    // The step can be taken backward too.
    one_more_step(image, connectivity, from, pixel, pixel - 1)
  }
}

proof fn between_runs(
  image: Image,
  connectivity: Connectivity,
  runs: [Run],
  from: Int,
  upper: Int,
  lower: Int,
) {
  require are_runs_of(image, runs), 0 <= upper < lower < runs.size
  require rests_on(runs[upper], runs[lower], connectivity.reach())
  claim are_joined(image, connectivity, from, first_pixel(runs[upper], image.width))
    == are_joined(image, connectivity, from, first_pixel(runs[lower], image.width))

  // The two runs touch at these pixels.
  x = Int(max(runs[upper].start, runs[lower].start))
  (upper_x, lower_x) = (min(x, runs[upper].end - 1), min(x, runs[lower].end - 1))
  (a, b) = (runs[upper].y * image.width + upper_x, runs[lower].y * image.width + lower_x)
  pixel_of_run(image, runs, upper, upper_x)
  along_a_run(image, connectivity, runs, from, upper, upper_x)
  along_a_run(image, connectivity, runs, from, lower, lower_x)
  one_more_step(image, connectivity, from, a, b)

  // The step can be taken upward too.
  one_more_step(image, connectivity, from, b, a)
}

// Putting the runs that `a` is joined to on one side parts none that touch, so its region is there.
proof fn pixels_of_a_region_are_joined(
  image: Image,
  connectivity: Connectivity,
  runs: [Run],
  regions: Regions,
  a: Int,
  b: Int,
) {
  require are_runs_of(image, runs), regions.follow_touches(runs, connectivity.reach())
  require is_foreground(image, a)
  require value_at(runs, image.width, regions.of_run, a)
    == value_at(runs, image.width, regions.of_run, b)
  claim are_joined(image, connectivity, a, b)

  split = Split {
    is_left: runs.map(run => are_joined(image, connectivity, a, first_pixel(run, image.width))),
  }

  prove every lower in 0..runs.size {
    every upper in 0..lower {
      if rests_on(runs[upper], runs[lower], connectivity.reach()) {
        split.is_left[upper] == split.is_left[lower]
      }
    }
  } by {
    between_runs(image, connectivity, runs, a, upper, lower)
  }

  prove split.parts_no_touching(runs, connectivity.reach())

  (i, j) = (run_at(runs, image.width, a), run_at(runs, image.width, b))
  prove split.is_left[i] == split.is_left[j]
  path_joins(image, connectivity, PixelPath { pixels: [a] }, a, a)
  along_a_run(image, connectivity, runs, a, i, a - runs[i].y * image.width)
  along_a_run(image, connectivity, runs, a, j, b - runs[j].y * image.width)
}

pub proof fn regions_follow_paths(
  image: Image,
  connectivity: Connectivity,
  runs: [Run],
  regions: Regions,
  a: Int,
  b: Int,
) {
  require are_runs_of(image, runs), regions.follow_touches(runs, connectivity.reach())
  require is_foreground(image, a)

  spec is_one_region =
    value_at(runs, image.width, regions.of_run, a) == value_at(runs, image.width, regions.of_run, b)
  claim are_joined(image, connectivity, a, b) == is_one_region

  if is_one_region {
    pixels_of_a_region_are_joined(image, connectivity, runs, regions, a, b)
  }

  if are_joined(image, connectivity, a, b) {
    joined_pixels_share_a_region(image, connectivity, runs, regions, a, b)
  }
}
