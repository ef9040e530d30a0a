// Relates runs to the places that their pixels have in reading order.

import ../runs { Run }

pub spec fn first_pixel(run: Run, width: Int) -> Int { run.y * width + run.start }

pub spec fn end_pixel(run: Run, width: Int) -> Int { run.y * width + run.end }

pub spec fn has_pixel(run: Run, width: Int, pixel: Int) -> Bool {
  first_pixel(run, width) <= pixel < end_pixel(run, width)
}

// The index of the run that has a pixel, or else -1.
pub spec fn run_at(runs: [Run], width: Int, pixel: Int) -> Int {
  opaque

  claim -1 <= result < runs.size
  claim if result >= 0 {
    has_pixel(runs[result], width, pixel)
  } else {
    every run in runs { not has_pixel(run, width, pixel) }
  }

  runs.find_where(run => has_pixel(run, width, pixel)) else -1
}

// Given a value for each run, this is the one for a pixel's run, or else -1.
pub spec fn value_at(runs: [Run], width: Int, values: [u32], pixel: Int) -> Int {
  at = run_at(runs, width, pixel)
  if 0 <= at < values.size { Int(values[at]) } else { -1 }
}

// The runs lie one after another within the first `size` pixels.
pub spec fn are_laid_out(runs: [Run], width: Int, size: Int) -> Bool {
  every j in 0..runs.size {
    0 <= first_pixel(runs[j], width) < end_pixel(runs[j], width) <= size
      and every i in 0..j { end_pixel(runs[i], width) <= first_pixel(runs[j], width) }
  }
}

pub proof fn pixel_has_position(run: Run, width: Int, pixel: Int) {
  require run.end <= width, width > 0, pixel >= 0
  claim has_pixel(run, width, pixel) == run.covers(pixel % width, pixel / width)
}
