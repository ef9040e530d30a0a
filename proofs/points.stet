// Finds the run that's at a position.

import ../regions { Regions, Split, rests_on }
import ../runs { Run, are_in_order }
import ../shapes { Point }

// The index of the run that covers a position, or else -1.
pub spec fn run_over(runs: [Run], x: Int, y: Int) -> Int {
  opaque

  claim -1 <= result < runs.size
  claim if result >= 0 {
    runs[result].covers(x, y)
  } else {
    every run in runs { not run.covers(x, y) }
  }

  runs.find_where(run => run.covers(x, y)) else -1
}

// The region that has a position, or else -1.
pub spec fn region_over(runs: [Run], regions: Regions, x: Int, y: Int) -> Int {
  at = run_over(runs, x, y)
  if 0 <= at < regions.of_run.size { Int(regions.of_run[at]) } else { -1 }
}

// Whether a step of this size leads to a pixel that touches.
pub spec fn is_step(reach: Int, across: Int, down: Int) -> Bool {
  -1 <= across <= 1 and -1 <= down <= 1 and (reach == 1 or across == 0 or down == 0)
}

pub proof fn a_step_stays_in_a_region(
  runs: [Run],
  regions: Regions,
  reach: Int,
  x: Int,
  y: Int,
  to_x: Int,
  to_y: Int,
) {
  require are_in_order(runs), 0 <= reach <= 1, regions.follow_touches(runs, reach)
  require run_over(runs, x, y) >= 0, run_over(runs, to_x, to_y) >= 0
  require is_step(reach, to_x - x, to_y - y)
  claim region_over(runs, regions, x, y) == region_over(runs, regions, to_x, to_y)
}

// Whether no step within a region changes a test.
pub spec fn steps_keep(
  runs: [Run],
  regions: Regions,
  reach: Int,
  region: Int,
  test: fn(Point) -> Bool,
) -> Bool {
  every a: Point {
    every b: Point {
      if region_over(runs, regions, a.x, a.y) == region
          and region_over(runs, regions, b.x, b.y) == region
          and is_step(reach, b.x - a.x, b.y - a.y) {
        test(a) == test(b)
      }
    }
  }
}

proof fn a_run_keeps(
  runs: [Run],
  regions: Regions,
  reach: Int,
  test: fn(Point) -> Bool,
  at: Int,
  x: Int,
) {
  require are_in_order(runs), regions.of_run.size == runs.size, 0 <= at < runs.size
  require runs[at].start <= x < runs[at].end,
    steps_keep(runs, regions, reach, regions.of_run[at], test)
  decreases x
  claim test(Point { x, y: runs[at].y }) == test(Point { x: runs[at].start, y: runs[at].y })

  if x > runs[at].start { a_run_keeps(runs, regions, reach, test, at, x - 1) }
}

// A test that no step within a region changes is the same all over it.
pub proof fn a_region_keeps(
  runs: [Run],
  regions: Regions,
  reach: Int,
  test: fn(Point) -> Bool,
  from: Point,
  to: Point,
) {
  spec region = region_over(runs, regions, from.x, from.y)

  require are_in_order(runs), 0 <= reach <= 1, regions.follow_touches(runs, reach)
  require region >= 0, region_over(runs, regions, to.x, to.y) == region
  require steps_keep(runs, regions, reach, region, test)

  claim test(from) == test(to)

  split = Split {
    is_left: range_list(0, runs.size)
      .map(at => regions.of_run[at] == region and test(Point { x: runs[at].start, y: runs[at].y })),
  }

  prove every lower in 0..runs.size {
    every upper in 0..lower {
      if rests_on(runs[upper], runs[lower], reach) and regions.of_run[lower] == region {
        split.is_left[upper] == split.is_left[lower]
      }
    }
  } by {
    // The two runs touch at these pixels.
    x = Int(max(runs[upper].start, runs[lower].start))
    a = Point { x: min(x, runs[upper].end - 1), y: runs[upper].y }
    b = Point { x: min(x, runs[lower].end - 1), y: runs[lower].y }
    prove run_over(runs, a.x, a.y) == upper and run_over(runs, b.x, b.y) == lower
    prove test(a) == test(b)
    a_run_keeps(runs, regions, reach, test, upper, a.x)
    a_run_keeps(runs, regions, reach, test, lower, b.x)
  }

  prove split.parts_no_touching(runs, reach)
  (i, j) = (run_over(runs, from.x, from.y), run_over(runs, to.x, to.y))
  a_run_keeps(runs, regions, reach, test, i, from.x)
  a_run_keeps(runs, regions, reach, test, j, to.x)
}
