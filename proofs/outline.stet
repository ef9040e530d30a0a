// Shows that the sides of runs add up to a shape's outline.

import ../regions { Contact }
import ../runs { Run }
import ../shapes { Shape }
import ./contacts { is_contact_of }
import ./foreground { Foreground, owners_of }
import ./pairs { totals_add }
import ./points { run_over }
import ./totals { along, over_runs, total_from_runs }

// Whether a shape has all of a run and nothing beside it, and all that it touches above.
pub spec fn is_a_run_of(shape: Shape, runs: [Run], run: Run, reach: Int) -> Bool {
  run.start < run.end
    and (every x in run.start - 1..run.end + 1 {
      shape.has(x, run.y) == (run.start <= x < run.end)
    })
    and every x in run.start - reach..run.end + reach {
      shape.has(x, run.y - 1) == (run_over(runs, x, run.y - 1) >= 0)
    }
}

pub proof fn run_is_of_its_shape(foreground: Foreground, shape: Shape, at: Int) {
  require foreground.is_sound(), foreground.shows(shape), 0 <= at < foreground.runs.size
  require owners_of(foreground.regions, foreground.labeling)[at] == shape.label
  claim is_a_run_of(shape, foreground.runs, foreground.runs[at], foreground.connectivity.reach())
}

// A run's ends, and twice the number of its pixels that are open above.
pub spec fn sides_of(runs: [Run], contacts: [Contact], at: Int) -> Int {
  if 0 <= at < min(runs.size, contacts.size) {
    2 * (runs[at].end - runs[at].start + 1 - contacts[at].pixels)
  } else {
    0
  }
}

// This counts a pixel's top side twice, and leaves out its bottom.
spec fn upper_sides(shape: Shape, x: Int, y: Int) -> Int {
  Int(not shape.has(x - 1, y)) + Int(not shape.has(x + 1, y)) + 2 * Int(not shape.has(x, y - 1))
}

proof fn sides_along_a_run(shape: Shape, runs: [Run], run: Run, reach: Int, to: Int) {
  require is_a_run_of(shape, runs, run, reach), reach >= 0, run.start <= to <= run.end
  decreases to
  claim range_list(run.start, to).sum(x => upper_sides(shape, x, run.y))
    == Int(to > run.start)
      + Int(to == run.end)
      + 2 * (to - run.start)
      - 2 * range_list(run.start, to).count(x => run_over(runs, x, run.y - 1) >= 0)

  if to > run.start { sides_along_a_run(shape, runs, run, reach, to - 1) }
}

spec fn bottom_less_top(shape: Shape, x: Int, y: Int) -> Int {
  Int(shape.has(x, y - 1)) - Int(shape.has(x, y + 1))
}

// Each column has as many bottom sides as top ones, apart from any that's owed at row `limit`.
proof fn tops_match_bottoms(shape: Shape, limit: Int) {
  require limit >= 0
  decreases limit
  claim range_list(0, limit).sum(y => shape.row_total(y, (i, j) => bottom_less_top(shape, i, j)))
    == -range_list(0, shape.width).count(x => shape.has(x, limit - 1) and shape.has(x, limit))

  if limit > 0 { tops_match_bottoms(shape, limit - 1) }
}

pub proof fn sides_add_up(foreground: Foreground, shape: Shape) {
  spec owners = owners_of(foreground.regions, foreground.labeling)

  require foreground.is_sound(), foreground.shows(shape)

  claim shape.perimeter() == over_runs(
    owners,
    shape.label,
    foreground.runs.size,
    at => sides_of(foreground.runs, foreground.regions.contacts, at),
  )

  (runs, contacts, reach) =
    (foreground.runs, foreground.regions.contacts, foreground.connectivity.reach())
  prove every at, run in runs {
    if owners[at] == shape.label {
      sides_of(runs, contacts, at) == along(run, (x, y) => upper_sides(shape, x, y))
    }
  } by {
    // Whatever the run touches above is more of the same shape.
    run_is_of_its_shape(foreground, shape, at)
    sides_along_a_run(shape, runs, run, reach, run.end)
    unfold is_contact_of(contacts[at], runs, run, reach)
  }

  total_from_runs(
    shape,
    runs,
    owners,
    (x, y) => upper_sides(shape, x, y),
    at => sides_of(runs, contacts, at),
  )
  tops_match_bottoms(shape, shape.height)
  totals_add(
    shape,
    (x, y) => upper_sides(shape, x, y),
    (x, y) => bottom_less_top(shape, x, y),
    (x, y) => shape.open_sides(x, y),
  )
}
