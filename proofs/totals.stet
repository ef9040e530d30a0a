// Shows that a total over a shape's pixels can be added up a run at a time.

import ../runs { Run, are_in_order }
import ../shapes { Shape }
import ./points { run_over }

// `owners` has a label for each run, and the shape is made of the runs that have its own.
pub spec fn is_made_of(shape: Shape, runs: [Run], owners: [u32]) -> Bool {
  are_in_order(runs)
    and owners.size == runs.size
    and (every run in runs { run.end <= shape.width and run.y < shape.height })
    and every y in 0..shape.height {
      every x in 0..shape.width {
        shape.has(x, y)
          == (owners.get(run_over(runs, x, y)) is some(owner) and owner == shape.label)
      }
    }
}

pub spec fn along(run: Run, value: fn(Int, Int) -> Int) -> Int {
  range_list(run.start, run.end).sum(x => value(x, run.y))
}

// Adds up a value over the runs that have a label, among the first `limit` runs.
pub spec fn over_runs(owners: [u32], label: Int, limit: Int, value: fn(Int) -> Int) -> Int {
  range_list(0, limit)
    .sum(at => if owners.get(at) is some(owner) and owner == label { value(at) } else { 0 })
}

pub spec fn total_of_runs(
  runs: [Run],
  owners: [u32],
  label: Int,
  limit: Int,
  value: fn(Int, Int) -> Int,
) -> Int {
  over_runs(owners, label, limit, at => if runs.get(at) is some(run) {
    along(run, value)
  } else {
    0
  })
}

// The total over the pixels that come before (x, y) in reading order.
pub spec fn total_before(shape: Shape, x: Int, y: Int, value: fn(Int, Int) -> Int) -> Int {
  range_list(0, y).sum(row => shape.row_total(row, value)) + in_row(shape, x, y, value)
}

spec fn in_row(shape: Shape, limit: Int, y: Int, value: fn(Int, Int) -> Int) -> Int {
  range_list(0, limit).sum(x => if shape.has(x, y) { value(x, y) } else { 0 })
}

// Past the end of a row is the same as the start of the next.
pub proof fn total_wraps(shape: Shape, y: Int, value: fn(Int, Int) -> Int) {
  require shape.width >= 0, y >= 0
  claim total_before(shape, shape.width + 1, y, value) == total_before(shape, 0, y + 1, value)
}

// The first `limit` runs are the ones that come before (x, y), and no run lies across that place.
proof fn total_so_far(
  shape: Shape,
  runs: [Run],
  owners: [u32],
  value: fn(Int, Int) -> Int,
  limit: Int,
  x: Int,
  y: Int,
) {
  require is_made_of(shape, runs, owners), 0 <= limit <= runs.size
  require 0 <= x <= shape.width, 0 <= y <= shape.height
  require limit == 0
    or runs[limit - 1].y < y
    or (runs[limit - 1].y == y and runs[limit - 1].end <= x)
  require limit == runs.size or runs[limit].y > y or (runs[limit].y == y and runs[limit].start >= x)
  decreases (y, x)
  claim total_before(shape, x, y, value) == total_of_runs(runs, owners, shape.label, limit, value)

  if limit > 0 and runs[limit - 1].y == y and runs[limit - 1].end == x {
    run = runs[limit - 1]
    total_so_far(shape, runs, owners, value, limit - 1, run.start, y)
    prove every column in run.start..run.end {
      shape.has(column, y) == (owners[limit - 1] == shape.label)
    }

    prove in_row(shape, x, y, value)
      == in_row(shape, run.start, y, value)
        + if owners[limit - 1] == shape.label { along(run, value) } else { 0 }
  } else if x > 0 {
    prove not shape.has(x - 1, y)
    total_so_far(shape, runs, owners, value, limit, x - 1, y)
  } else if y > 0 {
    total_so_far(shape, runs, owners, value, limit, shape.width, y - 1)
  }
}

pub proof fn total_by_runs(shape: Shape, runs: [Run], owners: [u32], value: fn(Int, Int) -> Int) {
  require is_made_of(shape, runs, owners), shape.width >= 0, shape.height >= 0
  claim shape.total(value) == total_of_runs(runs, owners, shape.label, runs.size, value)

  total_so_far(shape, runs, owners, value, runs.size, 0, shape.height)
}

// The same, where `of_run` gives what each of the shape's runs adds.
pub proof fn total_from_runs(
  shape: Shape,
  runs: [Run],
  owners: [u32],
  value: fn(Int, Int) -> Int,
  of_run: fn(Int) -> Int,
) {
  require is_made_of(shape, runs, owners), shape.width >= 0, shape.height >= 0
  require every at, run in runs {
    if owners[at] == shape.label { of_run(at) == along(run, value) }
  }

  claim shape.total(value) == over_runs(owners, shape.label, runs.size, of_run)

  total_by_runs(shape, runs, owners, value)
}
