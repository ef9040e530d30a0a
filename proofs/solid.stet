// Facts about the area of a shape whose holes are filled.

import ../regions { Connectivity }
import ../runs { Run }
import ../shapes { Point, Shape }
import ./alike { totals_are_alike }
import ./holes { what_is_shut_in_is_in_a_hole }
import ./outline { is_a_run_of }
import ./sweep { Sweep }
import ./totals { along }
import ./walks { a_step_changes_nothing, is_in_image, standing_still, the_outside_is_open }

// This holds beyond the image too, where nothing is shut in.
proof fn what_is_filled(shape: Shape, connectivity: Connectivity, x: Int, y: Int) {
  claim shape.filled(connectivity).has(x, y)
    == (shape.has(x, y) or shape.shuts_in(connectivity, x, y))

  if not is_in_image(shape, Point { x, y }) {
    corner = Point { x: -1, y: -1 }
    the_outside_is_open(shape, connectivity, Point { x, y }, corner)
    standing_still(shape, connectivity, corner)
  }
}

// What a pixel adds by ending a stretch of a row, less what it takes away by starting one.
pub spec fn end_less_start(filled: Shape, x: Int, y: Int) -> Int {
  (if filled.has(x + 1, y) { 0 } else { x + 1 }) - (if filled.has(x - 1, y) { 0 } else { x })
}

// Only the shape's own pixels start or end a stretch. One that goes on past `limit` is owed its
// end.
proof fn ends_add_up_in_a_row(shape: Shape, connectivity: Connectivity, limit: Int, y: Int) {
  spec filled = shape.filled(connectivity)

  require limit >= 0
  decreases limit

  claim range_list(0, limit).sum(x => if filled.has(x, y) { 1 } else { 0 })
    == range_list(0, limit).sum(x => if shape.has(x, y) { end_less_start(filled, x, y) } else { 0 })
      + if filled.has(limit - 1, y) and filled.has(limit, y) { limit } else { 0 }

  if limit > 0 {
    (last, corner) = (Point { x: limit - 1, y }, Point { x: -1, y: -1 })
    ends_add_up_in_a_row(shape, connectivity, limit - 1, y)
    what_is_filled(shape, connectivity, last.x, y)
    prove every x in last.x - 1..last.x + 2 {
      if shape.shuts_in(connectivity, last.x, y) { filled.has(x, y) }
    } by {
      if not shape.has(x, y) {
        a_step_changes_nothing(shape, connectivity, last, Point { x, y }, corner)
      }
    }
  }
}

pub proof fn ends_add_up(shape: Shape, connectivity: Connectivity) {
  spec filled = shape.filled(connectivity)

  require shape.width >= 0

  claim filled.area() == shape.total((x, y) => end_less_start(filled, x, y))

  prove every y in 0..shape.height {
    filled.row_total(y, (_, _) => 1) == shape.row_total(y, (i, j) => end_less_start(filled, i, j))
  } by {
    ends_add_up_in_a_row(shape, connectivity, shape.width, y)
  }
}

// A run's end counts unless what's beyond it is shut in, and so does its start.
pub proof fn ends_along_a_run(shape: Shape, connectivity: Connectivity, runs: [Run], run: Run) {
  spec filled = shape.filled(connectivity)

  require is_a_run_of(shape, runs, run, connectivity.reach())

  claim along(run, (x, y) => end_less_start(filled, x, y))
    == (if shape.shuts_in(connectivity, run.end, run.y) { 0 } else { Int(run.end) })
      - (if shape.shuts_in(connectivity, run.start - 1, run.y) { 0 } else { Int(run.start) })

  // The shape has neither pixel beside the run, so those are only filled if they're shut in.
  prove every x in run.start - 1..run.end + 1 {
    filled.has(x, run.y) == (run.start <= x < run.end or shape.shuts_in(connectivity, x, run.y))
  } by {
    what_is_filled(shape, connectivity, x, run.y)
  }

  ends_of_a_stretch(filled, run.start, run.end, run.y)
}

proof fn ends_of_a_stretch(filled: Shape, start: Int, end: Int, y: Int) {
  require start < end, every x in start..end { filled.has(x, y) }
  decreases end - start
  claim range_list(start, end).sum(x => end_less_start(filled, x, y))
    == (if filled.has(end, y) { 0 } else { end })
      - (if filled.has(start - 1, y) { 0 } else { start })

  if start + 1 < end { ends_of_a_stretch(filled, start, end - 1, y) }
}

pub proof fn no_holes_nothing_to_fill(shape: Shape, connectivity: Connectivity) {
  require shape.width >= 0, shape.height >= 0, shape.holes(connectivity) <= 0
  claim shape.filled(connectivity).area() == shape.area()

  filled = shape.filled(connectivity)
  prove every point: Point { filled.has(point.x, point.y) == shape.has(point.x, point.y) } by {
    what_is_shut_in_is_in_a_hole(Sweep { shape, connectivity }, point)
  }

  totals_are_alike(filled, shape, (_, _) => 1)
}

// Each hole has a last pixel, which the shape gains.
pub proof fn each_hole_adds_a_pixel(shape: Shape, connectivity: Connectivity) {
  claim shape.holes(connectivity) >= 0
  claim shape.filled(connectivity).area() >= shape.area() + shape.holes(connectivity)

  filled = shape.filled(connectivity)
  prove every y in 0..shape.height {
    filled.row_total(y, (_, _) => 1)
      >= shape.row_total(y, (_, _) => 1)
        + range_list(0, shape.width).count(x => shape.ends_a_hole(connectivity, x, y))
  } by {
    prove every x in 0..shape.width {
      Int(filled.has(x, y)) >= Int(shape.has(x, y)) + Int(shape.ends_a_hole(connectivity, x, y))
    } by {
      what_is_filled(shape, connectivity, x, y)
    }
  }
}
