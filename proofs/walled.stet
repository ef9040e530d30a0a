// Shows that the spaces that don't leak are just what a shape shuts in.
//
// From beyond a row's walls, there's a straight way out of the image. So a space that leaks isn't
// shut in. No step leads out of any other.

import ../interior { Interior, has_leak, is_leak, is_within }
import ../regions { Connectivity }
import ../runs { Run, are_in_order }
import ../shapes { Point, Shape }
import ./areas { area_of }
import ./points { a_region_keeps, a_step_stays_in_a_region, is_step, region_over, run_over }
import ./walks {
  a_step_changes_nothing, a_walk_keeps, is_in_image, standing_still, the_outside_is_open,
}

// A shape, its own runs, which are its walls, and the spaces that were found between them.
pub spec data WalledShape {
  shape: Shape,
  connectivity: Connectivity,
  walls: List<Run>,
  interior: Interior,
}

pub spec fn are_walls_of(walls: [Run], shape: Shape) -> Bool {
  are_in_order(walls)
    and (every wall in walls { wall.end <= shape.width and wall.y < shape.height })
    and every point: Point {
      shape.has(point.x, point.y) == (run_over(walls, point.x, point.y) >= 0)
    }
}

pub spec fn WalledShape.is_sound(self) -> Bool {
  opaque
  are_walls_of(@walls, @shape) and @interior.is_of(@walls, @connectivity)
}

// The space that has a point, or else -1.
pub spec fn WalledShape.space_at(self, point: Point) -> Int {
  region_over(@interior.spans, @interior.spaces, point.x, point.y)
}

pub spec fn WalledShape.is_hole(self, space: Int) -> Bool {
  @interior.hole_areas.get(space) is some(area) and area > 0
}

pub spec fn WalledShape.hole_at(self, point: Point) -> Shape {
  @shape.hole_at(@connectivity, point)
}

spec fn WalledShape.leaks(self, space: Int) -> Bool {
  opaque
  Interior { spans, spaces, .. } = @interior
  has_leak(@walls, spans, spaces, 1 - @connectivity.reach(), space, spans.size)
}

spec fn WalledShape.is_between_walls(self, point: Point) -> Bool {
  is_within(@walls, point.y, point.x, point.x + 1)
}

spec fn WalledShape.escapes(self, point: Point) -> Bool {
  @shape.can_walk(@connectivity, point, Point { x: -1, y: -1 })
}

// The spans cover all that's between a row's walls, apart from the walls themselves.
proof fn spans_fill_the_rows(walled: WalledShape, point: Point) {
  require walled.is_sound()
  claim (walled.space_at(point) >= 0)
    == (walled.is_between_walls(point) and not walled.shape.has(point.x, point.y))
}

// A walk can leave the image along a row that's clear. `step` is -1 to go left, or 1 to go right.
proof fn along_a_clear_row(walled: WalledShape, point: Point, step: Int) {
  spec shape = walled.shape

  require step == -1 or step == 1
  require every x in 0..shape.width {
    if shape.has(x, point.y) {
      if step == 1 { x < point.x } else { x > point.x }
    }
  }

  decreases max(if step == 1 { shape.width - point.x } else { point.x + 1 }, 0)

  claim walled.escapes(point)

  (next, corner) = (Point { x: point.x + step, y: point.y }, Point { x: -1, y: -1 })
  if is_in_image(shape, point) {
    along_a_clear_row(walled, next, step)
    a_step_changes_nothing(shape, walled.connectivity, point, next, corner)
  } else {
    the_outside_is_open(shape, walled.connectivity, point, corner)
    standing_still(shape, walled.connectivity, corner)
  }
}

proof fn beyond_the_walls_is_open(walled: WalledShape, point: Point) {
  require walled.is_sound(), not walled.is_between_walls(point)
  claim not walled.shape.has(point.x, point.y) and walled.escapes(point)

  is_past_one = any wall in walled.walls { wall.y == point.y and wall.start <= point.x }
  along_a_clear_row(walled, point, if is_past_one { 1 } else { -1 })
}

// All of a space can walk to the same places.
proof fn a_space_is_joined(walled: WalledShape, one: Point, other: Point, to: Point) {
  spec shape = walled.shape

  require walled.is_sound(),
    walled.space_at(one) >= 0,
    walled.space_at(other) == walled.space_at(one)

  claim shape.can_walk(walled.connectivity, one, to)
    == shape.can_walk(walled.connectivity, other, to)

  reach = 1 - walled.connectivity.reach()
  prove every a: Point {
    every b: Point {
      if walled.space_at(a) >= 0
          and walled.space_at(b) >= 0
          and is_step(reach, b.x - a.x, b.y - a.y) {
        shape.can_walk(walled.connectivity, a, to) == shape.can_walk(walled.connectivity, b, to)
      }
    }
  } by {
    spans_fill_the_rows(walled, a)
    a_step_changes_nothing(shape, walled.connectivity, a, b, to)
  }

  a_region_keeps(
    walled.interior.spans,
    walled.interior.spaces,
    reach,
    point => shape.can_walk(walled.connectivity, point, to),
    one,
    other,
  )
}

// One end or the other of a span is a step away from the place in row y where it leaks.
proof fn out_through_a_leak(walled: WalledShape, at: Int, y: Int, point: Point) {
  spec reach = 1 - walled.connectivity.reach()
  spec span = walled.interior.spans[at]

  require walled.is_sound(),
    0 <= at < walled.interior.spans.size,
    y == span.y - 1 or y == span.y + 1
  require not is_within(walled.walls, y, span.start - reach, span.end + reach)
  require walled.interior.spaces.of_run.get(at) is some(space) and walled.space_at(point) == space

  claim walled.escapes(point)

  is_closed_on_the_left = any wall in walled.walls {
    wall.y == y and wall.start <= span.start - reach
  }

  (inside, outside) = if is_closed_on_the_left {
    (Point { x: span.end - 1, y: span.y }, Point { x: span.end - 1 + reach, y })
  } else {
    (Point { x: span.start, y: span.y }, Point { x: span.start - reach, y })
  }

  beyond_the_walls_is_open(walled, outside)
  a_step_changes_nothing(walled.shape, walled.connectivity, inside, outside, Point { x: -1, y: -1 })
  a_space_is_joined(walled, point, inside, Point { x: -1, y: -1 })
}

proof fn a_leak_is_a_way_out(walled: WalledShape, point: Point) {
  require walled.is_sound(), walled.leaks(walled.space_at(point))
  claim walled.escapes(point)

  Interior { spans, spaces, .. } = walled.interior
  reach = 1 - walled.connectivity.reach()
  prove every at, span in spans {
    if spaces.of_run[at] == walled.space_at(point) and is_leak(walled.walls, span, reach) {
      walled.escapes(point)
    }
  } by {
    is_closed_above = is_within(walled.walls, span.y - 1, span.start - reach, span.end + reach)
    out_through_a_leak(walled, at, if is_closed_above { span.y + 1 } else { span.y - 1 }, point)
  }
}

proof fn no_step_leaves_a_hole(walled: WalledShape, from: Point, to: Point) {
  require walled.is_sound(), walled.space_at(from) >= 0, not walled.leaks(walled.space_at(from))
  require walled.shape.can_step(walled.connectivity, from, to)
  claim walled.space_at(to) == walled.space_at(from)

  Interior { spans, spaces, .. } = walled.interior
  (at, reach) = (run_over(spans, from.x, from.y), 1 - walled.connectivity.reach())

  // The span doesn't leak, so the step lands between walls, where there's another span.
  prove not is_leak(walled.walls, spans[at], reach)
  spans_fill_the_rows(walled, to)
  a_step_stays_in_a_region(spans, spaces, reach, from.x, from.y, to.x, to.y)
}

proof fn area_counts_a_run(runs: [Run], of_run: [u32], at: Int, limit: Int) {
  require are_in_order(runs), of_run.size == runs.size, 0 <= at < runs.size, 0 <= limit <= runs.size
  decreases limit
  claim area_of(runs, of_run, of_run[at], limit) >= Int(at < limit)

  if limit > 0 { area_counts_a_run(runs, of_run, at, limit - 1) }
}

proof fn holes_do_not_leak(walled: WalledShape, point: Point) {
  spec space = walled.space_at(point)

  require walled.is_sound()

  claim walled.is_hole(space) == (space >= 0 and not walled.leaks(space))

  Interior { spans, spaces, .. } = walled.interior
  if space >= 0 {
    area_counts_a_run(spans, spaces.of_run, run_over(spans, point.x, point.y), spans.size)
  }
}

// From a hole, a walk can reach all of that hole, and nothing else.
pub proof fn walks_fill_a_hole(walled: WalledShape, from: Point, to: Point) {
  spec space = walled.space_at(from)

  require walled.is_sound(), walled.is_hole(space)

  claim walled.shape.can_walk(walled.connectivity, from, to) == (walled.space_at(to) == space)

  if walled.space_at(to) == space {
    standing_still(walled.shape, walled.connectivity, to)
    a_space_is_joined(walled, from, to, to)
  } else {
    prove every a: Point {
      every b: Point {
        if walled.shape.can_step(walled.connectivity, a, b) {
          (walled.space_at(a) == space) == (walled.space_at(b) == space)
        }
      }
    } by {
      // A step can neither leave the hole nor, taken backward, enter it.
      if walled.space_at(a) == space { no_step_leaves_a_hole(walled, a, b) }
      if walled.space_at(b) == space { no_step_leaves_a_hole(walled, b, a) }
    }

    a_walk_keeps(
      walled.shape,
      walled.connectivity,
      point => walled.space_at(point) == space,
      from,
      to,
    )
  }
}

pub proof fn holes_are_what_is_shut_in(walled: WalledShape, point: Point) {
  require walled.is_sound()
  claim walled.shape.shuts_in(walled.connectivity, point.x, point.y)
    == walled.is_hole(walled.space_at(point))

  holes_do_not_leak(walled, point)
  spans_fill_the_rows(walled, point)
  if walled.is_hole(walled.space_at(point)) {
    walks_fill_a_hole(walled, point, Point { x: -1, y: -1 })
  } else if walled.space_at(point) >= 0 {
    a_leak_is_a_way_out(walled, point)
  } else if not walled.is_between_walls(point) {
    beyond_the_walls_is_open(walled, point)
  }
}
