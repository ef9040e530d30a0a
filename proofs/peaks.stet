// Shows that each of a shape's peaks but the first parts two groups of the space around it. If they
// were one group, that would cut the peak off from the shape's first pixel.

import ../shapes { Point }
import ./crossing { groups_never_cross }
import ./foreground { Foreground, shape_is_a_region, starts_at }
import ./points { a_region_keeps, is_step }
import ./sweep { Sweep, links_are_joined, name_is_later }

// Whether a pixel touches none of the shape to its left, above it, or between those.
pub spec fn is_peak(sweep: Sweep, x: Int, y: Int) -> Bool {
  shape = sweep.shape
  shape.has(x, y)
    and not shape.has(x - 1, y)
    and not shape.has(x, y - 1)
    and (sweep.connectivity is :four or not shape.has(x - 1, y - 1))
}

// If b and c are in one group, d's has no other point on the front or before it.
proof fn peak_is_cut_off(sweep: Sweep, x: Int, y: Int, point: Point) {
  spec d = Point { x: x + 1, y: y + 1 }

  require sweep.is_stage(x, y), is_peak(sweep, d.x, d.y), point.is_before(d)
  require sweep.group(x + 1, y, Point { x: x + 1, y })
    == sweep.group(x + 1, y, Point { x, y: y + 1 })

  claim sweep.group(x + 1, y, point) != sweep.group(x + 1, y, d)

  name_is_later(sweep, x + 1, y, point)
  name_is_later(sweep, x + 1, y, d)
  name_is_later(sweep, x + 1, y, Point { x: x + 1, y })
  if point.y == y {
    groups_never_cross(sweep, x + 1, y, x - 1, x, x + 1, point.x)
  } else {
    groups_never_cross(sweep, x + 1, y, point.x - 1, x - 1, x, x + 1)
  }
}

// So no step within the shape leaves d's group.
proof fn cut_off_for_good(sweep: Sweep, x: Int, y: Int, one: Point, other: Point) {
  spec d = Point { x: x + 1, y: y + 1 }

  require sweep.is_stage(x, y), is_peak(sweep, d.x, d.y)
  require sweep.group(x + 1, y, Point { x: x + 1, y })
    == sweep.group(x + 1, y, Point { x, y: y + 1 })
  require sweep.has(one), sweep.are_linked(one, other)
  require sweep.group(x + 1, y, one) == sweep.group(x + 1, y, d)

  claim sweep.group(x + 1, y, other) == sweep.group(x + 1, y, d)

  if one.is_before(d) {
    peak_is_cut_off(sweep, x, y, one)
  } else {
    links_are_joined(sweep, x + 1, y, one, other)
  }
}

pub proof fn a_later_peak_parts_groups(
  foreground: Foreground,
  sweep: Sweep,
  x: Int,
  y: Int,
  first: Point,
) {
  spec d = Point { x: x + 1, y: y + 1 }

  require foreground.is_sound(),
    foreground.shows(sweep.shape),
    sweep.connectivity == foreground.connectivity
  require sweep.is_stage(x, y), is_peak(sweep, d.x, d.y), sweep.has(first), first.is_before(d)

  claim sweep.group(x + 1, y, Point { x: x + 1, y }) != sweep.group(x + 1, y, Point { x, y: y + 1 })

  if sweep.group(x + 1, y, Point { x: x + 1, y }) == sweep.group(x + 1, y, Point { x, y: y + 1 }) {
    name = sweep.group(x + 1, y, d)
    prove every a: Point {
      every b: Point {
        if sweep.has(a)
            and sweep.has(b)
            and is_step(foreground.connectivity.reach(), b.x - a.x, b.y - a.y) {
          (sweep.group(x + 1, y, a) == name) == (sweep.group(x + 1, y, b) == name)
        }
      }
    } by {
      if sweep.group(x + 1, y, a) == name { cut_off_for_good(sweep, x, y, a, b) }
      if sweep.group(x + 1, y, b) == name { cut_off_for_good(sweep, x, y, b, a) }
    }

    // The shape is one region, so the group has its first pixel too, which is impossible.
    shape_is_a_region(foreground, sweep.shape, d)
    a_region_keeps(
      foreground.runs,
      foreground.regions,
      foreground.connectivity.reach(),
      point => sweep.group(x + 1, y, point) == name,
      d,
      first,
    )
    peak_is_cut_off(sweep, x, y, first)
  }
}

// A point before the shape's first pixel can go along its row to the outside.
proof fn clear_row_is_outside(sweep: Sweep, x: Int, y: Int, point: Point) {
  spec first = Point { x: x + 1, y: y + 1 }

  require sweep.is_stage(x, y), starts_at(sweep.shape, first)
  require point.is_before(first), not point.is_before(Point { x: x + 1, y })
  decreases max(if point.y == y { sweep.shape.width - point.x } else { point.x + 1 }, 0)

  claim sweep.group(x + 1, y, point) == sweep.outside()

  name_is_later(sweep, x + 1, y, point)
  if 0 <= point.x < sweep.shape.width {
    next = Point { x: if point.y == y { point.x + 1 } else { point.x - 1 }, y: point.y }
    links_are_joined(sweep, x + 1, y, point, next)
    clear_row_is_outside(sweep, x, y, next)
  }
}

pub proof fn the_first_peak_parts_nothing(sweep: Sweep, x: Int, y: Int) {
  require sweep.is_stage(x, y), starts_at(sweep.shape, Point { x: x + 1, y: y + 1 })
  claim is_peak(sweep, x + 1, y + 1)
  claim sweep.group(x + 1, y, Point { x: x + 1, y }) == sweep.group(x + 1, y, Point { x, y: y + 1 })

  clear_row_is_outside(sweep, x, y, Point { x: x + 1, y })
  clear_row_is_outside(sweep, x, y, Point { x, y: y + 1 })
}
