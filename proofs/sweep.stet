// Joins up a shape, and the space around it, one square of 2 x 2 points at a time. The sweep goes
// backward from the image's last row, and names each group of points by its last one.
//
// The square at (x, y) has these corners:
//
//     a b
//     c d

import ../regions { Connectivity }
import ../shapes { Point, Shape }
import ./walks {
  a_step_changes_nothing, a_walk_keeps, is_in_image, standing_still, the_outside_is_open,
}

pub spec data Sweep { shape: Shape, connectivity: Connectivity }

pub spec fn Sweep.has(self, point: Point) -> Bool { @shape.has(point.x, point.y) }

// The name of the group that has everything beyond the image.
pub spec fn Sweep.outside(self) -> Point { Point { x: 0, y: @shape.height } }

// Whether two points at opposite corners of a square touch.
pub spec fn Sweep.join_at_corner(self, one: Point, other: Point) -> Bool {
  @has(one) == @has(other) and @has(one) == (@connectivity is :eight)
}

// Whether two points touch, and are both in the shape or both out of it.
pub spec fn Sweep.are_linked(self, one: Point, other: Point) -> Bool {
  -1 <= one.x - other.x <= 1
    and -1 <= one.y - other.y <= 1
    and @has(one) == @has(other)
    and (one.x == other.x or one.y == other.y or @join_at_corner(one, other))
}

// Whether a square joins b to c, directly or through a.
pub spec fn Sweep.joins_b_to_c(self, x: Int, y: Int) -> Bool {
  (a, b, c) = (Point { x, y }, Point { x: x + 1, y }, Point { x, y: y + 1 })
  @join_at_corner(b, c) or (@has(a) == @has(b) and @has(a) == @has(c))
}

// A corner that a is linked to, or else a itself.
pub spec fn Sweep.partner(self, x: Int, y: Int) -> Point {
  (a, b) = (Point { x, y }, Point { x: x + 1, y })
  (c, d) = (Point { x, y: y + 1 }, Point { x: x + 1, y: y + 1 })
  if @has(a) == @has(b) {
    b
  } else if @has(a) == @has(c) {
    c
  } else if @join_at_corner(a, d) {
    d
  } else {
    a
  }
}

pub spec fn merged(name: Point, one: Point, other: Point) -> Point {
  if name != one and name != other { name } else if one.is_before(other) { other } else { one }
}

// The name of a point's group, once the square at (x, y) and all those after it are done.
pub spec fn Sweep.group(self, x: Int, y: Int, point: Point) -> Point {
  opaque

  decreases (max(@shape.height - y, 0), max(@shape.width - x, 0))

  if y >= @shape.height {
    return if is_in_image(@shape, point) { point } else { @outside() }
  }

  if x >= @shape.width { return @group(-1, y + 1, point) }

  is_a = point == Point { x, y } and is_in_image(@shape, point)
  name = @group(x + 1, y, if is_a { @partner(x, y) } else { point })
  if not @joins_b_to_c(x, y) { return name }
  merged(name, @group(x + 1, y, Point { x: x + 1, y }), @group(x + 1, y, Point { x, y: y + 1 }))
}

pub spec fn Sweep.is_stage(self, x: Int, y: Int) -> Bool {
  @shape.width >= 0 and -1 <= x <= @shape.width and -1 <= y <= @shape.height and @shape.height >= 0
}

// A name is that of a point of the same kind, which is no earlier. A point that hasn't been reached
// is alone.
pub proof fn name_is_later(sweep: Sweep, x: Int, y: Int, point: Point) {
  require sweep.is_stage(x, y)
  decreases (sweep.shape.height - y, sweep.shape.width - x)

  spec name = sweep.group(x, y, point)
  claim sweep.has(name) == sweep.has(point)
  claim name == sweep.outside()
    or (is_in_image(sweep.shape, name)
      and is_in_image(sweep.shape, point)
      and not name.is_before(point))
  claim if is_in_image(sweep.shape, point) and point.is_before(Point { x, y }) { name == point }

  if y < sweep.shape.height {
    if x == sweep.shape.width {
      name_is_later(sweep, -1, y + 1, point)
    } else {
      name_is_later(sweep, x + 1, y, point)
      name_is_later(sweep, x + 1, y, sweep.partner(x, y))
      name_is_later(sweep, x + 1, y, Point { x: x + 1, y })
      name_is_later(sweep, x + 1, y, Point { x, y: y + 1 })
    }
  }
}

// A group has the point that it's named for.
pub proof fn name_is_in_group(sweep: Sweep, x: Int, y: Int, point: Point) {
  require sweep.is_stage(x, y)
  decreases (sweep.shape.height - y, sweep.shape.width - x)

  spec name = sweep.group(x, y, point)
  claim sweep.group(x, y, name) == name

  if y < sweep.shape.height {
    if x == sweep.shape.width {
      name_is_in_group(sweep, -1, y + 1, point)
    } else {
      (b, c) = (Point { x: x + 1, y }, Point { x, y: y + 1 })
      name_is_in_group(sweep, x + 1, y, point)
      name_is_in_group(sweep, x + 1, y, sweep.partner(x, y))
      name_is_in_group(sweep, x + 1, y, b)
      name_is_in_group(sweep, x + 1, y, c)
      name_is_later(sweep, x + 1, y, point)
    }
  }
}

// Two points that are linked are in one group, once the square that has them is done.
pub proof fn links_are_joined(sweep: Sweep, x: Int, y: Int, one: Point, other: Point) {
  spec square = Point { x: min(one.x, other.x), y: min(one.y, other.y) }

  require sweep.is_stage(x, y), sweep.are_linked(one, other), not square.is_before(Point { x, y })
  decreases (sweep.shape.height - y, sweep.shape.width - x)

  claim sweep.group(x, y, one) == sweep.group(x, y, other)

  name_is_later(sweep, x, y, one)
  name_is_later(sweep, x, y, other)
  if is_in_image(sweep.shape, one) or is_in_image(sweep.shape, other) {
    if x == sweep.shape.width {
      links_are_joined(sweep, -1, y + 1, one, other)
    } else if square != Point { x, y } {
      links_are_joined(sweep, x + 1, y, one, other)
    } else {
      (a, b, c, d) =
        (square, Point { x: x + 1, y }, Point { x, y: y + 1 }, Point { x: x + 1, y: y + 1 })
      if sweep.are_linked(b, d) { links_are_joined(sweep, x + 1, y, b, d) }
      if sweep.are_linked(c, d) { links_are_joined(sweep, x + 1, y, c, d) }
      name_is_later(sweep, x + 1, y, b)
      name_is_later(sweep, x + 1, y, c)
    }
  }
}

// A point that's out of the shape can walk to the same places as the one that names its group.
proof fn groups_are_open(sweep: Sweep, x: Int, y: Int, point: Point, to: Point) {
  spec shape = sweep.shape
  spec connectivity = sweep.connectivity

  require sweep.is_stage(x, y), not sweep.has(point)
  decreases (sweep.shape.height - y, sweep.shape.width - x)

  claim shape.can_walk(connectivity, point, to)
    == shape.can_walk(connectivity, sweep.group(x, y, point), to)

  if y == shape.height {
    if not is_in_image(shape, point) { the_outside_is_open(shape, connectivity, point, to) }
  } else if x == shape.width {
    groups_are_open(sweep, -1, y + 1, point, to)
  } else {
    (a, b, c) = (Point { x, y }, Point { x: x + 1, y }, Point { x, y: y + 1 })
    own = if point == a and is_in_image(shape, a) { sweep.partner(x, y) } else { point }
    groups_are_open(sweep, x + 1, y, own, to)
    name_is_later(sweep, x + 1, y, own)
    name_is_later(sweep, x + 1, y, b)
    name_is_later(sweep, x + 1, y, c)
    if sweep.joins_b_to_c(x, y) and not sweep.has(b) {
      between = if sweep.has(a) { b } else { a }
      a_step_changes_nothing(shape, connectivity, b, between, to)
      a_step_changes_nothing(shape, connectivity, between, c, to)
      groups_are_open(sweep, x + 1, y, b, to)
      groups_are_open(sweep, x + 1, y, c, to)
    }
  }
}

// When the sweep is done, two points that are out of the shape are in one group exactly when one
// can walk to the other.
proof fn groups_are_spaces(sweep: Sweep, from: Point, to: Point) {
  spec shape = sweep.shape
  spec connectivity = sweep.connectivity

  require sweep.is_stage(-1, -1), not sweep.has(from)

  claim shape.can_walk(connectivity, from, to)
    == (sweep.group(-1, -1, from) == sweep.group(-1, -1, to))

  prove every a: Point {
    every b: Point {
      if shape.can_step(connectivity, a, b) { sweep.group(-1, -1, a) == sweep.group(-1, -1, b) }
    }
  } by {
    name_is_later(sweep, -1, -1, a)
    name_is_later(sweep, -1, -1, b)
    if is_in_image(shape, a) or is_in_image(shape, b) { links_are_joined(sweep, -1, -1, a, b) }
  }

  a_walk_keeps(
    shape,
    connectivity,
    point => sweep.group(-1, -1, point) == sweep.group(-1, -1, from),
    from,
    to,
  )
  name_is_later(sweep, -1, -1, from)
  name_is_later(sweep, -1, -1, to)
  if not sweep.has(to) {
    standing_still(shape, connectivity, to)
    groups_are_open(sweep, -1, -1, from, to)
  }
}

// So a point is shut in if its group isn't the outside, and each such group is named for the end of
// a hole.
pub proof fn holes_are_groups(sweep: Sweep, point: Point) {
  spec name = sweep.group(-1, -1, point)

  require sweep.is_stage(-1, -1), not sweep.has(point)

  claim sweep.shape.shuts_in(sweep.connectivity, point.x, point.y) == (name != sweep.outside())
  claim sweep.shape.ends_a_hole(sweep.connectivity, point.x, point.y)
    == (name != sweep.outside() and name == point)

  name_is_later(sweep, -1, -1, Point { x: -1, y: -1 })
  name_is_later(sweep, -1, -1, point)
  name_is_in_group(sweep, -1, -1, point)
  if name != sweep.outside() and name == point {
    prove every later: Point {
      if point.is_before(later) { not sweep.shape.can_walk(sweep.connectivity, point, later) }
    } by {
      groups_are_spaces(sweep, point, later)
      name_is_later(sweep, -1, -1, later)
    }
  }
}
