// Facts about walks around a shape.

import ../regions { Connectivity }
import ../shapes { Point, Shape, Walk }

pub spec fn is_in_image(shape: Shape, point: Point) -> Bool {
  0 <= point.x < shape.width and 0 <= point.y < shape.height
}

proof fn walk_leads(shape: Shape, connectivity: Connectivity, walk: Walk, from: Point, to: Point) {
  require shape.is_walk(connectivity, walk.points, from, to)
  claim shape.can_walk(connectivity, from, to)
}

pub proof fn standing_still(shape: Shape, connectivity: Connectivity, point: Point) {
  claim shape.can_walk(connectivity, point, point)

  walk_leads(shape, connectivity, Walk { points: [point] }, point, point)
}

proof fn one_step_first(shape: Shape, connectivity: Connectivity, a: Point, b: Point, to: Point) {
  require shape.can_step(connectivity, a, b)
  claim if shape.can_walk(connectivity, b, to) { shape.can_walk(connectivity, a, to) }

  prove every walk: Walk {
    if shape.is_walk(connectivity, walk.points, b, to) { shape.can_walk(connectivity, a, to) }
  } by {
    walk_leads(shape, connectivity, Walk { points: [a] + walk.points }, a, to)
  }
}

// Points that are a step apart can walk to the same places.
pub proof fn a_step_changes_nothing(
  shape: Shape,
  connectivity: Connectivity,
  a: Point,
  b: Point,
  to: Point,
) {
  require shape.can_step(connectivity, a, b)
  claim shape.can_walk(connectivity, a, to) == shape.can_walk(connectivity, b, to)

  one_step_first(shape, connectivity, a, b, to)

  // The step can be taken backward too.
  one_step_first(shape, connectivity, b, a, to)
}

// A test that no step changes is the same at both ends of a walk.
pub proof fn a_walk_keeps(
  shape: Shape,
  connectivity: Connectivity,
  test: fn(Point) -> Bool,
  from: Point,
  to: Point,
) {
  require every a: Point {
    every b: Point {
      if shape.can_step(connectivity, a, b) { test(a) == test(b) }
    }
  }

  claim if shape.can_walk(connectivity, from, to) { test(from) == test(to) }

  prove every walk: Walk {
    if shape.is_walk(connectivity, walk.points, from, to) { test(from) == test(to) }
  } by {
    prove every at in 0..walk.points.size { test(walk.points[at]) == test(from) }
  }
}

// Every point beyond the image can walk to the same places.
pub proof fn the_outside_is_open(shape: Shape, connectivity: Connectivity, from: Point, to: Point) {
  require not is_in_image(shape, from)

  spec is_below = from.y >= 0 and 0 <= from.x < shape.width

  decreases (
    if from.y >= 0 and 0 <= from.x < shape.width { from.x + 1 } else { 0 },
    (from.y + 1).abs() + (from.x + 1).abs(),
  )

  claim shape.can_walk(connectivity, from, to)
    == shape.can_walk(connectivity, Point { x: -1, y: -1 }, to)

  if from != Point { x: -1, y: -1 } {
    next = if is_below or from.y == -1 {
      Point { x: if from.x < -1 { from.x + 1 } else { from.x - 1 }, y: from.y }
    } else {
      Point { x: from.x, y: if from.y < -1 { from.y + 1 } else { from.y - 1 } }
    }

    a_step_changes_nothing(shape, connectivity, from, next, to)
    the_outside_is_open(shape, connectivity, next, to)
  }
}
