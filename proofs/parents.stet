// Shows which shape is the innermost one around each region and each space, given the one around
// what's just left of its first point.

import ../background { gap_after, gap_before }
import ../labeling { painting }
import ../shapes { Point, Shape }
import ./foreground { Foreground, painted_shape_is_shown, shape_has_a_start }
import ./holes { what_is_shut_in_is_in_a_hole }
import ./points { a_region_keeps, is_step, run_over }
import ./spaces { Layers, space_or_region, wall_shuts_in_space }
import ./sweep { Sweep }
import ./walks { a_step_changes_nothing, standing_still, the_outside_is_open }

pub spec fn shape_in(foreground: Foreground, label: Int) -> Shape {
  opaque
  labels = painting(
    foreground.width * foreground.height,
    foreground.width,
    foreground.runs,
    foreground.regions,
    foreground.labeling,
  )
  Shape { width: foreground.width, height: foreground.height, labels, label }
}

pub proof fn shape_is_shown(foreground: Foreground, label: Int) {
  require foreground.is_sound(), 1 <= label <= foreground.labeling.count
  claim foreground.shows(shape_in(foreground, label)) and shape_in(foreground, label).label == label

  painted_shape_is_shown(foreground, shape_in(foreground, label))
}

pub spec fn is_shut_in(foreground: Foreground, label: Int, point: Point) -> Bool {
  shape_in(foreground, label).shuts_in(foreground.connectivity, point.x, point.y)
}

// Whether a label is that of the innermost shape around a point, or is 0 and there's none.
pub spec fn is_innermost(foreground: Foreground, label: Int, point: Point) -> Bool {
  (label == 0 or is_shut_in(foreground, label, point))
    and every other in 1..foreground.labeling.count + 1 {
      if other != label and is_shut_in(foreground, other, point) {
        label != 0
          and shape_in(foreground, other)
            .encloses(foreground.connectivity, shape_in(foreground, label))
      }
    }
}

pub spec fn is_around_region(foreground: Foreground, label: Int, region: Int) -> Bool {
  opaque
  0 <= label <= foreground.labeling.count and every point: Point {
    if foreground.region_at(point.x, point.y) == region { is_innermost(foreground, label, point) }
  }
}

pub spec fn is_around_space(layers: Layers, label: Int, space: Int) -> Bool {
  opaque
  0 <= label <= layers.foreground.labeling.count and every point: Point {
    if layers.space_at(point) == space { is_innermost(layers.foreground, label, point) }
  }
}

// There's a label for each space, and it's that of the innermost shape around it.
pub spec fn are_around_spaces(layers: Layers, around_space: [u32]) -> Bool {
  (every space in layers.background.spaces.of_run { space < around_space.size })
    and every space, label in around_space { is_around_space(layers, label, space) }
}

spec fn escapes(foreground: Foreground, shape: Shape, point: Point) -> Bool {
  shape.can_walk(foreground.connectivity, point, Point { x: -1, y: -1 })
}

// A shape shuts in all of a space, or none of it.
proof fn all_of_a_space(layers: Layers, label: Int, one: Point, other: Point) {
  spec foreground = layers.foreground

  require layers.is_sound(), 1 <= label <= foreground.labeling.count
  require layers.space_at(one) >= 0, layers.space_at(other) == layers.space_at(one)

  claim is_shut_in(foreground, label, one) == is_shut_in(foreground, label, other)

  (shape, reach) = (shape_in(foreground, label), 1 - foreground.connectivity.reach())
  shape_is_shown(foreground, label)
  prove every a: Point {
    every b: Point {
      if run_over(layers.background.gaps, a.x, a.y) >= 0
          and run_over(layers.background.gaps, b.x, b.y) >= 0
          and is_step(reach, b.x - a.x, b.y - a.y) {
        escapes(foreground, shape, in_image(a)) == escapes(foreground, shape, in_image(b))
      }
    }
  } by {
    space_or_region(layers, in_image(a))
    space_or_region(layers, in_image(b))
    a_step_changes_nothing(shape, foreground.connectivity, in_image(a), in_image(b), Point {
      x: -1,
      y: -1,
    })
  }

  a_region_keeps(
    layers.background.gaps,
    layers.background.spaces,
    reach,
    point => escapes(foreground, shape, in_image(point)),
    Point { x: one.x + 1, y: one.y + 1 },
    Point { x: other.x + 1, y: other.y + 1 },
  )
}

// Where a point of the frame is in the image.
spec fn in_image(point: Point) -> Point { Point { x: point.x - 1, y: point.y - 1 } }

// A walk can follow another region's pixels. Where those meet at a corner, it goes around.
proof fn through_a_region(foreground: Foreground, shape: Shape, a: Point, b: Point) {
  require foreground.is_sound(),
    foreground.shows(shape),
    is_step(foreground.connectivity.reach(), b.x - a.x, b.y - a.y)
  require foreground.region_at(a.x, a.y) >= 0, not shape.has(a.x, a.y), not shape.has(b.x, b.y)
  claim escapes(foreground, shape, a) == escapes(foreground, shape, b)

  // The corner touches a, so it can't be in the shape.
  corner = Point { x: b.x, y: a.y }
  a_step_changes_nothing(shape, foreground.connectivity, a, corner, Point { x: -1, y: -1 })

  // From there it's a straight step to b.
  a_step_changes_nothing(shape, foreground.connectivity, corner, b, Point { x: -1, y: -1 })
}

// A shape shuts in all of a region, or none of it.
proof fn all_of_a_region(foreground: Foreground, label: Int, one: Point, other: Point) {
  spec region = foreground.region_at(one.x, one.y)

  require foreground.is_sound(), 1 <= label <= foreground.labeling.count
  require region >= 0, foreground.region_at(other.x, other.y) == region

  claim is_shut_in(foreground, label, one) == is_shut_in(foreground, label, other)

  (shape, reach) = (shape_in(foreground, label), foreground.connectivity.reach())
  shape_is_shown(foreground, label)
  if foreground.labeling.label_of(region) != label {
    prove every a: Point {
      every b: Point {
        if foreground.region_at(a.x, a.y) == region
            and foreground.region_at(b.x, b.y) == region
            and is_step(reach, b.x - a.x, b.y - a.y) {
          escapes(foreground, shape, a) == escapes(foreground, shape, b)
        }
      }
    } by {
      through_a_region(foreground, shape, a, b)
    }

    a_region_keeps(
      foreground.runs,
      foreground.regions,
      reach,
      point => escapes(foreground, shape, point),
      one,
      other,
    )
  }
}

// A walk can go left along a row that's clear.
proof fn clear_to_the_left(foreground: Foreground, shape: Shape, point: Point) {
  require every x in 0..point.x + 1 { not shape.has(x, point.y) }
  decreases max(point.x + 1, 0)
  claim escapes(foreground, shape, point)

  corner = Point { x: -1, y: -1 }
  if point.x < 0 {
    the_outside_is_open(shape, foreground.connectivity, point, corner)
    standing_still(shape, foreground.connectivity, corner)
  } else {
    clear_to_the_left(foreground, shape, Point { x: point.x - 1, y: point.y })
    a_step_changes_nothing(
      shape,
      foreground.connectivity,
      point,
      Point { x: point.x - 1, y: point.y },
      corner,
    )
  }
}

pub proof fn nothing_is_around_the_outside(layers: Layers) {
  require layers.is_sound()
  claim is_around_space(layers, 0, 0)

  (foreground, corner) = (layers.foreground, Point { x: -1, y: -1 })

  // The frame's corner is in the first gap, and so in the first space.
  prove run_over(layers.background.gaps, 0, 0) == 0 and layers.space_at(corner) == 0
  prove every point: Point {
    every label in 1..foreground.labeling.count + 1 {
      if layers.space_at(point) == 0 { not is_shut_in(foreground, label, point) }
    }
  } by {
    standing_still(shape_in(foreground, label), foreground.connectivity, corner)
    all_of_a_space(layers, label, point, corner)
  }
}

// What's around the space just left of a region's first run is around the region.
pub proof fn region_is_in_its_space(layers: Layers, at: Int, label: Int) {
  spec foreground = layers.foreground

  require layers.is_sound(), 0 <= at < foreground.runs.size
  require every earlier in 0..at {
    foreground.regions.of_run[earlier] != foreground.regions.of_run[at]
  }

  require is_around_space(
    layers,
    label,
    layers.background.spaces.of_run[gap_before(foreground.runs[at], at)],
  )

  claim is_around_region(foreground, label, foreground.regions.of_run[at])

  (run, region) = (foreground.runs[at], foreground.regions.of_run[at])
  (first, left) = (Point { x: run.start, y: run.y }, Point { x: run.start - 1, y: run.y })
  prove run_over(layers.background.gaps, left.x + 1, left.y + 1) == gap_before(run, at)
  space_or_region(layers, left)
  prove every point: Point {
    every other in 1..foreground.labeling.count + 1 {
      if foreground.region_at(point.x, point.y) == region {
        is_shut_in(foreground, other, point) == is_shut_in(foreground, other, left)
      }
    }
  } by {
    shape = shape_in(foreground, other)
    shape_is_shown(foreground, other)
    all_of_a_region(foreground, other, first, point)
    if shape.has(first.x, first.y) {
      // This is the region's first run, so none of the region is to its left.
      prove every x in 0..run.start { not shape.has(x, run.y) } by {
        prove run_over(foreground.runs, x, run.y) < at
      }

      clear_to_the_left(foreground, shape, left)
    } else {
      a_step_changes_nothing(shape, foreground.connectivity, first, left, Point { x: -1, y: -1 })
    }
  }
}

// A wall that has a label shuts in the space that begins after it. Any other shape shuts in the
// wall and the space alike.
proof fn wall_and_space(layers: Layers, at: Int, label: Int, point: Point) {
  spec foreground = layers.foreground
  spec gap = gap_after(foreground.runs[at], at)
  spec last = Point { x: foreground.runs[at].end - 1, y: foreground.runs[at].y }

  require layers.is_sound(), 0 <= at < foreground.runs.size, 1 <= label <= foreground.labeling.count
  require every earlier in 0..gap {
    layers.background.spaces.of_run[earlier] != layers.background.spaces.of_run[gap]
  }

  require layers.space_at(point) == layers.background.spaces.of_run[gap]

  claim is_shut_in(foreground, label, point)
    == (label == foreground.labeling.label_of(foreground.regions.of_run[at])
      or is_shut_in(foreground, label, last))

  (shape, first) = (shape_in(foreground, label), Point { x: last.x + 1, y: last.y })
  prove run_over(foreground.runs, last.x, last.y) == at
  shape_is_shown(foreground, label)
  space_or_region(layers, first)
  all_of_a_space(layers, label, first, point)
  if shape.has(last.x, last.y) {
    wall_shuts_in_space(layers, shape, first)
  } else {
    a_step_changes_nothing(shape, foreground.connectivity, first, last, Point { x: -1, y: -1 })
  }
}

// What's just left of a space's first gap is around it, unless that's a speck.
pub proof fn space_is_in_its_wall(layers: Layers, at: Int, around_wall: Int) {
  spec foreground = layers.foreground
  spec gap = gap_after(foreground.runs[at], at)
  spec wall = foreground.labeling.label_of(foreground.regions.of_run[at])

  require layers.is_sound(), 0 <= at < foreground.runs.size
  require every earlier in 0..gap {
    layers.background.spaces.of_run[earlier] != layers.background.spaces.of_run[gap]
  }

  require is_around_region(foreground, around_wall, foreground.regions.of_run[at])

  claim is_around_space(
    layers,
    if wall != 0 { wall } else { around_wall },
    layers.background.spaces.of_run[gap],
  )

  (label, space) =
    (if wall != 0 { Int(wall) } else { around_wall }, layers.background.spaces.of_run[gap])
  last = Point { x: foreground.runs[at].end - 1, y: foreground.runs[at].y }
  prove run_over(foreground.runs, last.x, last.y) == at
  prove every point: Point {
    every other in 1..foreground.labeling.count + 1 {
      if layers.space_at(point) == space {
        is_shut_in(foreground, other, point)
          == (other == wall or is_shut_in(foreground, other, last))
      }
    }
  } by {
    wall_and_space(layers, at, other, point)
  }

  if wall != 0 {
    prove every other in 1..foreground.labeling.count + 1 {
      if is_shut_in(foreground, other, last) {
        shape_in(foreground, other).encloses(foreground.connectivity, shape_in(foreground, wall))
      }
    } by {
      one_pixel_encloses_all(foreground, other, wall, last)
    }
  }
}

// To shut in any of a shape's pixels is to shut in them all.
pub proof fn one_pixel_encloses_all(foreground: Foreground, outer: Int, inner: Int, pixel: Point) {
  require foreground.is_sound(),
    1 <= outer <= foreground.labeling.count,
    1 <= inner <= foreground.labeling.count
  require foreground.label_at(pixel.x, pixel.y) == inner
  claim shape_in(foreground, outer).encloses(foreground.connectivity, shape_in(foreground, inner))
    == is_shut_in(foreground, outer, pixel)

  shape_is_shown(foreground, inner)
  prove every point: Point {
    if shape_in(foreground, inner).has(point.x, point.y) {
      is_shut_in(foreground, outer, point) == is_shut_in(foreground, outer, pixel)
    }
  } by {
    all_of_a_region(foreground, outer, pixel, point)
  }
}

// A shape starts before any that it encloses, so no two enclose each other.
proof fn outer_starts_first(foreground: Foreground, outer: Int, inner: Int) {
  require foreground.is_sound(),
    1 <= outer <= foreground.labeling.count,
    1 <= inner <= foreground.labeling.count
  require shape_in(foreground, outer).encloses(foreground.connectivity, shape_in(foreground, inner))
  claim foreground.first_pixel(outer).is_before(foreground.first_pixel(inner))

  shape_is_shown(foreground, outer)
  shape_has_a_start(foreground, shape_in(foreground, outer))
  shape_has_a_start(foreground, shape_in(foreground, inner))
  if not foreground.first_pixel(outer).is_before(foreground.first_pixel(inner)) {
    clear_to_the_left(foreground, shape_in(foreground, outer), foreground.first_pixel(inner))
  }
}

// A shape shuts in a space that's beside one of its pixels just when it's the innermost around it.
pub proof fn wall_is_innermost(
  layers: Layers,
  wall: Int,
  pixel: Point,
  beside: Point,
  around: Int,
) {
  spec foreground = layers.foreground

  require layers.is_sound(), 1 <= wall <= foreground.labeling.count
  require foreground.label_at(pixel.x, pixel.y) == wall
  require beside.y == pixel.y, (beside.x - pixel.x).abs() == 1
  require is_around_space(layers, around, layers.space_at(beside))

  claim is_shut_in(foreground, wall, beside) == (around == wall)

  if around != wall and is_shut_in(foreground, wall, beside) {
    // The other shape would shut in the wall too, and so each would enclose the other.
    shape_is_shown(foreground, around)
    corner = Point { x: -1, y: -1 }
    a_step_changes_nothing(
      shape_in(foreground, around),
      foreground.connectivity,
      beside,
      pixel,
      corner,
    )
    one_pixel_encloses_all(foreground, around, wall, pixel)
    outer_starts_first(foreground, around, wall)
    outer_starts_first(foreground, wall, around)
  }
}

// There's a parent for each label up to some point, and it's around that label's region.
pub spec fn are_parents(foreground: Foreground, parents: [u32]) -> Bool {
  every region, label in foreground.labeling.of_region {
    if 1 <= label <= parents.size { is_around_region(foreground, parents[label - 1], region) }
  }
}

// If no shape has a hole, nothing is around any region.
pub proof fn no_holes_no_parents(foreground: Foreground, region: Int) {
  require foreground.is_sound()
  require every label in 1..foreground.labeling.count + 1 {
    shape_in(foreground, label).holes(foreground.connectivity) <= 0
  }

  claim is_around_region(foreground, 0, region)

  prove every point: Point {
    every label in 1..foreground.labeling.count + 1 { not is_shut_in(foreground, label, point) }
  } by {
    what_is_shut_in_is_in_a_hole(
      Sweep { shape: shape_in(foreground, label), connectivity: foreground.connectivity },
      point,
    )
  }
}
