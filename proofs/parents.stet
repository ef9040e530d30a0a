// Shows which shape is the innermost one around each region and each space, given the one around
// what's just left of its first point.

import ../background { gap_after, gap_before }
import ../labeling { painting }
import ../shapes { Point, Shape }
import ./holes { what_is_shut_in_is_in_a_hole }
import ./points { a_region_keeps, is_step, run_over }
import ./scene { Scene, painted_shape_is_shown, shape_has_a_start }
import ./spaces { Tray, space_or_region, wall_shuts_in_space }
import ./sweep { Sweep }
import ./walks { a_step_changes_nothing, standing_still, the_outside_is_open }

pub spec fn shape_in(scene: Scene, label: Int) -> Shape {
  opaque
  labels =
    painting(scene.width * scene.height, scene.width, scene.runs, scene.regions, scene.labeling)
  Shape { width: scene.width, height: scene.height, labels, label }
}

pub proof fn shape_is_shown(scene: Scene, label: Int) {
  require scene.is_sound(), 1 <= label <= scene.labeling.count
  claim scene.shows(shape_in(scene, label)) and shape_in(scene, label).label == label

  painted_shape_is_shown(scene, shape_in(scene, label))
}

pub spec fn is_shut_in(scene: Scene, label: Int, point: Point) -> Bool {
  shape_in(scene, label).shuts_in(scene.connectivity, point.x, point.y)
}

// Whether a label is that of the innermost shape around a point, or is 0 and there's none.
pub spec fn is_innermost(scene: Scene, label: Int, point: Point) -> Bool {
  (label == 0 or is_shut_in(scene, label, point)) and every other in 1..scene.labeling.count + 1 {
    if other != label and is_shut_in(scene, other, point) {
      label != 0 and shape_in(scene, other).encloses(scene.connectivity, shape_in(scene, label))
    }
  }
}

pub spec fn is_around_region(scene: Scene, label: Int, region: Int) -> Bool {
  opaque
  0 <= label <= scene.labeling.count and every point: Point {
    if scene.region_at(point.x, point.y) == region { is_innermost(scene, label, point) }
  }
}

pub spec fn is_around_space(tray: Tray, label: Int, space: Int) -> Bool {
  opaque
  0 <= label <= tray.scene.labeling.count and every point: Point {
    if tray.space_at(point) == space { is_innermost(tray.scene, label, point) }
  }
}

// There's a label for each space, and it's that of the innermost shape around it.
pub spec fn are_around_spaces(tray: Tray, around_space: [u32]) -> Bool {
  (every space in tray.background.spaces.of_run { space < around_space.size })
    and every space, label in around_space { is_around_space(tray, label, space) }
}

spec fn escapes(scene: Scene, shape: Shape, point: Point) -> Bool {
  shape.can_walk(scene.connectivity, point, Point { x: -1, y: -1 })
}

// A shape shuts in all of a space, or none of it.
proof fn all_of_a_space(tray: Tray, label: Int, one: Point, other: Point) {
  spec scene = tray.scene

  require tray.is_sound(), 1 <= label <= scene.labeling.count
  require tray.space_at(one) >= 0, tray.space_at(other) == tray.space_at(one)

  claim is_shut_in(scene, label, one) == is_shut_in(scene, label, other)

  (shape, reach) = (shape_in(scene, label), 1 - scene.connectivity.reach())
  shape_is_shown(scene, label)
  prove every a: Point {
    every b: Point {
      if run_over(tray.background.gaps, a.x, a.y) >= 0
          and run_over(tray.background.gaps, b.x, b.y) >= 0
          and is_step(reach, b.x - a.x, b.y - a.y) {
        escapes(scene, shape, in_image(a)) == escapes(scene, shape, in_image(b))
      }
    }
  } by {
    space_or_region(tray, in_image(a))
    space_or_region(tray, in_image(b))
    a_step_changes_nothing(shape, scene.connectivity, in_image(a), in_image(b), Point {
      x: -1,
      y: -1,
    })
  }

  a_region_keeps(
    tray.background.gaps,
    tray.background.spaces,
    reach,
    point => escapes(scene, shape, in_image(point)),
    Point { x: one.x + 1, y: one.y + 1 },
    Point { x: other.x + 1, y: other.y + 1 },
  )
}

// Where a point of the frame is in the image.
spec fn in_image(point: Point) -> Point { Point { x: point.x - 1, y: point.y - 1 } }

// A walk can follow another region's pixels. Where those meet at a corner, it goes around.
proof fn through_a_region(scene: Scene, shape: Shape, a: Point, b: Point) {
  require scene.is_sound(),
    scene.shows(shape),
    is_step(scene.connectivity.reach(), b.x - a.x, b.y - a.y)
  require scene.region_at(a.x, a.y) >= 0, not shape.has(a.x, a.y), not shape.has(b.x, b.y)
  claim escapes(scene, shape, a) == escapes(scene, shape, b)

  // The corner touches a, so it can't be in the shape.
  corner = Point { x: b.x, y: a.y }
  a_step_changes_nothing(shape, scene.connectivity, a, corner, Point { x: -1, y: -1 })

  // From there it's a straight step to b.
  a_step_changes_nothing(shape, scene.connectivity, corner, b, Point { x: -1, y: -1 })
}

// A shape shuts in all of a region, or none of it.
proof fn all_of_a_region(scene: Scene, label: Int, one: Point, other: Point) {
  spec region = scene.region_at(one.x, one.y)

  require scene.is_sound(), 1 <= label <= scene.labeling.count
  require region >= 0, scene.region_at(other.x, other.y) == region

  claim is_shut_in(scene, label, one) == is_shut_in(scene, label, other)

  (shape, reach) = (shape_in(scene, label), scene.connectivity.reach())
  shape_is_shown(scene, label)
  if scene.labeling.label_of(region) != label {
    prove every a: Point {
      every b: Point {
        if scene.region_at(a.x, a.y) == region
            and scene.region_at(b.x, b.y) == region
            and is_step(reach, b.x - a.x, b.y - a.y) {
          escapes(scene, shape, a) == escapes(scene, shape, b)
        }
      }
    } by {
      through_a_region(scene, shape, a, b)
    }

    a_region_keeps(
      scene.runs,
      scene.regions,
      reach,
      point => escapes(scene, shape, point),
      one,
      other,
    )
  }
}

// A walk can go left along a row that's clear.
proof fn clear_to_the_left(scene: Scene, shape: Shape, point: Point) {
  require every x in 0..point.x + 1 { not shape.has(x, point.y) }
  decreases max(point.x + 1, 0)
  claim escapes(scene, shape, point)

  corner = Point { x: -1, y: -1 }
  if point.x < 0 {
    the_outside_is_open(shape, scene.connectivity, point, corner)
    standing_still(shape, scene.connectivity, corner)
  } else {
    clear_to_the_left(scene, shape, Point { x: point.x - 1, y: point.y })
    a_step_changes_nothing(
      shape,
      scene.connectivity,
      point,
      Point { x: point.x - 1, y: point.y },
      corner,
    )
  }
}

pub proof fn nothing_is_around_the_outside(tray: Tray) {
  require tray.is_sound()
  claim is_around_space(tray, 0, 0)

  (scene, corner) = (tray.scene, Point { x: -1, y: -1 })

  // The frame's corner is in the first gap, and so in the first space.
  prove run_over(tray.background.gaps, 0, 0) == 0 and tray.space_at(corner) == 0
  prove every point: Point {
    every label in 1..scene.labeling.count + 1 {
      if tray.space_at(point) == 0 { not is_shut_in(scene, label, point) }
    }
  } by {
    standing_still(shape_in(scene, label), scene.connectivity, corner)
    all_of_a_space(tray, label, point, corner)
  }
}

// What's around the space just left of a region's first run is around the region.
pub proof fn region_is_in_its_space(tray: Tray, at: Int, label: Int) {
  spec scene = tray.scene

  require tray.is_sound(), 0 <= at < scene.runs.size
  require every earlier in 0..at { scene.regions.of_run[earlier] != scene.regions.of_run[at] }
  require is_around_space(
    tray,
    label,
    tray.background.spaces.of_run[gap_before(scene.runs[at], at)],
  )

  claim is_around_region(scene, label, scene.regions.of_run[at])

  (run, region) = (scene.runs[at], scene.regions.of_run[at])
  (first, left) = (Point { x: run.start, y: run.y }, Point { x: run.start - 1, y: run.y })
  prove run_over(tray.background.gaps, left.x + 1, left.y + 1) == gap_before(run, at)
  space_or_region(tray, left)
  prove every point: Point {
    every other in 1..scene.labeling.count + 1 {
      if scene.region_at(point.x, point.y) == region {
        is_shut_in(scene, other, point) == is_shut_in(scene, other, left)
      }
    }
  } by {
    shape = shape_in(scene, other)
    shape_is_shown(scene, other)
    all_of_a_region(scene, other, first, point)
    if shape.has(first.x, first.y) {
      prove every x in 0..run.start { not shape.has(x, run.y) } by {
        prove run_over(scene.runs, x, run.y) < at
      }

      clear_to_the_left(scene, shape, left)
    } else {
      a_step_changes_nothing(shape, scene.connectivity, first, left, Point { x: -1, y: -1 })
    }
  }
}

// A wall that has a label shuts in the space that begins after it. Any other shape shuts in the
// wall and the space alike.
proof fn wall_and_space(tray: Tray, at: Int, label: Int, point: Point) {
  spec scene = tray.scene
  spec gap = gap_after(scene.runs[at], at)
  spec last = Point { x: scene.runs[at].end - 1, y: scene.runs[at].y }

  require tray.is_sound(), 0 <= at < scene.runs.size, 1 <= label <= scene.labeling.count
  require every earlier in 0..gap {
    tray.background.spaces.of_run[earlier] != tray.background.spaces.of_run[gap]
  }

  require tray.space_at(point) == tray.background.spaces.of_run[gap]

  claim is_shut_in(scene, label, point)
    == (label == scene.labeling.label_of(scene.regions.of_run[at])
      or is_shut_in(scene, label, last))

  (shape, first) = (shape_in(scene, label), Point { x: last.x + 1, y: last.y })
  prove run_over(scene.runs, last.x, last.y) == at
  shape_is_shown(scene, label)
  space_or_region(tray, first)
  all_of_a_space(tray, label, first, point)
  if shape.has(last.x, last.y) {
    wall_shuts_in_space(tray, shape, first)
  } else {
    a_step_changes_nothing(shape, scene.connectivity, first, last, Point { x: -1, y: -1 })
  }
}

// What's just left of a space's first gap is around it, unless that's a speck.
pub proof fn space_is_in_its_wall(tray: Tray, at: Int, around_wall: Int) {
  spec scene = tray.scene
  spec gap = gap_after(scene.runs[at], at)
  spec wall = scene.labeling.label_of(scene.regions.of_run[at])

  require tray.is_sound(), 0 <= at < scene.runs.size
  require every earlier in 0..gap {
    tray.background.spaces.of_run[earlier] != tray.background.spaces.of_run[gap]
  }

  require is_around_region(scene, around_wall, scene.regions.of_run[at])

  claim is_around_space(
    tray,
    if wall != 0 { wall } else { around_wall },
    tray.background.spaces.of_run[gap],
  )

  (label, space) =
    (if wall != 0 { Int(wall) } else { around_wall }, tray.background.spaces.of_run[gap])
  last = Point { x: scene.runs[at].end - 1, y: scene.runs[at].y }
  prove run_over(scene.runs, last.x, last.y) == at
  prove every point: Point {
    every other in 1..scene.labeling.count + 1 {
      if tray.space_at(point) == space {
        is_shut_in(scene, other, point) == (other == wall or is_shut_in(scene, other, last))
      }
    }
  } by {
    wall_and_space(tray, at, other, point)
  }

  if wall != 0 {
    prove every other in 1..scene.labeling.count + 1 {
      if is_shut_in(scene, other, last) {
        shape_in(scene, other).encloses(scene.connectivity, shape_in(scene, wall))
      }
    } by {
      one_pixel_encloses_all(scene, other, wall, last)
    }
  }
}

// To shut in any of a shape's pixels is to shut in them all.
pub proof fn one_pixel_encloses_all(scene: Scene, outer: Int, inner: Int, pixel: Point) {
  require scene.is_sound(), 1 <= outer <= scene.labeling.count, 1 <= inner <= scene.labeling.count
  require scene.label_at(pixel.x, pixel.y) == inner
  claim shape_in(scene, outer).encloses(scene.connectivity, shape_in(scene, inner))
    == is_shut_in(scene, outer, pixel)

  shape_is_shown(scene, inner)
  prove every point: Point {
    if shape_in(scene, inner).has(point.x, point.y) {
      is_shut_in(scene, outer, point) == is_shut_in(scene, outer, pixel)
    }
  } by {
    all_of_a_region(scene, outer, pixel, point)
  }
}

// A shape starts before any that it encloses, so no two enclose each other.
proof fn outer_starts_first(scene: Scene, outer: Int, inner: Int) {
  require scene.is_sound(), 1 <= outer <= scene.labeling.count, 1 <= inner <= scene.labeling.count
  require shape_in(scene, outer).encloses(scene.connectivity, shape_in(scene, inner))
  claim scene.first_pixel(outer).is_before(scene.first_pixel(inner))

  shape_is_shown(scene, outer)
  shape_has_a_start(scene, shape_in(scene, outer))
  shape_has_a_start(scene, shape_in(scene, inner))
  if not scene.first_pixel(outer).is_before(scene.first_pixel(inner)) {
    clear_to_the_left(scene, shape_in(scene, outer), scene.first_pixel(inner))
  }
}

// A shape shuts in a space that's beside one of its pixels just when it's the innermost around it.
pub proof fn wall_is_innermost(tray: Tray, wall: Int, pixel: Point, beside: Point, around: Int) {
  spec scene = tray.scene

  require tray.is_sound(), 1 <= wall <= scene.labeling.count
  require scene.label_at(pixel.x, pixel.y) == wall
  require beside.y == pixel.y, (beside.x - pixel.x).abs() == 1
  require is_around_space(tray, around, tray.space_at(beside))

  claim is_shut_in(scene, wall, beside) == (around == wall)

  if around != wall and is_shut_in(scene, wall, beside) {
    // The other shape would shut in the wall too, and so each would enclose the other.
    shape_is_shown(scene, around)
    corner = Point { x: -1, y: -1 }
    a_step_changes_nothing(shape_in(scene, around), scene.connectivity, beside, pixel, corner)
    one_pixel_encloses_all(scene, around, wall, pixel)
    outer_starts_first(scene, around, wall)
    outer_starts_first(scene, wall, around)
  }
}

// There's a parent for each label up to some point, and it's around that label's region.
pub spec fn are_parents(scene: Scene, parents: [u32]) -> Bool {
  every region, label in scene.labeling.of_region {
    if 1 <= label <= parents.size { is_around_region(scene, parents[label - 1], region) }
  }
}

// If no shape has a hole, nothing is around any region.
pub proof fn no_holes_no_parents(scene: Scene, region: Int) {
  require scene.is_sound()
  require every label in 1..scene.labeling.count + 1 {
    shape_in(scene, label).holes(scene.connectivity) <= 0
  }

  claim is_around_region(scene, 0, region)

  prove every point: Point {
    every label in 1..scene.labeling.count + 1 { not is_shut_in(scene, label, point) }
  } by {
    what_is_shut_in_is_in_a_hole(
      Sweep { shape: shape_in(scene, label), connectivity: scene.connectivity },
      point,
    )
  }
}
