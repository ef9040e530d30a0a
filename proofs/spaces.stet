// Shows that the wall at which a space begins shuts that space in.
//
// Going along a row from the left, count the sides at which the wall meets the space. The count is
// odd at the space's first point and even at the image's corner, and no step that keeps clear of
// the wall changes which it is.

import ../background { Background }
import ../shapes { Point, Shape }
import ./gaps { gaps_are_the_background }
import ./points { is_step, region_over }
import ./scene { Scene }
import ./walks { a_walk_keeps }

// A scene, with its background joined up too.
pub spec data Tray { scene: Scene, background: Background }

pub spec fn Tray.is_sound(self) -> Bool {
  @scene.is_sound()
    and @background.is_of(@scene.runs, @scene.width, @scene.height, @scene.connectivity)
}

// The space that has a point of the image or its frame, or else -1.
pub spec fn Tray.space_at(self, point: Point) -> Int {
  region_over(@background.gaps, @background.spaces, point.x + 1, point.y + 1)
}

// Each point of the image and its frame is in a region or in a space.
pub proof fn space_or_region(tray: Tray, point: Point) {
  spec scene = tray.scene
  spec is_in_frame = -1 <= point.x <= scene.width and -1 <= point.y <= scene.height

  require tray.is_sound()

  claim (tray.space_at(point) >= 0) == (is_in_frame and scene.region_at(point.x, point.y) < 0)

  if is_in_frame {
    gaps_are_the_background(
      tray.background.gaps, scene.runs, scene.width, scene.height, point.x, point.y,
    )
  }
}

// A space, and a shape that may be its wall.
spec data Hole { tray: Tray, wall: Shape, space: Int }

spec fn Hole.is_sound(self) -> Bool {
  opaque
  @tray.is_sound() and @tray.scene.shows(@wall) and @space >= 0
}

spec fn Hole.has(self, point: Point) -> Bool {
  opaque
  @tray.space_at(point) == @space
}

spec fn Hole.is_wall(self, point: Point) -> Bool { @wall.has(point.x, point.y) }

// Whether one point is in the space, and the other is in the wall.
spec fn Hole.is_side(self, one: Point, other: Point) -> Bool {
  (@has(one) and @is_wall(other)) or (@is_wall(one) and @has(other))
}

// Whether an odd number of sides lie to the left of a point.
spec fn Hole.is_odd(self, x: Int, y: Int) -> Bool {
  decreases max(x + 1, 0)

  x >= 0 and @is_odd(x - 1, y) != @is_side(Point { x: x - 1, y }, Point { x, y })
}

// Whether a point is background, in the image or its frame.
spec fn Hole.is_clear(self, point: Point) -> Bool {
  opaque
  @tray.space_at(point) >= 0
}

// What touches the wall is either more of it, or background. Background that touches is one space.
proof fn neighbors_agree(hole: Hole, one: Point, other: Point) {
  spec reach = hole.tray.scene.connectivity.reach()

  require hole.is_sound()

  claim if hole.has(one) { hole.is_clear(one) }
  claim not (hole.is_wall(one) and hole.is_clear(one))
  claim if hole.is_wall(one) and is_step(reach, other.x - one.x, other.y - one.y) {
    hole.is_wall(other) or hole.is_clear(other)
  }

  claim if hole.is_clear(one)
      and hole.is_clear(other)
      and is_step(1 - reach, other.x - one.x, other.y - one.y) {
    hole.has(one) == hole.has(other)
  }

  space_or_region(hole.tray, one)
}

// The sides make closed loops, since an even number of them meet in each square of four points. And
// if a step can cut a corner of the wall, it crosses two of them or none.
proof fn sides_make_loops(hole: Hole, x: Int, y: Int) {
  spec a = Point { x, y }
  spec b = Point { x: x + 1, y }
  spec c = Point { x, y: y + 1 }
  spec d = Point { x: x + 1, y: y + 1 }

  require hole.is_sound()

  claim (hole.is_side(a, b) != hole.is_side(b, d)) == (hole.is_side(a, c) != hole.is_side(c, d))
  claim if hole.tray.scene.connectivity is :four {
    (hole.is_wall(a) or hole.is_wall(d) or hole.is_side(a, b) == hole.is_side(b, d))
      and (hole.is_wall(b) or hole.is_wall(c) or hole.is_side(a, b) == hole.is_side(a, c))
  }

  neighbors_agree(hole, a, b)
  neighbors_agree(hole, a, c)
  neighbors_agree(hole, a, d)
  neighbors_agree(hole, b, c)
  neighbors_agree(hole, b, d)
  neighbors_agree(hole, c, a)
  neighbors_agree(hole, c, b)
  neighbors_agree(hole, c, d)
  neighbors_agree(hole, d, a)
  neighbors_agree(hole, d, b)
}

// So a step down changes the count's oddness just when it crosses a side, as a step across does.
proof fn stepping_down(hole: Hole, x: Int, y: Int) {
  require hole.is_sound()
  decreases max(x + 1, 0)
  claim if x >= -1 {
    (hole.is_odd(x, y) != hole.is_odd(x, y + 1))
      == hole.is_side(Point { x, y }, Point { x, y: y + 1 })
  }

  if x >= 0 {
    stepping_down(hole, x - 1, y)
    sides_make_loops(hole, x - 1, y)
  }
}

proof fn a_step_keeps_oddness(hole: Hole, from: Point, to: Point) {
  require hole.is_sound(), hole.wall.can_step(hole.tray.scene.connectivity, from, to)
  claim hole.is_odd(from.x, from.y) == hole.is_odd(to.x, to.y)

  (x, y) = (min(from.x, to.x), min(from.y, to.y))
  sides_make_loops(hole, x, y)
  stepping_down(hole, x, y)
}

proof fn even_before_the_space(hole: Hole, x: Int, y: Int) {
  require every column in -1..x + 1 { not hole.has(Point { x: column, y }) }
  decreases max(x + 1, 0)
  claim not hole.is_odd(x, y)

  if x >= 0 { even_before_the_space(hole, x - 1, y) }
}

// `first` is the first point that a space has in its row, and the wall is just left of it.
pub proof fn wall_shuts_in_space(tray: Tray, wall: Shape, first: Point) {
  require tray.is_sound(),
    tray.scene.shows(wall),
    tray.space_at(first) >= 0,
    wall.has(first.x - 1, first.y)
  require every x in -1..first.x {
    tray.space_at(Point { x, y: first.y }) != tray.space_at(first)
  }

  claim wall.shuts_in(tray.scene.connectivity, first.x, first.y)

  hole = Hole { tray, wall, space: tray.space_at(first) }

  even_before_the_space(hole, first.x - 1, first.y)
  prove every a: Point {
    every b: Point {
      if wall.can_step(tray.scene.connectivity, a, b) {
        hole.is_odd(a.x, a.y) == hole.is_odd(b.x, b.y)
      }
    }
  } by {
    a_step_keeps_oddness(hole, a, b)
  }

  a_walk_keeps(wall, tray.scene.connectivity, point => hole.is_odd(point.x, point.y), first, Point {
    x: -1,
    y: -1,
  })
}
