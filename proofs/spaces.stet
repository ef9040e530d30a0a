// Shows that the wall at which a space begins shuts that space in.
//
// Going along a row from the left, count the sides at which the wall meets the space. The count is
// odd at the space's first point and even at the image's corner, and no step that keeps clear of
// the wall changes which it is.

import ../background { Background }
import ../shapes { Point, Shape }
import ./foreground { Foreground }
import ./gaps { gaps_are_the_background }
import ./points { is_step, region_over }
import ./walks { a_walk_keeps }

// Both layers of an image: the foreground with its regions, and the background with its spaces.
pub spec data Layers { foreground: Foreground, background: Background }

pub spec fn Layers.is_sound(self) -> Bool {
  @foreground.is_sound()
    and @background.is_of(
      @foreground.runs, @foreground.width, @foreground.height, @foreground.connectivity,
    )
}

// The space that has a point of the image or its frame, or else -1.
pub spec fn Layers.space_at(self, point: Point) -> Int {
  region_over(@background.gaps, @background.spaces, point.x + 1, point.y + 1)
}

// Each point of the image and its frame is in a region or in a space.
pub proof fn space_or_region(layers: Layers, point: Point) {
  spec foreground = layers.foreground
  spec is_in_frame = -1 <= point.x <= foreground.width and -1 <= point.y <= foreground.height

  require layers.is_sound()

  claim (layers.space_at(point) >= 0)
    == (is_in_frame and foreground.region_at(point.x, point.y) < 0)

  if is_in_frame {
    gaps_are_the_background(
      layers.background.gaps, foreground.runs, foreground.width, foreground.height, point.x,
      point.y,
    )
  }
}

// A space, and a shape that may be its wall.
spec data Enclosure { layers: Layers, wall: Shape, space: Int }

spec fn Enclosure.is_sound(self) -> Bool {
  opaque
  @layers.is_sound() and @layers.foreground.shows(@wall) and @space >= 0
}

spec fn Enclosure.has(self, point: Point) -> Bool {
  opaque
  @layers.space_at(point) == @space
}

spec fn Enclosure.is_wall(self, point: Point) -> Bool { @wall.has(point.x, point.y) }

// Whether one point is in the space, and the other is in the wall.
spec fn Enclosure.is_side(self, one: Point, other: Point) -> Bool {
  (@has(one) and @is_wall(other)) or (@is_wall(one) and @has(other))
}

// Whether an odd number of sides lie to the left of a point.
spec fn Enclosure.is_odd(self, x: Int, y: Int) -> Bool {
  decreases max(x + 1, 0)

  x >= 0 and @is_odd(x - 1, y) != @is_side(Point { x: x - 1, y }, Point { x, y })
}

// Whether a point is background, in the image or its frame.
spec fn Enclosure.is_clear(self, point: Point) -> Bool {
  opaque
  @layers.space_at(point) >= 0
}

// What touches the wall is either more of it, or background. Background that touches is one space.
proof fn neighbors_agree(enclosure: Enclosure, one: Point, other: Point) {
  spec reach = enclosure.layers.foreground.connectivity.reach()

  require enclosure.is_sound()

  claim if enclosure.has(one) { enclosure.is_clear(one) }
  claim not (enclosure.is_wall(one) and enclosure.is_clear(one))
  claim if enclosure.is_wall(one) and is_step(reach, other.x - one.x, other.y - one.y) {
    enclosure.is_wall(other) or enclosure.is_clear(other)
  }

  claim if enclosure.is_clear(one)
      and enclosure.is_clear(other)
      and is_step(1 - reach, other.x - one.x, other.y - one.y) {
    enclosure.has(one) == enclosure.has(other)
  }

  space_or_region(enclosure.layers, one)
}

// The sides make closed loops, since an even number of them meet in each square of four points. And
// if a step can cut a corner of the wall, it crosses two of them or none.
proof fn sides_make_loops(enclosure: Enclosure, x: Int, y: Int) {
  spec a = Point { x, y }
  spec b = Point { x: x + 1, y }
  spec c = Point { x, y: y + 1 }
  spec d = Point { x: x + 1, y: y + 1 }

  require enclosure.is_sound()

  claim (enclosure.is_side(a, b) != enclosure.is_side(b, d))
    == (enclosure.is_side(a, c) != enclosure.is_side(c, d))
  claim if enclosure.layers.foreground.connectivity is :four {
    (enclosure.is_wall(a)
        or enclosure.is_wall(d)
        or enclosure.is_side(a, b) == enclosure.is_side(b, d))
      and (enclosure.is_wall(b)
        or enclosure.is_wall(c)
        or enclosure.is_side(a, b) == enclosure.is_side(a, c))
  }

  // Any two of the square's corners are neighbors.
  neighbors_agree(enclosure, a, b)
  neighbors_agree(enclosure, a, c)
  neighbors_agree(enclosure, a, d)
  neighbors_agree(enclosure, b, c)
  neighbors_agree(enclosure, b, d)
  neighbors_agree(enclosure, c, a)
  neighbors_agree(enclosure, c, b)
  neighbors_agree(enclosure, c, d)
  neighbors_agree(enclosure, d, a)
  neighbors_agree(enclosure, d, b)
}

// So a step down changes the count's oddness just when it crosses a side, as a step across does.
proof fn stepping_down(enclosure: Enclosure, x: Int, y: Int) {
  require enclosure.is_sound()
  decreases max(x + 1, 0)
  claim if x >= -1 {
    (enclosure.is_odd(x, y) != enclosure.is_odd(x, y + 1))
      == enclosure.is_side(Point { x, y }, Point { x, y: y + 1 })
  }

  if x >= 0 {
    stepping_down(enclosure, x - 1, y)
    sides_make_loops(enclosure, x - 1, y)
  }
}

proof fn a_step_keeps_oddness(enclosure: Enclosure, from: Point, to: Point) {
  require enclosure.is_sound(),
    enclosure.wall.can_step(enclosure.layers.foreground.connectivity, from, to)
  claim enclosure.is_odd(from.x, from.y) == enclosure.is_odd(to.x, to.y)

  (x, y) = (min(from.x, to.x), min(from.y, to.y))
  sides_make_loops(enclosure, x, y)
  stepping_down(enclosure, x, y)
}

proof fn even_before_the_space(enclosure: Enclosure, x: Int, y: Int) {
  require every column in -1..x + 1 { not enclosure.has(Point { x: column, y }) }
  decreases max(x + 1, 0)
  claim not enclosure.is_odd(x, y)

  if x >= 0 { even_before_the_space(enclosure, x - 1, y) }
}

// `first` is the first point that a space has in its row, and the wall is just left of it.
pub proof fn wall_shuts_in_space(layers: Layers, wall: Shape, first: Point) {
  require layers.is_sound(),
    layers.foreground.shows(wall),
    layers.space_at(first) >= 0,
    wall.has(first.x - 1, first.y)
  require every x in -1..first.x {
    layers.space_at(Point { x, y: first.y }) != layers.space_at(first)
  }

  claim wall.shuts_in(layers.foreground.connectivity, first.x, first.y)

  enclosure = Enclosure { layers, wall, space: layers.space_at(first) }

  even_before_the_space(enclosure, first.x - 1, first.y)
  prove every a: Point {
    every b: Point {
      if wall.can_step(layers.foreground.connectivity, a, b) {
        enclosure.is_odd(a.x, a.y) == enclosure.is_odd(b.x, b.y)
      }
    }
  } by {
    a_step_keeps_oddness(enclosure, a, b)
  }

  a_walk_keeps(
    wall,
    layers.foreground.connectivity,
    point => enclosure.is_odd(point.x, point.y),
    first,
    Point { x: -1, y: -1 },
  )
}
