// What each measurement means, for the claims on the two calls. None of this is compiled.
//
// A measurement is defined by which pixels a shape has, so nothing else on the tray can change it.

import ./image { Image }
import ./regions { Connectivity }
import ./spread { Spread }

// The pixels that have one label, on a plane that's otherwise empty.
pub spec data Shape { width: Int, height: Int, labels: List<u32>, label: Int }

pub spec fn shape_of(image: Image, labels: [u32], label: Int) -> Shape {
  Shape { width: image.width, height: image.height, labels, label }
}

pub spec fn Shape.has(self, x: Int, y: Int) -> Bool {
  opaque

  claim if result { 0 <= x < @width and 0 <= y < @height }

  0 <= x < @width
    and 0 <= y < @height
    and @labels.get(y * @width + x) is some(label)
    and label == @label
}

// Adds up a value over the shape's pixels.
pub spec fn Shape.total(self, value: fn(Int, Int) -> Int) -> Int {
  range_list(0, @height).sum(y => @row_total(y, value))
}

pub spec fn Shape.row_total(self, y: Int, value: fn(Int, Int) -> Int) -> Int {
  range_list(0, @width).sum(x => if @has(x, y) { value(x, y) } else { 0 })
}

pub spec fn Shape.area(self) -> Int { @total((_, _) => 1) }

pub spec fn Shape.center_x(self) -> F64 { rounded(@total((x, _) => x)) / rounded(@area()) }

pub spec fn Shape.center_y(self) -> F64 { rounded(@total((_, y) => y)) / rounded(@area()) }

// Adds up a value over each pair of the shape's pixels, given how far across and down they lie from
// each other. So it's the same wherever the shape is.
pub spec fn Shape.total_of_pairs(self, value: fn(Int, Int) -> Int) -> Int {
  @total((x, y) => @total((other_x, other_y) => value(x - other_x, y - other_y))) / 2
}

// The usual formula for the axis along which a shape is most spread out.
pub spec fn Shape.tilt(self) -> F64 {
  spread_x = @total_of_pairs((across, _) => across * across)
  spread_y = @total_of_pairs((_, down) => down * down)
  lean = @total_of_pairs((across, down) => across * down)
  rounded(2 * lean).atan2(rounded(spread_x - spread_y)).to_degrees() / 2.0
}

// Whether a spread has the shape's area, and its totals of how far its pixels lie from each other.
pub spec fn Shape.has_spread(self, spread: Spread) -> Bool {
  spread.area == @area()
    and spread.x == @total_of_pairs((across, _) => across * across)
    and spread.y == @total_of_pairs((_, down) => down * down)
    and spread.lean == @total_of_pairs((across, down) => across * down)
}

// Whether an elongation was worked out from those alone. This doesn't say that the formula is
// right.
pub spec fn Shape.has_elongation(self, elongation: F64) -> Bool {
  any spread: Spread {
    @has_spread(spread) and identical(elongation, spread.elongation())
  }
}

// The number of a pixel's sides that have no more of the shape beyond them.
pub spec fn Shape.open_sides(self, x: Int, y: Int) -> Int {
  Int(not @has(x - 1, y))
    + Int(not @has(x + 1, y))
    + Int(not @has(x, y - 1))
    + Int(not @has(x, y + 1))
}

pub spec fn Shape.perimeter(self) -> Int { @total((x, y) => @open_sides(x, y)) }

// Whether these are right for the shape. They're the six measurements that blobs and holes share.
pub spec fn Shape.has_measurements(
  self,
  area: Int,
  center_x: F64,
  center_y: F64,
  tilt: F64,
  elongation: F64,
  perimeter: Int,
) -> Bool {
  area == @area()
    and identical(center_x, @center_x())
    and identical(center_y, @center_y())
    and identical(tilt, @tilt())
    and @has_elongation(elongation)
    and elongation.is_finite()
    and elongation >= 1.0
    and perimeter == @perimeter()
}

pub spec fn Shape.touches_edge(self) -> Bool {
  any y in 0..@height {
    any x in 0..@width {
      @has(x, y) and (x == 0 or x == @width - 1 or y == 0 or y == @height - 1)
    }
  }
}

pub spec data Point { x: Int, y: Int }

// Whether one point is read before another.
pub spec fn Point.is_before(self, other: Point) -> Bool {
  @y < other.y or (@y == other.y and @x < other.x)
}

// Whether a step keeps clear of the shape. It can only cut a corner if the shape's pixels don't
// touch there.
pub spec fn Shape.can_step(self, connectivity: Connectivity, from: Point, to: Point) -> Bool {
  (across, down) = (to.x - from.x, to.y - from.y)
  not @has(from.x, from.y)
    and not @has(to.x, to.y)
    and -1 <= across <= 1
    and -1 <= down <= 1
    and (connectivity is :four or across == 0 or down == 0)
}

pub spec data Walk { points: List<Point> }

pub spec fn Shape.is_walk(
  self,
  connectivity: Connectivity,
  points: [Point],
  from: Point,
  to: Point,
) -> Bool {
  points.size > 0
    and points[0] == from
    and points[points.size - 1] == to
    and every at in 1..points.size { @can_step(connectivity, points[at - 1], points[at]) }
}

pub spec fn Shape.can_walk(self, connectivity: Connectivity, from: Point, to: Point) -> Bool {
  opaque
  any walk: Walk { @is_walk(connectivity, walk.points, from, to) }
}

// Whether there's no way from a point to beyond the image's corner without crossing the shape.
pub spec fn Shape.shuts_in(self, connectivity: Connectivity, x: Int, y: Int) -> Bool {
  not @has(x, y) and not @can_walk(connectivity, Point { x, y }, Point { x: -1, y: -1 })
}

// Whether a point is shut in, and is the last in reading order of all that it can walk to.
pub spec fn Shape.ends_a_hole(self, connectivity: Connectivity, x: Int, y: Int) -> Bool {
  @shuts_in(connectivity, x, y) and every later: Point {
    if Point { x, y }.is_before(later) { not @can_walk(connectivity, Point { x, y }, later) }
  }
}

// The number of separate spaces that the shape shuts in.
pub spec fn Shape.holes(self, connectivity: Connectivity) -> Int {
  range_list(0, @height)
    .sum(y => range_list(0, @width).count(x => @ends_a_hole(connectivity, x, y)))
}

// The shape that has just the pixels that pass a test, in an image of the same size.
pub spec fn Shape.with_pixels(self, test: fn(Int, Int) -> Bool) -> Shape {
  labels = range_list(0, @width * @height)
    .map(pixel => u32(@width > 0 and test(pixel % @width, pixel / @width)))
  Shape { width: @width, height: @height, labels, label: 1 }
}

// Whether a point is shut in, and is the first in reading order of all that it can walk to.
pub spec fn Shape.starts_a_hole(self, connectivity: Connectivity, first: Point) -> Bool {
  @shuts_in(connectivity, first.x, first.y) and every earlier: Point {
    if earlier.is_before(first) { not @can_walk(connectivity, first, earlier) }
  }
}

// All the pixels that a point can walk to, whatever lies there.
pub spec fn Shape.hole_at(self, connectivity: Connectivity, point: Point) -> Shape {
  opaque
  @with_pixels((x, y) => @can_walk(connectivity, point, Point { x, y }))
}

// The shape with all of its holes filled.
pub spec fn Shape.filled(self, connectivity: Connectivity) -> Shape {
  opaque
  @with_pixels((x, y) => @has(x, y) or @shuts_in(connectivity, x, y))
}

// The mean of a value over the shape, minus its mean over another, as one fraction.
pub spec fn Shape.mean_less(self, other: Shape, value: fn(Int, Int) -> Int) -> F64 {
  rounded(@total(value) * other.area() - other.total(value) * @area())
    / rounded(@area() * other.area())
}

// Whether it shuts in all of another shape.
pub spec fn Shape.encloses(self, connectivity: Connectivity, inner: Shape) -> Bool {
  every pixel: Point {
    if inner.has(pixel.x, pixel.y) { @shuts_in(connectivity, pixel.x, pixel.y) }
  }
}

// Whether each blob's parent is the innermost one that encloses it, or is 0 and none does. Any
// other that encloses the blob has to enclose its parent too.
pub spec fn are_right_parents(
  image: Image,
  connectivity: Connectivity,
  labels: [u32],
  parents: [u32],
) -> Bool {
  every at, parent in parents {
    (inner, around) = (shape_of(image, labels, at + 1), shape_of(image, labels, parent))
    (parent == 0 or around.encloses(connectivity, inner)) and every label in 1..parents.size + 1 {
      other = shape_of(image, labels, label)
      if label != parent and other.encloses(connectivity, inner) {
        parent != 0 and other.encloses(connectivity, around)
      }
    }
  }
}

// The float that's nearest to a whole number. No image's totals are too large for this.
pub spec fn rounded(number: Int) -> F64 {
  if -(1 << 127) <= number < 1 << 127 { F64(i128(number)) } else { F64.infinity() }
}
