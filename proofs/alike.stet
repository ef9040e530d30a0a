// Shows that a shape's measurements go by its pixels, and not by the labels that mark them.

import ../shapes { Point, Shape }
import ../spread { Spread }
import ./pairs { spread_from_totals }
import ./walks { is_in_image }

pub spec fn are_alike(one: Shape, other: Shape) -> Bool {
  one.width == other.width
    and one.height == other.height
    and every point: Point { one.has(point.x, point.y) == other.has(point.x, point.y) }
}

// Two values that agree on a shape's own pixels have the same total.
pub proof fn totals_agree(shape: Shape, one: fn(Int, Int) -> Int, other: fn(Int, Int) -> Int) {
  require every y in 0..shape.height {
    every x in 0..shape.width {
      if shape.has(x, y) { one(x, y) == other(x, y) }
    }
  }

  claim shape.total(one) == shape.total(other)
}

pub proof fn totals_are_alike(one: Shape, other: Shape, value: fn(Int, Int) -> Int) {
  require are_alike(one, other)
  claim one.total(value) == other.total(value)
}

pub proof fn measurements_are_alike(one: Shape, other: Shape, spread: Spread) {
  require are_alike(one, other), one.has_spread(spread)
  claim other.has_spread(spread) and identical(one.tilt(), other.tilt())
  claim one.total((x, _) => x) == other.total((x, _) => x)
  claim one.total((_, y) => y) == other.total((_, y) => y)
  claim one.perimeter() == other.perimeter()

  totals_are_alike(one, other, (_, _) => 1)
  totals_are_alike(one, other, (x, _) => x)
  totals_are_alike(one, other, (_, y) => y)
  totals_are_alike(one, other, (x, y) => x * y)
  totals_are_alike(one, other, (x, _) => x * x)
  totals_are_alike(one, other, (_, y) => y * y)
  spread_from_totals(one)
  spread_from_totals(other)

  totals_are_alike(one, other, (x, y) => one.open_sides(x, y))

  totals_agree(other, (x, y) => one.open_sides(x, y), (x, y) => other.open_sides(x, y))
}

pub proof fn has_what_passes(shape: Shape, test: fn(Int, Int) -> Bool, x: Int, y: Int) {
  claim shape.with_pixels(test).has(x, y) == (is_in_image(shape, Point { x, y }) and test(x, y))

  if is_in_image(shape, Point { x, y }) {
    pixel = y * shape.width + x
    prove 0 <= pixel < shape.width * shape.height
  }
}
