// Shows that a shape's spread is within the limits that its elongation relies on.

import ../image { max_pixels }
import ../shapes { Point, Shape }
import ../spread { Spread, elongation_is_in_range }
import ./pairs { pairs_from_totals, spread_from_totals, total_is_scaled, total_of_a_mix }

pub proof fn elongation_is_sound(shape: Shape, pixel: Point, spread: Spread) {
  require shape.has(pixel.x, pixel.y), shape.width * shape.height <= max_pixels
  require shape.has_spread(spread)
  claim spread.elongation().is_finite() and spread.elongation() >= 1.0

  square = spread.area * spread.area
  area_is_positive(shape, pixel)
  spread_from_totals(shape)

  (across, down) = (shape.width * shape.width, shape.height * shape.height)
  total_is_at_most(shape, (x, _) => x * x, across)
  total_is_at_most(shape, (_, y) => y * y, down)
  prove spread.x <= across * square and spread.y <= down * square
  prove across <= 1 << 62 and down <= 1 << 62 and (across <= 1 << 31 or down <= 1 << 31)

  // Without this step and the next, the proof takes a long search.
  prove across * square <= square << 62 and down * square <= square << 62

  // No image is both very wide and very high.
  prove across * square <= square << 31 or down * square <= square << 31

  no_variance_is_negative(shape, spread, 1, 0)
  no_variance_is_negative(shape, spread, 0, 1)

  // This is the Cauchy-Schwarz inequality. More lean would make one of these two negative.
  no_variance_is_negative(shape, spread, spread.y, -spread.lean)

  // The second is for a shape with no spread in y, for which the first says nothing.
  no_variance_is_negative(shape, spread, -spread.lean, spread.x + 1)
  lean_is_limited(spread.x, spread.y, spread.lean)

  elongation_is_in_range(spread)
}

proof fn area_is_positive(shape: Shape, pixel: Point) {
  require shape.has(pixel.x, pixel.y)
  claim shape.area() >= 1

  sum_without(range_list(0, shape.width), pixel.x, x => if shape.has(x, pixel.y) { 1 } else { 0 })
  sum_without(range_list(0, shape.height), pixel.y, y => shape.row_total(y, (_, _) => 1))
}

proof fn total_is_at_most(shape: Shape, value: fn(Int, Int) -> Int, most: Int) {
  require every y in 0..shape.height {
    every x in 0..shape.width { value(x, y) <= most }
  }

  claim shape.total(value) <= most * shape.area()

  prove every y in 0..shape.height {
    shape.row_total(y, value) <= shape.row_total(y, (_, _) => most)
  }

  total_is_scaled(shape, most, (_, _) => 1, (_, _) => most)
}

proof fn total_is_not_negative(shape: Shape, value: fn(Int, Int) -> Int) {
  require every y in 0..shape.height {
    every x in 0..shape.width { value(x, y) >= 0 }
  }

  claim shape.total(value) >= 0
}

// The variance of `p * x + q * y`, times the area squared.
spec fn variance_along(x: Int, y: Int, lean: Int, p: Int, q: Int) -> Int {
  p * p * x + 2 * p * q * lean + q * q * y
}

proof fn no_variance_is_negative(shape: Shape, spread: Spread, p: Int, q: Int) {
  require shape.has_spread(spread)
  claim variance_along(spread.x, spread.y, spread.lean, p, q) >= 0

  spread_from_totals(shape)
  pairs_from_totals(
    shape,
    (across, down) => (p * across + q * down) * (p * across + q * down),
    (x, y) => (p * x + q * y) * (p * x + q * y),
    (x, y) => p * x + q * y,
    (x, y) => p * x + q * y,
  )
  total_of_a_mix(shape, (x, y) => p * x + q * y, 0, (x, _) => x, p, (x, _) => x, q, (_, y) => y, 0)
  total_of_a_mix(
    shape,
    (x, y) => (p * x + q * y) * (p * x + q * y),
    2 * p * q,
    (x, y) => x * y,
    p * p,
    (x, _) => x * x,
    q * q,
    (_, y) => y * y,
    0,
  )
  pairs_are_not_negative(shape, (across, down) => (p * across + q * down) * (p * across + q * down))
  square_is_multiplied_out(
    spread,
    p,
    q,
    shape.total((x, _) => x),
    shape.total((_, y) => y),
    shape.total((x, _) => x * x),
    shape.total((_, y) => y * y),
    shape.total((x, y) => x * y),
  )
}

proof fn square_is_multiplied_out(
  spread: Spread,
  p: Int,
  q: Int,
  x: Int,
  y: Int,
  xx: Int,
  yy: Int,
  xy: Int,
) {
  require spread.x == xx * spread.area - x * x, spread.y == yy * spread.area - y * y
  require spread.lean == xy * spread.area - x * y
  claim variance_along(spread.x, spread.y, spread.lean, p, q)
    == (2 * p * q * xy + p * p * xx + q * q * yy) * spread.area - (p * x + q * y) * (p * x + q * y)
}

proof fn pairs_are_not_negative(shape: Shape, value: fn(Int, Int) -> Int) {
  require every y in 0..shape.height {
    every x in 0..shape.width {
      every j in 0..shape.height {
        every i in 0..shape.width { value(x - i, y - j) >= 0 }
      }
    }
  }

  claim shape.total_of_pairs(value) >= 0

  prove every y in 0..shape.height {
    every x in 0..shape.width { shape.total((i, j) => value(x - i, y - j)) >= 0 }
  } by {
    total_is_not_negative(shape, (i, j) => value(x - i, y - j))
  }
}

proof fn lean_is_limited(x: Int, y: Int, lean: Int) {
  require x >= 0, y >= 0
  require variance_along(x, y, lean, y, -lean) >= 0, variance_along(x, y, lean, -lean, x + 1) >= 0
  claim lean * lean <= x * y
}
