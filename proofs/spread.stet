// Shows that rounding never makes an elongation infinite, NaN or less than 1.
//
// The danger is that `x * y - lean * lean` comes to 0 or less. Before rounding, the pixels' own
// variance makes it more than the larger of x and y, in twelfths. Rounding takes away about
// x * y / 2^50, which is less, because no image is both very wide and very high.

part of spread

// What's true of any pixels in an image, as one of its sides is at most the root of `max_pixels`.
pub spec fn Spread.fits_an_image(self) -> Bool {
  square = @area * @area
  @area >= 1
    and 0 <= @x <= square << 62
    and 0 <= @y <= square << 62
    and (@x <= square << 31 or @y <= square << 31)
    and @lean * @lean <= @x * @y
}

pub proof fn elongation_is_in_range(spread: Spread) {
  require spread.fits_an_image()
  claim spread.elongation().is_finite() and spread.elongation() >= 1.0

  (area, x, y, lean) = (spread.area, spread.x, spread.y, spread.lean.abs())
  if y <= (area * area) << 31 {
    width_is_left(spread, x, y, lean)
  } else {
    width_is_left(spread, y, x, lean)
  }

  ratio_is_in_range(
    spread.in_twelfths(x) + 1.0,
    spread.in_twelfths(y) + 1.0,
    spread.in_twelfths(lean),
  )
}

spec fn has_width(x: F64, y: F64, lean: F64) -> Bool {
  1.0 <= x <= 1e20 and 1.0 <= y <= 1e20 and 0.0 <= lean <= 1e20 and x * y - lean * lean >= 0.5
}

proof fn ratio_is_in_range(x: F64, y: F64, lean: F64) {
  require has_width(x, y, lean)
  claim axis_ratio(x, y, lean).is_finite() and axis_ratio(x, y, lean) >= 1.0
}

// The products of the exact totals are too large to compare with floats. So this goes by way of
// whole numbers of 1/1024 of a variance, each rounded up.
proof fn width_is_left(spread: Spread, long: Scaled, short: Scaled, lean: Scaled) {
  spec square = spread.area * spread.area

  require spread.area >= 1, 0 <= long <= square << 62, 0 <= short <= square << 31
  require lean >= 0, lean * lean <= long * short

  claim has_width(
    spread.in_twelfths(long) + 1.0,
    spread.in_twelfths(short) + 1.0,
    spread.in_twelfths(lean),
  )

  (a, b, c) = (long * 1024 / square + 2, short * 1024 / square + 2, lean * 1024 / square + 1)
  steps_keep_their_order(square, long * 1024, short * 1024, lean * 1024)
  prove 2 <= a <= 1 << 73 and 2 <= b <= 1 << 42

  variance_is_near(spread, long, a)
  variance_is_near(spread, short, b)
  lean_is_near(spread, lean, c)
  products_keep_their_order(a, b, c, a * b)
  lean_is_small(
    spread.in_twelfths(long),
    spread.in_twelfths(short),
    spread.in_twelfths(lean),
    to_float(a),
    F64(b),
    F64(c),
  )
}

proof fn steps_keep_their_order(step: Int, x: Int, y: Int, lean: Int) {
  require step >= 1, x >= 0, y >= 0, lean >= 0, lean * lean <= x * y
  claim (lean / step + 1) * (lean / step + 1) <= (x / step + 2) * (y / step + 2)

  (a, b, c) = (x / step + 1, y / step + 1, lean / step)
  prove x <= a * step and y <= b * step and 0 <= c * step <= lean
  prove (c * step) * (c * step) <= lean * lean
  prove x * y <= (a * step) * (b * step)
  prove (c * c) * (step * step) <= (a * b) * (step * step)
  prove c * c <= a * b
  prove (2 * c) * (2 * c) <= (a + b) * (a + b)
  prove 2 * c <= a + b
}

// One step, in twelfths.
const step_size = 12.0 / 1024.0

proof fn variance_is_near(spread: Spread, scaled: Scaled, steps: Scaled) {
  spec square = spread.area * spread.area

  require spread.area >= 1, 0 <= scaled <= square << 62, 2 <= steps <= 1 << 73
  require (steps - 2) * square <= scaled * 1024

  claim 0.0 <= spread.in_twelfths(scaled) <= 9e19
  claim if scaled <= square << 31 { spread.in_twelfths(scaled) <= 1e11 }
  claim 0.0 <= to_float(steps) <= 1e22
  claim to_float(steps) * step_size <= spread.in_twelfths(scaled) * (1.0 + 1e-14) + 0.03
}

proof fn lean_is_near(spread: Spread, lean: Scaled, steps: Int) {
  require spread.area >= 1, 1 <= steps <= 1 << 58
  require 0 <= lean * 1024 <= steps * (spread.area * spread.area)
  claim 0.0 <= spread.in_twelfths(lean) <= F64(steps) * step_size * (1.0 + 1e-14)
}

proof fn products_keep_their_order(a: Scaled, b: Int, c: Int, product: Scaled) {
  require 0 <= a <= 1 << 73, 0 <= b <= 1 << 42, 0 <= c <= 1 << 58, c * c <= product == a * b
  claim F64(c) * F64(c) <= to_float(a) * F64(b) * (1.0 + 1e-13) + 0.001

  prove F64(c) * F64(c) <= to_float(product) * (1.0 + 1e-14) + 1e-9
}

proof fn lean_is_small(long: F64, short: F64, lean: F64, a: F64, b: F64, c: F64) {
  require 0.0 <= long <= 9e19, 0.0 <= short <= 1e11
  require 0.0 <= a <= 1e22, 0.0 <= b <= 1e22, 0.0 <= c <= 1e18
  require a * step_size <= long * (1.0 + 1e-14) + 0.03
  require b * step_size <= short * (1.0 + 1e-14) + 0.03
  require 0.0 <= lean <= c * step_size * (1.0 + 1e-14), c * c <= a * b * (1.0 + 1e-13) + 0.001
  claim has_width(long + 1.0, short + 1.0, lean)
}
