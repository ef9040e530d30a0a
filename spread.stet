// Works out a part's tilt and elongation from how its pixels are spread.

part proofs/spread

import ./image { max_pixels }

// The variances of the pixels' x and y, and their covariance, each times the area squared. They're
// exact, and so are the same wherever the part lies.
pub data Spread { area: Area, x: Scaled, y: Scaled, lean: Scaled }

pub type Area = Int where 0 <= it <= max_pixels
pub type Scaled = i128 where -(1 << 124) <= it <= 1 << 124

// The direction in which the pixels are most spread out, in degrees.
pub inline fn Spread.tilt(self) -> F64 { F64(2 * @lean).atan2(F64(@x - @y)).to_degrees() / 2.0 }

// How many times longer the part is than wide, taking each pixel as a solid square.
pub inline fn Spread.elongation(self) -> F64 {
  // A pixel's own variance, which is the 1, is the same in every direction. Which way the part
  // leans makes no difference.
  axis_ratio(@in_twelfths(@x) + 1.0, @in_twelfths(@y) + 1.0, @in_twelfths(@lean.abs()))
}

// A variance or a covariance, in units of 1/12, which is that of a single pixel.
fn Spread.in_twelfths(self, scaled: Scaled) -> F64 { 12.0 * to_float(scaled) / F64(@area * @area) }

// Converts by halves, since the prover follows the rounding of an Int, but not of an i128.
fn to_float(number: Scaled) -> F64 {
  F64(Int(number / (1 << 62))) * F64(1 << 62) + F64(Int(number % (1 << 62)))
}

// The greatest standard deviation over the least, given two variances and their covariance.
fn axis_ratio(x: F64, y: F64, lean: F64) -> F64 {
  gap = ((x - y) * (x - y) + 4.0 * (lean * lean)).sqrt()
  greatest = (x + y + gap) / 2.0

  // In a long part, `greatest - gap` would round away all of its width. This subtraction only
  // cancels if a part is both wide and high, and one that fits in an image keeps 5 digits or more.
  least = (x * y - lean * lean) / greatest
  (1.0 + gap / least).sqrt()
}
