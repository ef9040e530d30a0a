// Works out a part's tilt and elongation from how its pixels are spread.

import ./image { max_pixels }

// The variances of the pixels' x and y, and their covariance, each times the area squared. They're
// exact, and so are the same wherever the part lies.
pub data Spread { area: Area, x: Scaled, y: Scaled, lean: Scaled }

pub type Area = Int where 0 <= it <= max_pixels
pub type Scaled = i128 where -(1 << 124) <= it <= 1 << 124

// The direction in which the pixels are most spread out, in degrees.
pub fn Spread.tilt(self) -> F64 { F64(2 * @lean).atan2(F64(@x - @y)).to_degrees() / 2.0 }
