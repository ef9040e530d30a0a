// Pictures for the tests.

import random
import ./image { Image }

pub data Drawing { pixels: List<u8>, width: Int, height: Int }

// A dot is background. White space parts the rows, so they can share a line or have one each.
pub fn picture(text: Str) -> Drawing {
  rows = text.words().list()
  pixels = rows.join("").bytes.map(byte => u8(byte != '.'))
  Drawing { pixels, width: rows[0].size, height: rows.size }
}

pub const two_slots = picture("######## #.#...## ########")
pub const three_holes = picture("###.### #.#.#.# ###.### #.#.... ###....")
pub const ring_in_ring = picture("####### #.....# #.###.# #.#.#.# #.###.# #.....# #######")
pub const outer_ring_alone = picture("####### #.....# #.....# #.....# #.....# #.....# #######")

// A washer at (60, 60), on a tray of 121 x 121. Its bore is at (`bore_x`, 60).
pub fn washer(radius: Int, bore_radius: Int, bore_x: Int = 60) -> Drawing {
  pixels = List.filled_by(121 * 121, at => {
    (x, y) = (at % 121, at / 121)
    u8(is_in_disc(x - 60, y - 60, radius) and not is_in_disc(x - bore_x, y - 60, bore_radius))
  })

  Drawing { pixels, width: 121, height: 121 }
}

fn is_in_disc(x: Int, y: Int, radius: Int) -> Bool { x * x + y * y < radius * radius }

// The picture whose pixels are the bits of a number.
pub fn from_bits(bits: Int, width: Int, height: Int) -> Drawing {
  Drawing { pixels: List.filled_by(width * height, at => u8((bits >> at) & 1)), width, height }
}

// These are for the tests that generate noise. Each sets its own limit on the width.
pub type Height = Int where 1 <= it <= 12
pub type Percent = Int where 0 <= it <= 100

// Random pixels, of which about `percent` in 100 are foreground.
pub fn noise(seed: u64, width: Int, height: Int, percent: Int) -> Drawing {
  var rng = random.new(seed), pixels = List<u8>()
  for _ in 0..width * height {
    pixels.push(if rng.below(100) < percent { u8(1 + rng.below(255)) } else { 0 })
  }

  Drawing { pixels, width, height }
}

// Boxes within boxes, some of them side by side, with a few pixels flipped to break or join them.
pub fn rings(seed: u64, width: Int, height: Int) -> Drawing {
  var rng = random.new(seed), pixels = List.filled(width * height, u8(0))
  var boxes: List<(Int, Int, Int, Int, u8)> = [(0, 0, width, height, u8(rng.below(2)))]
  while boxes.pop() is some((left, top, right, bottom, color)) {
    if left >= right or top >= bottom { continue }
    for y in top..bottom { pixels[y * width + left..y * width + right].fill(color) }

    split = if rng.below(4) == 0 { left + 1 + rng.below(right - left) } else { right - 1 }
    if rng.below(8) == 0 { continue }
    boxes.push((left + 1, top + 1, min(split, right - 1), bottom - 1, 1 - color))
    boxes.push((split + 1, top + 1 + rng.below(2), right - 1, bottom - 1, 1 - color))
  }

  for _ in 0..rng.below(12) { pixels[rng.below(pixels.size)] ^= 1 }
  Drawing { pixels, width, height }
}

pub fn Drawing.image(self) -> Image {
  Image { pixels: @pixels, width: @width, height: @height, stride: @width }
}
