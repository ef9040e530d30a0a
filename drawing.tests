// Pictures for the tests.

import random
import ./image { Image }

pub data Drawing { pixels: List<u8>, width: Int, height: Int }

// Reads rows of text, in which a dot is background.
pub fn drawn(text: Str) -> Drawing {
  rows = text.lines()
  pixels = rows.join("").bytes.map(byte => u8(byte != '.'))
  Drawing { pixels, width: rows[0].size, height: rows.size }
}

// A slash parts the rows.
pub fn picture(rows: Str) -> Drawing { drawn(rows.replace("/", "\n")) }

// The picture whose pixels are the bits of a number.
pub fn from_bits(bits: Int, width: Int, height: Int) -> Drawing {
  Drawing { pixels: List.filled_by(width * height, at => u8((bits >> at) & 1)), width, height }
}

// Random pixels, of which about `percent` in 100 are foreground.
pub fn noise(seed: u64, width: Int, height: Int, percent: Int) -> Drawing {
  var rng = random.new(seed), pixels = List<u8>()
  for _ in 0..width * height {
    pixels.push(if rng.below(100) < percent { u8(1 + rng.below(255)) } else { 0 })
  }

  Drawing { pixels, width, height }
}

// Boxes within boxes, some of them side by side, with a few pixels flipped to break or join them.
pub fn rings(seed: u64, width: Int, height: Int) -> Drawing {
  var rng = random.new(seed), pixels = List.filled(width * height, u8(0))
  var boxes: List<(Int, Int, Int, Int, u8)> = [(0, 0, width, height, u8(rng.below(2)))]
  while boxes.pop() is some((left, top, right, bottom, color)) {
    if left >= right or top >= bottom { continue }
    for y in top..bottom { pixels[y * width + left..y * width + right].fill(color) }

    split = if rng.below(4) == 0 { left + 1 + rng.below(right - left) } else { right - 1 }
    if rng.below(8) == 0 { continue }
    boxes.push((left + 1, top + 1, min(split, right - 1), bottom - 1, 1 - color))
    boxes.push((split + 1, top + 1 + rng.below(2), right - 1, bottom - 1, 1 - color))
  }

  for _ in 0..rng.below(12) { pixels[rng.below(pixels.size)] ^= 1 }
  Drawing { pixels, width, height }
}

pub fn Drawing.image(self) -> Image {
  Image { pixels: @pixels, width: @width, height: @height, stride: @width }
}
