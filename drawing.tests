// Pictures for the tests.

import random
import ./image { Image }

pub data Drawing { pixels: List<u8>, width: Int, height: Int }

// Reads rows of text, in which a dot is background.
pub fn drawn(text: Str) -> Drawing {
  rows = text.lines()
  pixels = rows.join("").bytes.map(byte => u8(byte != '.'))
  Drawing { pixels, width: rows[0].size, height: rows.size }
}

// The picture whose pixels are the bits of a number.
pub fn from_bits(bits: Int, width: Int, height: Int) -> Drawing {
  Drawing { pixels: List.filled_by(width * height, at => u8((bits >> at) & 1)), width, height }
}

// Random pixels, of which about `percent` in 100 are foreground.
pub fn noise(seed: u64, width: Int, height: Int, percent: Int) -> Drawing {
  var rng = random.new(seed), pixels = List<u8>()
  for _ in 0..width * height {
    pixels.push(if rng.below(100) < percent { u8(1 + rng.below(255)) } else { 0 })
  }

  Drawing { pixels, width, height }
}

pub fn Drawing.image(self) -> Image {
  Image { pixels: @pixels, width: @width, height: @height, stride: @width }
}
