// How the tests make the calls that a user makes.

import ./arguments { Options }
import ./blobs
import ./drawing { Drawing }
import ./image { Image }
import ./listing { Hole }
import ./output { Blob }
import ./stale { stale_blob, stale_hole, stale_label }

pub const four = Options { connectivity: 4, min_area: 1 }
pub const eight = Options { connectivity: 8, min_area: 1 }

pub type FourOrEight = Int where it is 4 | 8

pub data Buffers { labels: List<u32>, parts: List<Blob>, holes: List<Hole> }

// Buffers with this many entries, none of which has been written.
pub fn stale_buffers(labels: Int, parts: Int, holes: Int = 0) -> Buffers {
  Buffers {
    labels: List.filled(labels, stale_label),
    parts: List.filled(parts, stale_blob),
    holes: List.filled(holes, stale_hole),
  }
}

pub fn Buffers.find(edit self, image: Image, options: Options = eight) -> Size {
  blobs.find(image, options, edit @labels, edit @parts)
}

pub fn Buffers.find_with_holes(
  edit self,
  image: Image,
  options: Options = eight,
  min_hole_area: Int = 1,
) -> blobs.Counts {
  blobs.find_with_holes(image, options, min_hole_area, edit @labels, edit @parts, edit @holes)
}

// Makes both calls with room to spare, and expects them to give the same labels and parts. Returns
// just the entries that were filled.
pub fn found_in_image(image: Image, options: Options = eight, min_hole_area: Int = 1) -> Buffers {
  size = image.width * image.height
  var plain = stale_buffers(size, size), found = stale_buffers(size, size, size)
  plain.parts.truncate(plain.find(image, options))
  counts = found.find_with_holes(image, options, min_hole_area)
  found.parts.truncate(counts.parts)
  found.holes.truncate(counts.holes)
  expect found.labels == plain.labels and found.parts == plain.parts
  found
}

pub fn found_in(drawing: Drawing, options: Options = eight, min_hole_area: Int = 1) -> Buffers {
  found_in_image(drawing.image(), options, min_hole_area)
}
