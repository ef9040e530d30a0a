// The spec's rules, in terms of the caller's own pixels, for the claims on the two calls. None of
// this is compiled. A pixel is named by its place in reading order, which is its index in `labels`.

import ./arguments { Options, Problem }
import ./image { BadImage, Image }
import ./regions { Connectivity }

pub spec fn pixel_count(image: Image) -> Int { image.width * image.height }

pub spec fn column_of(image: Image, pixel: Int) -> Int {
  if image.width > 0 { pixel % image.width } else { 0 }
}

pub spec fn row_of(image: Image, pixel: Int) -> Int {
  if image.width > 0 { pixel / image.width } else { 0 }
}

pub spec fn is_foreground(image: Image, pixel: Int) -> Bool {
  at = row_of(image, pixel) * image.stride + column_of(image, pixel)
  0 <= pixel < pixel_count(image) and image.pixels.get(at) is some(value) and value != 0
}

// What the caller's number means. A call with any number but 4 or 8 is refused.
pub spec fn connectivity_meant(number: Int) -> Connectivity {
  if number == 8 { :eight } else { :four }
}

pub spec fn are_touching(image: Image, connectivity: Connectivity, a: Int, b: Int) -> Bool {
  across = column_of(image, a) - column_of(image, b)
  down = row_of(image, a) - row_of(image, b)
  -1 <= across <= 1 and -1 <= down <= 1 and (connectivity is :eight or across == 0 or down == 0)
}

pub spec data PixelPath { pixels: List<Int> }

pub spec fn is_path(
  image: Image,
  connectivity: Connectivity,
  pixels: [Int],
  from: Int,
  to: Int,
) -> Bool {
  pixels.size > 0
    and pixels[0] == from
    and pixels[pixels.size - 1] == to
    and (every pixel in pixels { is_foreground(image, pixel) })
    and every at in 1..pixels.size {
      are_touching(image, connectivity, pixels[at - 1], pixels[at])
    }
}

// Whether a path of touching foreground pixels leads from one pixel to another.
pub spec fn are_joined(image: Image, connectivity: Connectivity, from: Int, to: Int) -> Bool {
  opaque
  any path: PixelPath { is_path(image, connectivity, path.pixels, from, to) }
}

// A kept pixel shares its label with the pixels that a path joins it to, and with no others.
pub spec fn labels_follow_paths(image: Image, connectivity: Connectivity, labels: [u32]) -> Bool {
  every a in 0..labels.size {
    every b in 0..labels.size {
      if labels[a] != 0 {
        (labels[a] == labels[b]) == are_joined(image, connectivity, a, b)
      }
    }
  }
}

// Each label from 1 to `count` is used, and no others are. None comes before all those below it
// have.
pub spec fn labels_run_in_order(labels: [u32], count: Int) -> Bool {
  (every label in 1..count + 1 { is_used_before(labels, label, labels.size) })
    and every pixel, label in labels {
      label <= count and every lower in 1..label { is_used_before(labels, lower, pixel) }
    }
}

pub spec fn is_used_before(labels: [u32], label: Int, limit: Int) -> Bool {
  any pixel in 0..limit { labels[pixel] == label }
}

// The number of pixels that paths join a pixel to, counting itself.
pub spec fn region_size(image: Image, connectivity: Connectivity, pixel: Int) -> Int {
  range_list(0, pixel_count(image)).count(other => are_joined(image, connectivity, pixel, other))
}

// A pixel has a label exactly when it's foreground, and its region isn't a speck.
pub spec fn only_specks_are_discarded(
  image: Image,
  connectivity: Connectivity,
  min_area: Int,
  labels: [u32],
) -> Bool {
  every pixel, label in labels {
    (label != 0)
      == (is_foreground(image, pixel) and region_size(image, connectivity, pixel) >= min_area)
  }
}

// Each area is the number of pixels with its label, and they add up to the number that have any.
pub spec fn areas_count_pixels(labels: [u32], areas: [Int]) -> Bool {
  (every at, area in areas { area == labels.count(label => label == at + 1) })
    and areas.sum() == labels.count(label => label != 0)
}

// These rules leave one way to label an image.
pub spec fn are_right_labels(
  image: Image,
  connectivity: Connectivity,
  min_area: Int,
  labels: [u32],
  count: Int,
) -> Bool {
  labels.size == pixel_count(image)
    and labels_follow_paths(image, connectivity, labels)
    and labels_run_in_order(labels, count)
    and only_specks_are_discarded(image, connectivity, min_area, labels)
}

pub spec data Labels { values: List<u32> }

pub spec fn has_blob_count(
  image: Image,
  connectivity: Connectivity,
  min_area: Int,
  count: Int,
) -> Bool {
  any labels: Labels {
    are_right_labels(image, connectivity, min_area, labels.values, count)
  }
}

// The image has a possible shape, all of its rows are there, and it has at most 2^31 - 1 pixels.
pub spec fn is_readable(image: Image) -> Bool {
  0 <= image.width <= image.stride
    and image.height >= 0
    and pixel_count(image) < 1 << 31
    and (pixel_count(image) == 0
      or (image.height - 1) * image.stride + image.width <= image.pixels.size)
}

// Whether a reason for refusing an image is true of it. Several may be.
pub spec fn has_fault(image: Image, reason: BadImage) -> Bool {
  match reason {
    :bad_shape => image.width < 0 or image.height < 0 or image.stride < image.width
    :too_large => pixel_count(image) >= 1 << 31
    :pixels_too_short => image.pixels.size < (image.height - 1) * image.stride + image.width
  }
}

// Whether a call with this image and these options succeeds, if its buffers are large enough.
pub spec fn are_valid(image: Image, options: Options) -> Bool {
  is_readable(image) and options.connectivity is 4 | 8
}

// Whether a problem is the first that applies to a call whose `labels` and `table` have this many
// entries. It's never `out_of_holes`, which only `find_with_holes` can give.
pub spec fn is_right_refusal(
  image: Image,
  options: Options,
  label_room: Int,
  table_room: Int,
  problem: Problem,
) -> Bool {
  if not is_readable(image) {
    return problem is :bad_image(reason) and has_fault(image, reason)
  }

  if options.connectivity is not 4 | 8 { return problem is :bad_connectivity }
  if label_room < pixel_count(image) { return problem is :labels_too_short }
  problem is :out_of_labels(count)
    and count > table_room
    and has_blob_count(image, connectivity_meant(options.connectivity), options.min_area, count)
}
