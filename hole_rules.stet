// Which holes are listed and what their entries mean, for the claims on `find_with_holes`. None of
// this is compiled.
//
// A hole is defined by which pixels its part has, so nothing else on the tray can change it.

import ./image { Image }
import ./listing { Hole }
import ./regions { Connectivity }
import ./rules { are_right_labels, is_foreground, pixel_count }
import ./shapes { Point, Shape }

// An image and its labels. Each list has an item for each pixel, in reading order.
pub spec data LabeledImage {
  width: Int,
  height: Int,
  connectivity: Connectivity,
  foreground: List<Bool>,
  labels: List<u32>,
}

pub spec fn labeled_image(image: Image, connectivity: Connectivity, labels: [u32]) -> LabeledImage {
  foreground = range_list(0, pixel_count(image)).map(pixel => is_foreground(image, pixel))
  LabeledImage { width: image.width, height: image.height, connectivity, foreground, labels }
}

pub spec fn LabeledImage.part(self, label: Int) -> Shape {
  Shape { width: @width, height: @height, labels: @labels, label }
}

// The number of a shape's pixels that are foreground.
pub spec fn LabeledImage.foreground_in(self, shape: Shape) -> Int {
  shape.total((x, y) => Int(@foreground.get(y * @width + x) else false))
}

// A hole is named by its part's label and its own first pixel.
pub spec data HoleName { part: Int, first: Point }

pub spec data HoleNames { names: List<HoleName> }

pub spec fn HoleName.is_before(self, other: HoleName) -> Bool {
  @part < other.part or (@part == other.part and @first.is_before(other.first))
}

pub spec fn LabeledImage.has_hole(self, name: HoleName, min_hole_area: Int) -> Bool {
  opaque
  @part(name.part).starts_a_hole(@connectivity, name.first)
    and @part(name.part).hole_at(@connectivity, name.first).area() >= min_hole_area
}

// Whether these name, in order, each hole that's large enough in the first `parts` parts.
pub spec fn LabeledImage.has_holes(
  self,
  parts: Int,
  min_hole_area: Int,
  names: [HoleName],
) -> Bool {
  (every name: HoleName {
    names.has(name) == (1 <= name.part <= parts and @has_hole(name, min_hole_area))
  })
    and every later in 0..names.size {
      every earlier in 0..later { names[earlier].is_before(names[later]) }
    }
}

pub spec fn LabeledImage.is_entry(self, hole: Hole, name: HoleName) -> Bool {
  opaque
  hole.part == name.part
    and hole.measures(@part(name.part), @connectivity, name.first)
    and hole.covered == @foreground_in(@part(name.part).hole_at(@connectivity, name.first))
}

// These rules leave one way to list an image's holes.
pub spec fn LabeledImage.is_listing(self, parts: Int, min_hole_area: Int, holes: [Hole]) -> Bool {
  opaque
  any list: HoleNames {
    @has_holes(parts, min_hole_area, list.names)
      and list.names.size == holes.size
      and every at, hole in holes { @is_entry(hole, list.names[at]) }
  }
}

// The labels of an image, the number of its parts, and the names of the holes to list.
pub spec data Answer { labels: List<u32>, parts: Int, names: List<HoleName> }

// Whether an image has `count` holes to list, and no more than `max_parts` parts.
pub spec fn has_hole_count(
  image: Image,
  connectivity: Connectivity,
  min_area: Int,
  max_parts: Int,
  min_hole_area: Int,
  count: Int,
) -> Bool {
  opaque
  any answer: Answer {
    are_right_labels(image, connectivity, min_area, answer.labels, answer.parts)
      and answer.parts <= max_parts
      and labeled_image(image, connectivity, answer.labels)
        .has_holes(answer.parts, min_hole_area, answer.names)
      and answer.names.size == count
  }
}
