// Gathers what the first stages find, and relates it to the shapes that the labels make.

import ../image { Bitmap }
import ../labeling { Labeling, is_painted }
import ../regions { Connectivity, Regions, are_contacts_of, are_numbered_in_order }
import ../runs { Run, are_in_order }
import ../shapes { Point, Shape }
import ./layout { run_at }
import ./points { region_over, run_over }
import ./totals { is_made_of }

// An image's foreground as runs, with the regions that they make and the labels that those get.
pub spec data Foreground {
  width: Int,
  height: Int,
  connectivity: Connectivity,
  runs: List<Run>,
  regions: Regions,
  labeling: Labeling,
}

pub spec fn foreground_of(
  bitmap: Bitmap,
  connectivity: Connectivity,
  runs: [Run],
  regions: Regions,
  labeling: Labeling,
) -> Foreground {
  Foreground { width: bitmap.width, height: bitmap.height, connectivity, runs, regions, labeling }
}

pub spec fn Foreground.is_sound(self) -> Bool {
  @width >= 0
    and @height >= 0
    and are_in_order(@runs)
    and (every run in @runs { run.end <= @width and run.y < @height })
    and @regions.follow_touches(@runs, @connectivity.reach())
    and @regions.contacts.size == @runs.size
    and are_contacts_of(@regions.contacts, @runs, @connectivity.reach())
    and are_numbered_in_order(@regions.of_run, @regions.count)
    and @labeling.is_in_order()
    and @labeling.of_region.size == @regions.count
}

pub spec fn Foreground.region_at(self, x: Int, y: Int) -> Int { region_over(@runs, @regions, x, y) }

pub spec fn Foreground.label_at(self, x: Int, y: Int) -> Int {
  @labeling.label_of(@region_at(x, y))
}

// The label of each run.
pub spec fn owners_of(regions: Regions, labeling: Labeling) -> List<u32> {
  regions.of_run.map(region => labeling.label_of(region))
}

// Whether a shape is just the pixels that have its label here.
pub spec fn Foreground.shows(self, shape: Shape) -> Bool {
  shape.width == @width
    and shape.height == @height
    and 1 <= shape.label <= @labeling.count
    and every y in 0..@height {
      every x in 0..@width { shape.has(x, y) == (@label_at(x, y) == shape.label) }
    }
}

pub proof fn painted_shape_is_shown(foreground: Foreground, shape: Shape) {
  require foreground.is_sound(), shape.width == foreground.width, shape.height == foreground.height
  require 1 <= shape.label <= foreground.labeling.count,
    shape.labels.size == foreground.width * foreground.height
  require is_painted(
    shape.labels, foreground.width, foreground.runs, foreground.regions, foreground.labeling,
  )
  claim foreground.shows(shape)

  prove every y in 0..foreground.height {
    every x in 0..foreground.width {
      shape.has(x, y) == (foreground.label_at(x, y) == shape.label)
    }
  } by {
    pixel = y * foreground.width + x

    prove run_at(foreground.runs, foreground.width, pixel) == run_over(foreground.runs, x, y)
  }
}

pub proof fn shape_is_made_of_runs(foreground: Foreground, shape: Shape) {
  require foreground.is_sound(), foreground.shows(shape)
  claim is_made_of(shape, foreground.runs, owners_of(foreground.regions, foreground.labeling))
}

// Whether a point is the first of a shape's pixels to be read.
pub spec fn starts_at(shape: Shape, first: Point) -> Bool {
  shape.has(first.x, first.y) and every other: Point {
    if other.is_before(first) { not shape.has(other.x, other.y) }
  }
}

pub spec fn Foreground.first_pixel(self, label: Int) -> Point {
  opaque
  run = @runs.get(owners_of(@regions, @labeling).find_where(owner => owner == label) else -1)
    else return Point { x: 0, y: 0 }
  Point { x: run.start, y: run.y }
}

pub proof fn shape_has_a_start(foreground: Foreground, shape: Shape) {
  require foreground.is_sound(), foreground.shows(shape)
  claim starts_at(shape, foreground.first_pixel(shape.label))

  owners = owners_of(foreground.regions, foreground.labeling)
  at = owners.find_where(owner => owner == shape.label) else -1
  prove run_over(foreground.runs, foreground.runs[at].start, foreground.runs[at].y) == at
}

// A shape is all of one region.
pub proof fn shape_is_a_region(foreground: Foreground, shape: Shape, pixel: Point) {
  require foreground.is_sound(), foreground.shows(shape), shape.has(pixel.x, pixel.y)
  claim foreground.region_at(pixel.x, pixel.y) >= 0
  claim every other: Point {
    shape.has(other.x, other.y)
      == (foreground.region_at(other.x, other.y) == foreground.region_at(pixel.x, pixel.y))
  }
}
