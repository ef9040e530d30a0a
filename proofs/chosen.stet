// Shows that the spaces that get a label are the holes that should be listed, in the right order.

import ../background { background_connectivity }
import ../interior { Interior }
import ../labeling { Labeling }
import ../regions { appears_before }
import ../runs { Run, are_in_order }
import ../shapes { Point }
import ./alike { are_alike, has_what_passes }
import ./areas { area_of }
import ./foreground { Foreground, owners_of, shape_has_a_start }
import ./holes { count_points, counts_agree, one_point_fewer }
import ./parents { shape_in }
import ./totals { total_by_runs, total_of_runs }
import ./walled { WalledShape, holes_are_what_is_shut_in, walks_fill_a_hole }

// A walled shape, and the labels of those of its holes that are large enough to list.
pub spec data ChosenHoles { walled: WalledShape, min_hole_area: Int, hole_labeling: Labeling }

pub spec fn ChosenHoles.is_sound(self) -> Bool {
  areas = @walled.interior.hole_areas
  @walled.is_sound()
    and @walled.shape.width >= 0
    and @walled.shape.height >= 0
    and @hole_labeling.is_in_order()
    and @hole_labeling.of_region.size == areas.size
    and every space, label in @hole_labeling.of_region {
      (label != 0) == (areas[space] >= max(@min_hole_area, 1))
    }
}

// The foreground that there would be if the chosen holes were the parts.
pub spec fn ChosenHoles.foreground(self) -> Foreground {
  Foreground {
    width: @walled.shape.width,
    height: @walled.shape.height,
    connectivity: background_connectivity(@walled.connectivity),
    runs: @walled.interior.spans,
    regions: @walled.interior.spaces,
    labeling: @hole_labeling,
  }
}

pub proof fn foreground_is_sound(chosen: ChosenHoles) {
  require chosen.is_sound()
  claim chosen.foreground().is_sound()
}

proof fn hole_is_a_space(walled: WalledShape, point: Point) {
  spec hole = walled.hole_at(point)

  require walled.is_sound(), walled.is_hole(walled.space_at(point))

  claim hole.width == walled.shape.width and hole.height == walled.shape.height and hole.label == 1
  claim every other: Point {
    hole.has(other.x, other.y) == (walled.space_at(other) == walled.space_at(point))
  } by {
    walks_fill_a_hole(walled, point, other)
    has_what_passes(
      walled.shape,
      (x, y) => walled.shape.can_walk(walled.connectivity, point, Point { x, y }),
      other.x,
      other.y,
    )
  }
}

// Marks the spans of one space with 1, and the others with 0.
spec fn marks_of(of_run: [u32], space: Int) -> List<u32> { of_run.map(each => u32(each == space)) }

proof fn area_is_a_total(runs: [Run], of_run: [u32], space: Int, limit: Int) {
  require are_in_order(runs), of_run.size == runs.size, 0 <= limit <= runs.size
  decreases limit
  claim area_of(runs, of_run, space, limit)
    == total_of_runs(runs, marks_of(of_run, space), 1, limit, (_, _) => 1)

  if limit > 0 { area_is_a_total(runs, of_run, space, limit - 1) }
}

proof fn hole_has_its_area(walled: WalledShape, point: Point) {
  spec space = walled.space_at(point)

  require walled.is_sound(), walled.is_hole(space)

  claim walled.hole_at(point).area() == walled.interior.hole_areas[space]

  Interior { spans, spaces, .. } = walled.interior
  hole_is_a_space(walled, point)
  total_by_runs(walled.hole_at(point), spans, marks_of(spaces.of_run, space), (_, _) => 1)
  area_is_a_total(spans, spaces.of_run, space, spans.size)
}

// From a point that has a label, a walk can reach just the points that have the same one.
proof fn walks_follow_labels(chosen: ChosenHoles, from: Point) {
  spec walled = chosen.walled
  spec label = chosen.foreground().label_at(from.x, from.y)

  require chosen.is_sound(), label != 0

  claim walled.is_hole(walled.space_at(from))
    and walled.shape.shuts_in(walled.connectivity, from.x, from.y)
  claim every to: Point {
    walled.shape.can_walk(walled.connectivity, from, to)
      == (chosen.foreground().label_at(to.x, to.y) == label)
  } by {
    walks_fill_a_hole(walled, from, to)
  }

  holes_are_what_is_shut_in(walled, from)
}

proof fn shape_has_its_label(foreground: Foreground, label: Int) {
  require foreground.is_sound(), 1 <= label <= foreground.labeling.count
  claim every point: Point {
    shape_in(foreground, label).has(point.x, point.y)
      == (foreground.label_at(point.x, point.y) == label)
  }
}

// Whether a point is the first of a hole that's large enough to be listed.
pub spec fn ChosenHoles.should_list(self, first: Point) -> Bool {
  @walled.shape.starts_a_hole(@walled.connectivity, first)
    and @walled.hole_at(first).area() >= @min_hole_area
}

pub proof fn each_label_is_a_hole(chosen: ChosenHoles, label: Int) {
  spec foreground = chosen.foreground()
  spec first = foreground.first_pixel(label)

  require chosen.is_sound(), 1 <= label <= chosen.hole_labeling.count

  claim chosen.should_list(first) and foreground.label_at(first.x, first.y) == label
  claim are_alike(shape_in(foreground, label), chosen.walled.hole_at(first))

  shape_has_its_label(foreground, label)
  shape_has_a_start(foreground, shape_in(foreground, label))
  walks_follow_labels(chosen, first)
  hole_is_a_space(chosen.walled, first)
  hole_has_its_area(chosen.walled, first)
}

pub proof fn each_hole_has_a_label(chosen: ChosenHoles, first: Point) {
  spec label = chosen.foreground().label_at(first.x, first.y)

  require chosen.is_sound(), chosen.should_list(first)

  claim 1 <= label <= chosen.hole_labeling.count and chosen.foreground().first_pixel(label) == first

  holes_are_what_is_shut_in(chosen.walled, first)
  hole_has_its_area(chosen.walled, first)
  each_label_is_a_hole(chosen, label)
}

pub proof fn labels_are_in_reading_order(foreground: Foreground, earlier: Int, later: Int) {
  require foreground.is_sound(), 1 <= earlier < later <= foreground.labeling.count
  claim foreground.first_pixel(earlier).is_before(foreground.first_pixel(later))

  owners = owners_of(foreground.regions, foreground.labeling)
  region_of_earlier = foreground.labeling.of_region.find_where(label => label == earlier) else -1

  at = owners.find_where(owner => owner == later) else -1
  prove appears_before(foreground.regions.of_run, region_of_earlier, at)
}

// The last of the points that have a label, in reading order.
spec fn last_pixel(foreground: Foreground, label: Int) -> Point {
  opaque
  at = owners_of(foreground.regions, foreground.labeling).find_last_where(owner => owner == label)
    else -1
  run = foreground.runs.get(at) else return Point { x: 0, y: 0 }
  Point { x: run.end - 1, y: run.y }
}

proof fn label_has_an_end(foreground: Foreground, label: Int) {
  spec last = last_pixel(foreground, label)

  require foreground.is_sound(), 1 <= label <= foreground.labeling.count

  claim foreground.label_at(last.x, last.y) == label
  claim every later: Point {
    if last.is_before(later) { foreground.label_at(later.x, later.y) != label }
  }
}

// Whether a point is the last of a hole whose label is from 1 to `limit`.
spec fn ChosenHoles.ends_one_of(self, limit: Int, point: Point) -> Bool {
  @walled.shape.ends_a_hole(@walled.connectivity, point.x, point.y)
    and 1 <= @foreground().label_at(point.x, point.y) <= limit
}

proof fn each_label_ends_once(chosen: ChosenHoles, limit: Int) {
  spec shape = chosen.walled.shape

  require chosen.is_sound(), 0 <= limit <= chosen.hole_labeling.count
  decreases limit

  claim count_points(shape, point => chosen.ends_one_of(limit, point)) == limit

  if limit == 0 {
    counts_agree(shape, point => chosen.ends_one_of(limit, point), _ => false)
  } else {
    last = last_pixel(chosen.foreground(), limit)
    foreground_is_sound(chosen)
    label_has_an_end(chosen.foreground(), limit)
    walks_follow_labels(chosen, last)
    prove every point: Point {
      if chosen.foreground().label_at(point.x, point.y) == limit and point != last {
        not shape.ends_a_hole(chosen.walled.connectivity, point.x, point.y)
      }
    } by {
      walks_follow_labels(chosen, point)
      prove point.is_before(last) and shape.can_walk(chosen.walled.connectivity, point, last)
    }

    each_label_ends_once(chosen, limit - 1)
    one_point_fewer(
      shape,
      point => chosen.ends_one_of(limit, point),
      point => chosen.ends_one_of(limit - 1, point),
      last,
    )
  }
}

// If no hole is too small, there are as many labels as the shape has holes.
pub proof fn labels_count_the_holes(chosen: ChosenHoles) {
  spec walled = chosen.walled

  require chosen.is_sound(), chosen.min_hole_area <= 1

  claim chosen.hole_labeling.count == walled.shape.holes(walled.connectivity)

  each_label_ends_once(chosen, chosen.hole_labeling.count)
  prove every point: Point {
    chosen.ends_one_of(chosen.hole_labeling.count, point)
      == walled.shape.ends_a_hole(walled.connectivity, point.x, point.y)
  } by {
    holes_are_what_is_shut_in(walled, point)
  }

  counts_agree(
    walled.shape,
    point => chosen.ends_one_of(chosen.hole_labeling.count, point),
    point => walled.shape.ends_a_hole(walled.connectivity, point.x, point.y),
  )
}
