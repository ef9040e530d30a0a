// Shows that the spaces that get a label are the holes that should be listed, in the right order.

import ../background { background_connectivity }
import ../interior { Interior }
import ../labeling { Labeling }
import ../regions { appears_before }
import ../runs { Run, are_in_order }
import ../shapes { Point }
import ./alike { are_alike, has_what_passes }
import ./areas { area_of }
import ./holes { count_points, counts_agree, one_point_fewer }
import ./plan { Plan, holes_are_what_is_shut_in, walks_fill_a_hole }
import ./parents { shape_in }
import ./foreground { Foreground, owners_of, shape_has_a_start }
import ./totals { total_by_runs, total_of_runs }

// A plan, and the labels of the holes that were chosen from it.
pub spec data Choice { plan: Plan, min_hole_area: Int, hole_labeling: Labeling }

pub spec fn Choice.is_sound(self) -> Bool {
  areas = @plan.interior.hole_areas
  @plan.is_sound()
    and @plan.shape.width >= 0
    and @plan.shape.height >= 0
    and @hole_labeling.is_in_order()
    and @hole_labeling.of_region.size == areas.size
    and every space, label in @hole_labeling.of_region {
      (label != 0) == (areas[space] >= max(@min_hole_area, 1))
    }
}

// The foreground that there would be if the chosen holes were the parts.
pub spec fn Choice.foreground(self) -> Foreground {
  Foreground {
    width: @plan.shape.width,
    height: @plan.shape.height,
    connectivity: background_connectivity(@plan.connectivity),
    runs: @plan.interior.spans,
    regions: @plan.interior.spaces,
    labeling: @hole_labeling,
  }
}

pub proof fn foreground_is_sound(choice: Choice) {
  require choice.is_sound()
  claim choice.foreground().is_sound()
}

proof fn hole_is_a_space(plan: Plan, point: Point) {
  spec hole = plan.hole_at(point)

  require plan.is_sound(), plan.is_hole(plan.space_at(point))

  claim hole.width == plan.shape.width and hole.height == plan.shape.height and hole.label == 1
  claim every other: Point {
    hole.has(other.x, other.y) == (plan.space_at(other) == plan.space_at(point))
  } by {
    walks_fill_a_hole(plan, point, other)
    has_what_passes(
      plan.shape,
      (x, y) => plan.shape.can_walk(plan.connectivity, point, Point { x, y }),
      other.x,
      other.y,
    )
  }
}

// Marks the spans of one space with 1, and the others with 0.
spec fn marks_of(of_run: [u32], space: Int) -> List<u32> { of_run.map(each => u32(each == space)) }

proof fn area_is_a_total(runs: [Run], of_run: [u32], space: Int, limit: Int) {
  require are_in_order(runs), of_run.size == runs.size, 0 <= limit <= runs.size
  decreases limit
  claim area_of(runs, of_run, space, limit)
    == total_of_runs(runs, marks_of(of_run, space), 1, limit, (_, _) => 1)

  if limit > 0 { area_is_a_total(runs, of_run, space, limit - 1) }
}

proof fn hole_has_its_area(plan: Plan, point: Point) {
  spec space = plan.space_at(point)

  require plan.is_sound(), plan.is_hole(space)

  claim plan.hole_at(point).area() == plan.interior.hole_areas[space]

  Interior { spans, spaces, .. } = plan.interior
  hole_is_a_space(plan, point)
  total_by_runs(plan.hole_at(point), spans, marks_of(spaces.of_run, space), (_, _) => 1)
  area_is_a_total(spans, spaces.of_run, space, spans.size)
}

// From a point that has a label, a walk can reach just the points that have the same one.
proof fn walks_follow_labels(choice: Choice, from: Point) {
  spec plan = choice.plan
  spec label = choice.foreground().label_at(from.x, from.y)

  require choice.is_sound(), label != 0

  claim plan.is_hole(plan.space_at(from)) and plan.shape.shuts_in(plan.connectivity, from.x, from.y)
  claim every to: Point {
    plan.shape.can_walk(plan.connectivity, from, to)
      == (choice.foreground().label_at(to.x, to.y) == label)
  } by {
    walks_fill_a_hole(plan, from, to)
  }

  holes_are_what_is_shut_in(plan, from)
}

proof fn shape_has_its_label(foreground: Foreground, label: Int) {
  require foreground.is_sound(), 1 <= label <= foreground.labeling.count
  claim every point: Point {
    shape_in(foreground, label).has(point.x, point.y)
      == (foreground.label_at(point.x, point.y) == label)
  }
}

// Whether a point is the first of a hole that's large enough to be listed.
pub spec fn Choice.should_list(self, first: Point) -> Bool {
  @plan.shape.starts_a_hole(@plan.connectivity, first)
    and @plan.hole_at(first).area() >= @min_hole_area
}

pub proof fn each_label_is_a_hole(choice: Choice, label: Int) {
  spec foreground = choice.foreground()
  spec first = foreground.first_pixel(label)

  require choice.is_sound(), 1 <= label <= choice.hole_labeling.count

  claim choice.should_list(first) and foreground.label_at(first.x, first.y) == label
  claim are_alike(shape_in(foreground, label), choice.plan.hole_at(first))

  shape_has_its_label(foreground, label)
  shape_has_a_start(foreground, shape_in(foreground, label))
  walks_follow_labels(choice, first)
  hole_is_a_space(choice.plan, first)
  hole_has_its_area(choice.plan, first)
}

pub proof fn each_hole_has_a_label(choice: Choice, first: Point) {
  spec label = choice.foreground().label_at(first.x, first.y)

  require choice.is_sound(), choice.should_list(first)

  claim 1 <= label <= choice.hole_labeling.count and choice.foreground().first_pixel(label) == first

  holes_are_what_is_shut_in(choice.plan, first)
  hole_has_its_area(choice.plan, first)
  each_label_is_a_hole(choice, label)
}

pub proof fn labels_are_in_reading_order(foreground: Foreground, earlier: Int, later: Int) {
  require foreground.is_sound(), 1 <= earlier < later <= foreground.labeling.count
  claim foreground.first_pixel(earlier).is_before(foreground.first_pixel(later))

  owners = owners_of(foreground.regions, foreground.labeling)
  region_of_earlier = foreground.labeling.of_region.find_where(label => label == earlier) else -1

  at = owners.find_where(owner => owner == later) else -1
  prove appears_before(foreground.regions.of_run, region_of_earlier, at)
}

// The last of the points that have a label, in reading order.
spec fn last_pixel(foreground: Foreground, label: Int) -> Point {
  opaque
  at = owners_of(foreground.regions, foreground.labeling).find_last_where(owner => owner == label)
    else -1
  run = foreground.runs.get(at) else return Point { x: 0, y: 0 }
  Point { x: run.end - 1, y: run.y }
}

proof fn label_has_an_end(foreground: Foreground, label: Int) {
  spec last = last_pixel(foreground, label)

  require foreground.is_sound(), 1 <= label <= foreground.labeling.count

  claim foreground.label_at(last.x, last.y) == label
  claim every later: Point {
    if last.is_before(later) { foreground.label_at(later.x, later.y) != label }
  }
}

// Whether a point is the last of a hole whose label is from 1 to `limit`.
spec fn Choice.ends_one_of(self, limit: Int, point: Point) -> Bool {
  @plan.shape.ends_a_hole(@plan.connectivity, point.x, point.y)
    and 1 <= @foreground().label_at(point.x, point.y) <= limit
}

proof fn each_label_ends_once(choice: Choice, limit: Int) {
  spec shape = choice.plan.shape

  require choice.is_sound(), 0 <= limit <= choice.hole_labeling.count
  decreases limit

  claim count_points(shape, point => choice.ends_one_of(limit, point)) == limit

  if limit == 0 {
    counts_agree(shape, point => choice.ends_one_of(limit, point), _ => false)
  } else {
    last = last_pixel(choice.foreground(), limit)
    foreground_is_sound(choice)
    label_has_an_end(choice.foreground(), limit)
    walks_follow_labels(choice, last)
    prove every point: Point {
      if choice.foreground().label_at(point.x, point.y) == limit and point != last {
        not shape.ends_a_hole(choice.plan.connectivity, point.x, point.y)
      }
    } by {
      walks_follow_labels(choice, point)
      prove point.is_before(last) and shape.can_walk(choice.plan.connectivity, point, last)
    }

    each_label_ends_once(choice, limit - 1)
    one_point_fewer(
      shape,
      point => choice.ends_one_of(limit, point),
      point => choice.ends_one_of(limit - 1, point),
      last,
    )
  }
}

// If no hole is too small, there are as many labels as the shape has holes.
pub proof fn labels_count_the_holes(choice: Choice) {
  spec plan = choice.plan

  require choice.is_sound(), choice.min_hole_area <= 1

  claim choice.hole_labeling.count == plan.shape.holes(plan.connectivity)

  each_label_ends_once(choice, choice.hole_labeling.count)
  prove every point: Point {
    choice.ends_one_of(choice.hole_labeling.count, point)
      == plan.shape.ends_a_hole(plan.connectivity, point.x, point.y)
  } by {
    holes_are_what_is_shut_in(plan, point)
  }

  counts_agree(
    plan.shape,
    point => choice.ends_one_of(choice.hole_labeling.count, point),
    point => plan.shape.ends_a_hole(plan.connectivity, point.x, point.y),
  )
}
