// Shows that a shape's holes can be counted from its runs and their contacts, by Euler's formula.
//
// As the sweep goes up, a group of the space around the shape begins at each dip, and two are
// joined at each peak but the first. Those that are left are the holes.

import ../regions { Contact }
import ../runs { Run }
import ../shapes { Point, Shape }
import ./contacts { begins_contact, is_contact_of }
import ./foreground { Foreground, owners_of, shape_has_a_start, starts_at }
import ./outline { is_a_run_of, run_is_of_its_shape }
import ./pairs { totals_add }
import ./peaks { a_later_peak_parts_groups, is_peak, the_first_peak_parts_nothing }
import ./sweep { Sweep, holes_are_groups, links_are_joined, name_is_in_group, name_is_later }
import ./totals { along, over_runs, total_before, total_from_runs, total_wraps }
import ./walks { is_in_image }

// Whether a point is out of the shape, and can't step to the right, down, or between those.
spec fn is_dip(sweep: Sweep, x: Int, y: Int) -> Bool {
  shape = sweep.shape
  not shape.has(x, y)
    and shape.has(x + 1, y)
    and shape.has(x, y + 1)
    and (sweep.connectivity is :eight or shape.has(x + 1, y + 1))
}

pub spec fn count_points(shape: Shape, test: fn(Point) -> Bool) -> Int {
  range_list(0, shape.height).sum(y => count_row(shape, y, test))
}

spec fn count_row(shape: Shape, y: Int, test: fn(Point) -> Bool) -> Int {
  range_list(0, shape.width).count(x => test(Point { x, y }))
}

pub proof fn counts_agree(shape: Shape, one: fn(Point) -> Bool, other: fn(Point) -> Bool) {
  require every point: Point {
    if is_in_image(shape, point) { one(point) == other(point) }
  }

  claim count_points(shape, one) == count_points(shape, other)

  prove every y in 0..shape.height { count_row(shape, y, one) == count_row(shape, y, other) }
}

pub proof fn one_point_fewer(
  shape: Shape,
  before: fn(Point) -> Bool,
  after: fn(Point) -> Bool,
  lost: Point,
) {
  require is_in_image(shape, lost), before(lost)
  require every point: Point {
    if is_in_image(shape, point) { after(point) == (before(point) and point != lost) }
  }

  claim count_points(shape, after) == count_points(shape, before) - 1

  count_differs_at(
    range_list(0, shape.width),
    lost.x,
    x => before(Point { x, y: lost.y }),
    x => after(Point { x, y: lost.y }),
  )
  prove every y in 0..shape.height {
    y == lost.y or count_row(shape, y, before) == count_row(shape, y, after)
  }

  sum_differs_at(
    range_list(0, shape.height),
    lost.y,
    y => count_row(shape, y, before),
    y => count_row(shape, y, after),
  )
}

proof fn a_point_is_counted(shape: Shape, test: fn(Point) -> Bool, point: Point) {
  require is_in_image(shape, point), test(point)
  claim count_points(shape, test) > 0

  one_point_fewer(shape, test, other => test(other) and other != point, point)
}

// Any group that the sweep has reached, and that's out of the shape, is named for a dip.
proof fn names_are_dips(sweep: Sweep, x: Int, y: Int, name: Point) {
  require sweep.is_stage(x, y), is_in_image(sweep.shape, name), not name.is_before(Point { x, y })
  require not sweep.has(name), sweep.group(x, y, name) == name
  claim is_dip(sweep, name.x, name.y)

  partner = sweep.partner(name.x, name.y)
  links_are_joined(sweep, x, y, name, partner)
  name_is_later(sweep, x, y, partner)
}

spec fn names_a_group(sweep: Sweep, x: Int, y: Int, point: Point) -> Bool {
  is_dip(sweep, point.x, point.y) and sweep.group(x, y, point) == point
}

spec fn group_count(sweep: Sweep, x: Int, y: Int) -> Int {
  opaque
  count_points(sweep.shape, point => names_a_group(sweep, x, y, point))
}

// A square only joins two groups if its d is a peak.
proof fn count_one_square(sweep: Sweep, x: Int, y: Int) {
  spec b = Point { x: x + 1, y }
  spec c = Point { x, y: y + 1 }
  spec joins = is_peak(sweep, x + 1, y + 1) and sweep.group(x + 1, y, b) != sweep.group(x + 1, y, c)

  require sweep.is_stage(x, y), x < sweep.shape.width, y < sweep.shape.height

  claim group_count(sweep, x, y) == group_count(sweep, x + 1, y) - Int(joins)

  d = Point { x: x + 1, y: y + 1 }
  (of_b, of_c) = (sweep.group(x + 1, y, b), sweep.group(x + 1, y, c))
  lost = if of_b.is_before(of_c) { of_b } else { of_c }
  name_is_later(sweep, x + 1, y, b)
  name_is_later(sweep, x + 1, y, c)
  if not sweep.has(b) and not sweep.has(c) and not sweep.has(d) {
    links_are_joined(sweep, x + 1, y, b, d)
    links_are_joined(sweep, x + 1, y, c, d)
  }

  prove every point: Point {
    names_a_group(sweep, x, y, point)
      == (names_a_group(sweep, x + 1, y, point) and not (joins and point == lost))
  } by {
    unfold sweep.group(x, y, point)
    name_is_later(sweep, x + 1, y, point)
    name_is_in_group(sweep, x + 1, y, b)
    name_is_in_group(sweep, x + 1, y, c)
  }

  unfold group_count(sweep, x, y)
  unfold group_count(sweep, x + 1, y)
  if joins {
    name_is_in_group(sweep, x + 1, y, b)
    name_is_in_group(sweep, x + 1, y, c)
    names_are_dips(sweep, x + 1, y, lost)
    one_point_fewer(
      sweep.shape,
      point => names_a_group(sweep, x + 1, y, point),
      point => names_a_group(sweep, x, y, point),
      lost,
    )
  } else {
    counts_agree(
      sweep.shape,
      point => names_a_group(sweep, x + 1, y, point),
      point => names_a_group(sweep, x, y, point),
    )
  }
}

spec fn dip_count(sweep: Sweep) -> Int {
  count_points(sweep.shape, point => is_dip(sweep, point.x, point.y))
}

// The sweep starts with a group for each dip, and has lost one for each later peak that it's
// passed.
proof fn count_groups(foreground: Foreground, sweep: Sweep, first: Point, x: Int, y: Int) {
  spec shape = sweep.shape
  spec passed = shape.total((i, j) => Int(is_peak(sweep, i, j)))
    - total_before(shape, x + 1, y + 1, (i, j) => Int(is_peak(sweep, i, j)))

  require foreground.is_sound(),
    foreground.shows(shape),
    sweep.connectivity == foreground.connectivity
  require sweep.is_stage(x, y), starts_at(shape, first), y < shape.height or x == -1
  decreases (sweep.shape.height - y, sweep.shape.width - x)

  claim group_count(sweep, x, y)
    == dip_count(sweep) - passed + Int(not first.is_before(Point { x: x + 1, y: y + 1 }))

  if y == shape.height {
    counts_agree(
      shape,
      point => names_a_group(sweep, x, y, point),
      point => is_dip(sweep, point.x, point.y),
    )
  } else if x == shape.width {
    count_groups(foreground, sweep, first, -1, y + 1)
    total_wraps(shape, y + 1, (i, j) => Int(is_peak(sweep, i, j)))

    counts_agree(
      shape,
      point => names_a_group(sweep, x, y, point),
      point => names_a_group(sweep, -1, y + 1, point),
    )
  } else {
    count_groups(foreground, sweep, first, x + 1, y)
    count_one_square(sweep, x, y)
    if first == Point { x: x + 1, y: y + 1 } {
      the_first_peak_parts_nothing(sweep, x, y)
    } else if is_peak(sweep, x + 1, y + 1) {
      a_later_peak_parts_groups(foreground, sweep, x, y, first)
    }
  }
}

proof fn holes_from_dips_and_peaks(foreground: Foreground, sweep: Sweep) {
  spec shape = sweep.shape

  require foreground.is_sound(),
    foreground.shows(shape),
    sweep.connectivity == foreground.connectivity

  claim shape.holes(sweep.connectivity)
    == dip_count(sweep) - shape.total((x, y) => Int(is_peak(sweep, x, y))) + 1

  shape_has_a_start(foreground, shape)
  count_groups(foreground, sweep, foreground.first_pixel(shape.label), -1, -1)
  prove every point: Point {
    if is_in_image(shape, point) {
      names_a_group(sweep, -1, -1, point) == shape.ends_a_hole(sweep.connectivity, point.x, point.y)
    }
  } by {
    if not sweep.has(point) {
      holes_are_groups(sweep, point)
      if sweep.group(-1, -1, point) == point { names_are_dips(sweep, -1, -1, point) }
    }
  }

  unfold group_count(sweep, -1, -1)
  counts_agree(
    shape,
    point => names_a_group(sweep, -1, -1, point),
    point => shape.ends_a_hole(sweep.connectivity, point.x, point.y),
  )
}

// Each dip has one of the shape's pixels below it.
proof fn dips_from_below(sweep: Sweep, limit: Int) {
  spec shape = sweep.shape

  require limit >= 0
  decreases limit

  claim range_list(0, limit).sum(y => count_row(shape, y, point => is_dip(sweep, point.x, point.y)))
    == range_list(0, limit + 1).sum(y => shape.row_total(y, (i, j) => Int(is_dip(sweep, i, j - 1))))

  if limit > 0 { dips_from_below(sweep, limit - 1) }
}

spec fn peak_less_dip(sweep: Sweep, x: Int, y: Int) -> Int {
  Int(is_peak(sweep, x, y)) - Int(is_dip(sweep, x, y - 1))
}

// A run with no contact starts with a peak, and there's a dip between any two of its contacts.
proof fn peaks_along_a_run(sweep: Sweep, runs: [Run], run: Run, to: Int) {
  spec reach = sweep.connectivity.reach()

  require is_a_run_of(sweep.shape, runs, run, reach), run.start < to <= run.end
  decreases to

  claim range_list(run.start, to).sum(x => peak_less_dip(sweep, x, run.y))
    == 1 - range_list(run.start - reach, min(to + 1, run.end + reach))
      .count(x => begins_contact(runs, run, reach, x))

  if to > run.start + 1 { peaks_along_a_run(sweep, runs, run, to - 1) }
}

pub spec fn one_less_contacts(contacts: [Contact], at: Int) -> Int {
  if contacts.get(at) is some(contact) { 1 - Int(contact.runs) } else { 0 }
}

pub proof fn contacts_count_holes(foreground: Foreground, shape: Shape) {
  spec owners = owners_of(foreground.regions, foreground.labeling)

  require foreground.is_sound(), foreground.shows(shape)

  claim shape.holes(foreground.connectivity)
    == 1 - over_runs(
      owners,
      shape.label,
      foreground.runs.size,
      at => one_less_contacts(foreground.regions.contacts, at),
    )

  (runs, contacts) = (foreground.runs, foreground.regions.contacts)
  sweep = Sweep { shape, connectivity: foreground.connectivity }
  prove every at, run in runs {
    if owners[at] == shape.label {
      one_less_contacts(contacts, at) == along(run, (x, y) => peak_less_dip(sweep, x, y))
    }
  } by {
    // Whatever the run touches above is more of the same shape.
    run_is_of_its_shape(foreground, shape, at)
    peaks_along_a_run(sweep, runs, run, run.end)
    unfold is_contact_of(contacts[at], runs, run, foreground.connectivity.reach())
  }

  total_from_runs(
    shape,
    runs,
    owners,
    (x, y) => peak_less_dip(sweep, x, y),
    at => one_less_contacts(contacts, at),
  )
  totals_add(
    shape,
    (x, y) => peak_less_dip(sweep, x, y),
    (x, y) => Int(is_dip(sweep, x, y - 1)),
    (x, y) => Int(is_peak(sweep, x, y)),
  )
  dips_from_below(sweep, shape.height)
  holes_from_dips_and_peaks(foreground, sweep)
}

pub proof fn what_is_shut_in_is_in_a_hole(sweep: Sweep, point: Point) {
  spec shape = sweep.shape

  require sweep.is_stage(-1, -1)

  claim if shape.shuts_in(sweep.connectivity, point.x, point.y) {
    shape.holes(sweep.connectivity) > 0
  }

  if shape.shuts_in(sweep.connectivity, point.x, point.y) {
    name = sweep.group(-1, -1, point)
    holes_are_groups(sweep, point)
    name_is_later(sweep, -1, -1, point)
    name_is_in_group(sweep, -1, -1, point)
    holes_are_groups(sweep, name)
    a_point_is_counted(shape, end => shape.ends_a_hole(sweep.connectivity, end.x, end.y), name)
  }
}
