// Shows that each entry that's made for a part has the measurements of one of its holes.

part of listing

// These are the indexes of a part's runs among the first `limit`, or it has no hole and there are
// none.
spec fn are_own_runs(survey: Survey, part: Int, own_runs: [u32], limit: Int) -> Bool {
  owners = owners_of(survey.regions, survey.labeling)
  has_holes = survey.tallies.get(part - 1) is some(tally) and tally.holes() > 0
  limit <= owners.size
    and are_rising(own_runs, limit)
    and own_runs.size <= limit
    and (every at in own_runs { has_holes and owners[at] == part })
    and every at in 0..limit {
      if has_holes and owners[at] == part {
        any own in own_runs { own == at }
      }
    }
}

proof fn part_is_its_shape(survey: Survey, part: Int) {
  claim survey.labeled_image().part(part) == shape_in(survey.foreground(), part)
  claim survey.labeled_image().connectivity == survey.connectivity
}

proof fn own_runs_are_walls(survey: Survey, part: Int, own_runs: [u32], walls: [Run]) {
  spec shape = shape_in(survey.foreground(), part)

  require survey.is_sound(), 1 <= part <= survey.labeling.count, not own_runs.is_empty()
  require are_own_runs(survey, part, own_runs, survey.runs.size), walls.size == own_runs.size
  require every at, wall in walls { wall == survey.runs[own_runs[at]] }

  claim are_walls_of(walls, shape)
  claim shape.width == survey.bitmap.width and shape.height == survey.bitmap.height

  shape_is_shown(survey.foreground(), part)
  prove every point: Point {
    shape.has(point.x, point.y) == (run_over(walls, point.x, point.y) >= 0)
  } by {
    at = run_over(survey.runs, point.x, point.y)
    if shape.has(point.x, point.y) {
      own = own_runs.find_where(index => index == at) else -1
      prove walls[own].covers(point.x, point.y)
    } else if run_over(walls, point.x, point.y) >= 0 {
      prove at == own_runs[run_over(walls, point.x, point.y)]
    }
  }
}

proof fn spans_are_laid_out(walled: WalledShape, width: Int, height: Int) {
  require walled.is_sound(), walled.shape.width == width, walled.shape.height == height
  claim are_laid_out(walled.interior.spans, width, width * height)
  claim every span in walled.interior.spans { span.end <= width and span.y < height }
}

// The holes that were chosen in one of a survey's parts. `own_runs` has the indexes of its walls.
spec data PartHoles { survey: Survey, part: u32, own_runs: List<u32>, chosen: ChosenHoles }

spec fn PartHoles.is_sound(self) -> Bool {
  walled = @chosen.walled
  @survey.is_sound()
    and @chosen.is_sound()
    and 1 <= @part <= @survey.labeling.count
    and walled.shape == shape_in(@survey.foreground(), @part)
    and walled.connectivity == @survey.connectivity
    and are_rising(@own_runs, @survey.runs.size)
    and walled.walls.size == @own_runs.size
    and every at, wall in walled.walls { wall == @survey.runs[@own_runs[at]] }
}

// The name of the hole that was given a label.
spec fn PartHoles.name(self, label: Int) -> HoleName {
  HoleName { part: @part, first: @chosen.foreground().first_pixel(label) }
}

// All that a shape shuts in.
spec fn inside_of(walled: WalledShape) -> Shape {
  opaque
  walled.shape.with_pixels((x, y) => walled.shape.shuts_in(walled.connectivity, x, y))
}

proof fn inside_is_made_of_spans(walled: WalledShape) {
  spec interior = walled.interior

  require walled.is_sound()

  claim is_made_of(
    inside_of(walled),
    interior.spans,
    marks_by_area(interior.spaces, interior.hole_areas),
  )

  prove every y in 0..walled.shape.height {
    every x in 0..walled.shape.width {
      inside_of(walled).has(x, y) == walled.is_hole(walled.space_at(Point { x, y }))
    }
  } by {
    holes_are_what_is_shut_in(walled, Point { x, y })
  }
}

proof fn filling_adds_the_inside(walled: WalledShape, value: fn(Int, Int) -> Int) {
  spec shape = walled.shape
  spec filled = walled.shape.filled(walled.connectivity)

  claim filled.total(value) == shape.total(value) + inside_of(walled).total(value)

  prove filled.width == shape.width and filled.height == shape.height
  prove inside_of(walled).width == shape.width and inside_of(walled).height == shape.height
  prove every y in 0..shape.height {
    filled.row_total(y, value) == shape.row_total(y, value) + inside_of(walled).row_total(y, value)
  } by {
    prove every x in 0..shape.width {
      Int(filled.has(x, y)) == Int(shape.has(x, y)) + Int(inside_of(walled).has(x, y))
    } by {
      has_what_passes(shape, (i, j) => shape.shuts_in(walled.connectivity, i, j), x, y)
      has_what_passes(
        shape,
        (i, j) => shape.has(i, j) or shape.shuts_in(walled.connectivity, i, j),
        x,
        y,
      )
    }
  }
}

proof fn filled_mass_is_right(part_holes: PartHoles, all_holes: Mass, filled: Mass) {
  spec walled = part_holes.chosen.walled
  spec marks = marks_by_area(walled.interior.spaces, walled.interior.hole_areas)

  require part_holes.is_sound(), is_mass_of_runs(all_holes, walled.interior.spans, marks, 1)

  spec own = part_holes.survey.tallies[part_holes.part - 1].mass()

  require filled.area == own.area + all_holes.area
  require filled.sum_x == own.sum_x + all_holes.sum_x, filled.sum_y == own.sum_y + all_holes.sum_y

  claim filled.is_of(walled.shape.filled(walled.connectivity))

  foreground = part_holes.survey.foreground()
  shape_is_shown(foreground, part_holes.part)
  mass_is_right(
    own,
    walled.shape,
    foreground.runs,
    owners_of(foreground.regions, foreground.labeling),
  )
  inside_is_made_of_spans(walled)
  mass_is_right(all_holes, inside_of(walled), walled.interior.spans, marks)
  filling_adds_the_inside(walled, (_, _) => 1)
  filling_adds_the_inside(walled, (x, _) => x)
  filling_adds_the_inside(walled, (_, y) => y)
}

spec fn PartHoles.cover_of(self, before: [u32], label: Int) -> Int {
  interior = @chosen.walled.interior
  owners = owners_of(interior.spaces, @chosen.hole_labeling)
  over_runs(
    owners,
    label,
    owners.size,
    span => cover_of(before, @own_runs, interior.left_walls, span),
  )
}

proof fn foreground_is_in_runs(survey: Survey, shape: Shape) {
  require survey.is_sound(),
    shape.width == survey.bitmap.width,
    shape.height == survey.bitmap.height
  claim survey.labeled_image().foreground_in(shape)
    == shape.total((x, y) => Int(run_over(survey.runs, x, y) >= 0))

  labeled = survey.labeled_image()
  prove every y in 0..shape.height {
    every x in 0..shape.width {
      (labeled.foreground.get(y * labeled.width + x) else false)
        == (run_over(survey.runs, x, y) >= 0)
    }
  } by {
    prove run_at(survey.runs, shape.width, y * shape.width + x) == run_over(survey.runs, x, y)
  }

  totals_agree(
    shape,
    (x, y) => Int(labeled.foreground.get(y * labeled.width + x) else false),
    (x, y) => Int(run_over(survey.runs, x, y) >= 0),
  )
}

proof fn cover_is_right(part_holes: PartHoles, before: [u32], label: Int) {
  spec hole = part_holes.chosen.walled.hole_at(part_holes.name(label).first)

  require part_holes.is_sound(), are_running_totals(before, part_holes.survey.runs)
  require 1 <= label <= part_holes.chosen.hole_labeling.count

  claim part_holes.cover_of(before, label) == part_holes.survey.labeled_image().foreground_in(hole)

  PartHoles { survey, own_runs, chosen, .. } = part_holes
  (foreground, runs, left_walls) =
    (chosen.foreground(), survey.runs, chosen.walled.interior.left_walls)
  shape = shape_in(foreground, label)
  foreground_is_sound(chosen)
  shape_is_shown(foreground, label)
  shape_is_made_of_runs(foreground, shape)
  prove every at, span in foreground.runs {
    cover_of(before, own_runs, left_walls, at)
      == along(span, (x, y) => Int(run_over(runs, x, y) >= 0))
  } by {
    totals_count_what_is_between(
      before,
      runs,
      own_runs[left_walls[at]],
      own_runs[left_walls[at] + 1],
    )
  }

  total_from_runs(
    shape,
    foreground.runs,
    owners_of(foreground.regions, foreground.labeling),
    (x, y) => Int(run_over(runs, x, y) >= 0),
    span => cover_of(before, own_runs, left_walls, span),
  )
  each_label_is_a_hole(chosen, label)
  totals_are_alike(shape, hole, (x, y) => Int(run_over(runs, x, y) >= 0))
  foreground_is_in_runs(survey, hole)
}

spec fn are_tallied(chosen: ChosenHoles, tallies: [Tally]) -> Bool {
  foreground = chosen.foreground()
  tallies.size == chosen.hole_labeling.count
    and are_tallies_of(
      tallies, foreground.width, foreground.height, foreground.runs, foreground.regions,
      foreground.labeling, foreground.runs.size,
    )
}

proof fn tally_is_of_its_hole(chosen: ChosenHoles, tallies: [Tally], at: Int) {
  spec hole = chosen.walled.hole_at(chosen.foreground().first_pixel(at + 1))

  require chosen.is_sound(), are_tallied(chosen, tallies), 0 <= at < tallies.size
  require chosen.walled.shape.width * chosen.walled.shape.height <= max_pixels

  spec spread = tallies[at].spread()
  claim tallies[at].mass().is_of(hole) and tallies[at].perimeter == hole.perimeter()
  claim hole.has_spread(spread) and identical(spread.tilt(), hole.tilt())
  claim spread.elongation().is_finite() and spread.elongation() >= 1.0

  foreground = chosen.foreground()
  (shape, owners) =
    (shape_in(foreground, at + 1), owners_of(foreground.regions, foreground.labeling))
  shape_is_shown(foreground, at + 1)
  mass_is_right(tallies[at].mass(), shape, foreground.runs, owners)
  spread_is_right(tallies[at], shape, foreground.runs, owners)
  sides_add_up(foreground, shape)
  shape_has_a_start(foreground, shape)
  elongation_is_sound(shape, foreground.first_pixel(at + 1), spread)
  each_label_is_a_hole(chosen, at + 1)
  measurements_are_alike(shape, hole, spread)
}

proof fn offsets_are_right(mass: Mass, shape: Shape, other_mass: Mass, other: Shape) {
  require mass.is_of(shape), other_mass.is_of(other)
  claim identical(mass.offset_x(other_mass), shape.mean_less(other, (x, _) => x))
  claim identical(mass.offset_y(other_mass), shape.mean_less(other, (_, y) => y))
}

proof fn hole_entry_is_right(
  part_holes: PartHoles,
  before: [u32],
  tallies: [Tally],
  at: Int,
  filled: Mass,
  covered: Int,
) {
  spec walled = part_holes.chosen.walled

  require part_holes.is_sound(), are_running_totals(before, part_holes.survey.runs)
  require are_tallied(part_holes.chosen, tallies), 0 <= at < tallies.size
  require filled.is_of(walled.shape.filled(walled.connectivity))
  require covered == part_holes.cover_of(before, at + 1), 0 <= covered < 1 << 63

  spec entry = describe_hole(part_holes.part, tallies[at], filled, covered)
  claim part_holes.survey.labeled_image().is_entry(entry, part_holes.name(at + 1))

  part_is_its_shape(part_holes.survey, part_holes.part)
  shape_is_shown(part_holes.survey.foreground(), part_holes.part)
  tally_is_of_its_hole(part_holes.chosen, tallies, at)
  (hole, solid) =
    (walled.hole_at(part_holes.name(at + 1).first), walled.shape.filled(walled.connectivity))
  offsets_are_right(tallies[at].mass(), hole, filled, solid)
  prove entry.measures(walled.shape, walled.connectivity, part_holes.name(at + 1).first)
  cover_is_right(part_holes, before, at + 1)
}
