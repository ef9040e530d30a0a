// Shows that each entry that's made for a part has the measurements of one of its holes.

part of listing

// These are the indexes of a part's runs among the first `limit`, or it has no hole and there are
// none.
spec fn are_own_runs(survey: Survey, part: Int, own_runs: [u32], limit: Int) -> Bool {
  owners = owners_of(survey.regions, survey.labeling)
  has_holes = survey.tallies.get(part - 1) is some(tally) and tally.holes() > 0
  limit <= owners.size
    and are_rising(own_runs, limit)
    and own_runs.size <= limit
    and (every at in own_runs { has_holes and owners[at] == part })
    and every at in 0..limit {
      if has_holes and owners[at] == part {
        any own in own_runs { own == at }
      }
    }
}

proof fn part_is_its_shape(survey: Survey, part: Int) {
  claim survey.labeled_image().part(part) == shape_in(survey.foreground(), part)
  claim survey.labeled_image().connectivity == survey.connectivity
}

proof fn own_runs_are_walls(survey: Survey, part: Int, own_runs: [u32], walls: [Run]) {
  spec shape = shape_in(survey.foreground(), part)

  require survey.is_sound(), 1 <= part <= survey.labeling.count, not own_runs.is_empty()
  require are_own_runs(survey, part, own_runs, survey.runs.size), walls.size == own_runs.size
  require every at, wall in walls { wall == survey.runs[own_runs[at]] }

  claim are_walls_of(walls, shape)
  claim shape.width == survey.bitmap.width and shape.height == survey.bitmap.height

  shape_is_shown(survey.foreground(), part)
  prove every point: Point {
    shape.has(point.x, point.y) == (run_over(walls, point.x, point.y) >= 0)
  } by {
    at = run_over(survey.runs, point.x, point.y)
    if shape.has(point.x, point.y) {
      own = own_runs.find_where(index => index == at) else -1
      prove walls[own].covers(point.x, point.y)
    } else if run_over(walls, point.x, point.y) >= 0 {
      prove at == own_runs[run_over(walls, point.x, point.y)]
    }
  }
}

proof fn spans_are_laid_out(plan: Plan, width: Int, height: Int) {
  require plan.is_sound(), plan.shape.width == width, plan.shape.height == height
  claim are_laid_out(plan.interior.spans, width, width * height)
  claim every span in plan.interior.spans { span.end <= width and span.y < height }
}

// What was found in the search of one part.
spec data Search { survey: Survey, part: u32, own_runs: List<u32>, choice: Choice }

spec fn Search.is_sound(self) -> Bool {
  plan = @choice.plan
  @survey.is_sound()
    and @choice.is_sound()
    and 1 <= @part <= @survey.labeling.count
    and plan.shape == shape_in(@survey.foreground(), @part)
    and plan.connectivity == @survey.connectivity
    and are_rising(@own_runs, @survey.runs.size)
    and plan.walls.size == @own_runs.size
    and every at, wall in plan.walls { wall == @survey.runs[@own_runs[at]] }
}

// The name of the hole that was given a label.
spec fn Search.name(self, label: Int) -> HoleName {
  HoleName { part: @part, first: @choice.foreground().first_pixel(label) }
}

// All that a shape shuts in.
spec fn inside_of(plan: Plan) -> Shape {
  opaque
  plan.shape.with_pixels((x, y) => plan.shape.shuts_in(plan.connectivity, x, y))
}

proof fn inside_is_made_of_spans(plan: Plan) {
  spec interior = plan.interior

  require plan.is_sound()

  claim is_made_of(
    inside_of(plan),
    interior.spans,
    marks_by_area(interior.spaces, interior.hole_areas),
  )

  prove every y in 0..plan.shape.height {
    every x in 0..plan.shape.width {
      inside_of(plan).has(x, y) == plan.is_hole(plan.space_at(Point { x, y }))
    }
  } by {
    holes_are_what_is_shut_in(plan, Point { x, y })
  }
}

proof fn filling_adds_the_inside(plan: Plan, value: fn(Int, Int) -> Int) {
  spec shape = plan.shape
  spec filled = plan.shape.filled(plan.connectivity)

  claim filled.total(value) == shape.total(value) + inside_of(plan).total(value)

  prove filled.width == shape.width and filled.height == shape.height
  prove inside_of(plan).width == shape.width and inside_of(plan).height == shape.height
  prove every y in 0..shape.height {
    filled.row_total(y, value) == shape.row_total(y, value) + inside_of(plan).row_total(y, value)
  } by {
    prove every x in 0..shape.width {
      Int(filled.has(x, y)) == Int(shape.has(x, y)) + Int(inside_of(plan).has(x, y))
    } by {
      has_what_passes(shape, (i, j) => shape.shuts_in(plan.connectivity, i, j), x, y)
      has_what_passes(
        shape,
        (i, j) => shape.has(i, j) or shape.shuts_in(plan.connectivity, i, j),
        x,
        y,
      )
    }
  }
}

proof fn filled_mass_is_right(search: Search, all_holes: Mass, filled: Mass) {
  spec plan = search.choice.plan
  spec marks = marks_by_area(plan.interior.spaces, plan.interior.hole_areas)

  require search.is_sound(), is_mass_of_runs(all_holes, plan.interior.spans, marks, 1)

  spec own = search.survey.tallies[search.part - 1].mass()

  require filled.area == own.area + all_holes.area
  require filled.sum_x == own.sum_x + all_holes.sum_x, filled.sum_y == own.sum_y + all_holes.sum_y

  claim filled.is_of(plan.shape.filled(plan.connectivity))

  foreground = search.survey.foreground()
  shape_is_shown(foreground, search.part)
  mass_is_right(
    own,
    plan.shape,
    foreground.runs,
    owners_of(foreground.regions, foreground.labeling),
  )
  inside_is_made_of_spans(plan)
  mass_is_right(all_holes, inside_of(plan), plan.interior.spans, marks)
  filling_adds_the_inside(plan, (_, _) => 1)
  filling_adds_the_inside(plan, (x, _) => x)
  filling_adds_the_inside(plan, (_, y) => y)
}

spec fn Search.cover_of(self, before: [u32], label: Int) -> Int {
  interior = @choice.plan.interior
  owners = owners_of(interior.spaces, @choice.hole_labeling)
  over_runs(
    owners,
    label,
    owners.size,
    span => cover_of(before, @own_runs, interior.left_walls, span),
  )
}

proof fn foreground_is_in_runs(survey: Survey, shape: Shape) {
  require survey.is_sound(),
    shape.width == survey.bitmap.width,
    shape.height == survey.bitmap.height
  claim survey.labeled_image().foreground_in(shape)
    == shape.total((x, y) => Int(run_over(survey.runs, x, y) >= 0))

  labeled = survey.labeled_image()
  prove every y in 0..shape.height {
    every x in 0..shape.width {
      (labeled.foreground.get(y * labeled.width + x) else false)
        == (run_over(survey.runs, x, y) >= 0)
    }
  } by {
    prove run_at(survey.runs, shape.width, y * shape.width + x) == run_over(survey.runs, x, y)
  }

  totals_agree(
    shape,
    (x, y) => Int(labeled.foreground.get(y * labeled.width + x) else false),
    (x, y) => Int(run_over(survey.runs, x, y) >= 0),
  )
}

proof fn cover_is_right(search: Search, before: [u32], label: Int) {
  spec hole = search.choice.plan.hole_at(search.name(label).first)

  require search.is_sound(), are_running_totals(before, search.survey.runs)
  require 1 <= label <= search.choice.hole_labeling.count

  claim search.cover_of(before, label) == search.survey.labeled_image().foreground_in(hole)

  Search { survey, own_runs, choice, .. } = search
  (foreground, runs, left_walls) =
    (choice.foreground(), survey.runs, choice.plan.interior.left_walls)
  shape = shape_in(foreground, label)
  foreground_is_sound(choice)
  shape_is_shown(foreground, label)
  shape_is_made_of_runs(foreground, shape)
  prove every at, span in foreground.runs {
    cover_of(before, own_runs, left_walls, at)
      == along(span, (x, y) => Int(run_over(runs, x, y) >= 0))
  } by {
    totals_count_what_is_between(
      before,
      runs,
      own_runs[left_walls[at]],
      own_runs[left_walls[at] + 1],
    )
  }

  total_from_runs(
    shape,
    foreground.runs,
    owners_of(foreground.regions, foreground.labeling),
    (x, y) => Int(run_over(runs, x, y) >= 0),
    span => cover_of(before, own_runs, left_walls, span),
  )
  each_label_is_a_hole(choice, label)
  totals_are_alike(shape, hole, (x, y) => Int(run_over(runs, x, y) >= 0))
  foreground_is_in_runs(survey, hole)
}

spec fn are_tallied(choice: Choice, tallies: [Tally]) -> Bool {
  foreground = choice.foreground()
  tallies.size == choice.hole_labeling.count
    and are_tallies_of(
      tallies, foreground.width, foreground.height, foreground.runs, foreground.regions,
      foreground.labeling, foreground.runs.size,
    )
}

proof fn tally_is_of_its_hole(choice: Choice, tallies: [Tally], at: Int) {
  spec hole = choice.plan.hole_at(choice.foreground().first_pixel(at + 1))

  require choice.is_sound(), are_tallied(choice, tallies), 0 <= at < tallies.size
  require choice.plan.shape.width * choice.plan.shape.height <= max_pixels

  spec spread = tallies[at].spread()
  claim tallies[at].mass().is_of(hole) and tallies[at].perimeter == hole.perimeter()
  claim hole.has_spread(spread) and identical(spread.tilt(), hole.tilt())
  claim spread.elongation().is_finite() and spread.elongation() >= 1.0

  foreground = choice.foreground()
  (shape, owners) =
    (shape_in(foreground, at + 1), owners_of(foreground.regions, foreground.labeling))
  shape_is_shown(foreground, at + 1)
  mass_is_right(tallies[at].mass(), shape, foreground.runs, owners)
  spread_is_right(tallies[at], shape, foreground.runs, owners)
  sides_add_up(foreground, shape)
  shape_has_a_start(foreground, shape)
  elongation_is_sound(shape, foreground.first_pixel(at + 1), spread)
  each_label_is_a_hole(choice, at + 1)
  measurements_are_alike(shape, hole, spread)
}

proof fn offsets_are_right(mass: Mass, shape: Shape, other_mass: Mass, other: Shape) {
  require mass.is_of(shape), other_mass.is_of(other)
  claim identical(mass.offset_x(other_mass), shape.mean_less(other, (x, _) => x))
  claim identical(mass.offset_y(other_mass), shape.mean_less(other, (_, y) => y))
}

proof fn hole_entry_is_right(
  search: Search,
  before: [u32],
  tallies: [Tally],
  at: Int,
  filled: Mass,
  covered: Int,
) {
  spec plan = search.choice.plan

  require search.is_sound(), are_running_totals(before, search.survey.runs)
  require are_tallied(search.choice, tallies), 0 <= at < tallies.size
  require filled.is_of(plan.shape.filled(plan.connectivity))
  require covered == search.cover_of(before, at + 1), 0 <= covered < 1 << 63

  spec entry = describe_hole(search.part, tallies[at], filled, covered)
  claim search.survey.labeled_image().is_entry(entry, search.name(at + 1))

  part_is_its_shape(search.survey, search.part)
  shape_is_shown(search.survey.foreground(), search.part)
  tally_is_of_its_hole(search.choice, tallies, at)
  (hole, solid) = (plan.hole_at(search.name(at + 1).first), plan.shape.filled(plan.connectivity))
  offsets_are_right(tallies[at].mass(), hole, filled, solid)
  prove entry.measures(plan.shape, plan.connectivity, search.name(at + 1).first)
  cover_is_right(search, before, at + 1)
}
