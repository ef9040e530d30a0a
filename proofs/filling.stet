// Shows that the ends of a blob's runs that face outward add up to its filled area.

part of filling

pub spec fn filled_area_in(foreground: Foreground, label: Int) -> Int {
  opaque
  shape_in(foreground, label).filled(foreground.connectivity).area()
}

pub spec fn are_filled_areas(foreground: Foreground, areas: [Int]) -> Bool {
  areas.size == foreground.labeling.count
    and every at, area in areas { area == filled_area_in(foreground, at + 1) }
}

// Whether a label is the one that's given for the space that has a gap.
spec fn is_around_gap(spaces: Regions, around_space: [u32], label: Int, gap: Int) -> Bool {
  spaces.of_run.get(gap) is some(space)
    and around_space.get(space) is some(around)
    and around == label
}

// What the run with this index adds to its blob's total.
spec fn ends_of(runs: [Run], spaces: Regions, around_space: [u32], label: Int, at: Int) -> Int {
  run = runs.get(at) else return 0
  (if is_around_gap(spaces, around_space, label, gap_after(run, at)) { 0 } else { Int(run.end) })
    - (if is_around_gap(spaces, around_space, label, gap_before(run, at)) {
      0
    } else {
      Int(run.start)
    })
}

// Each label has its total, as far as run `limit`.
pub spec fn are_totals_of_ends(
  areas: [Int],
  runs: [Run],
  regions: Regions,
  labeling: Labeling,
  spaces: Regions,
  around_space: [u32],
  limit: Int,
) -> Bool {
  owners = owners_of(regions, labeling)
  areas.size == labeling.count and every index, area in areas {
    area == over_runs(
      owners,
      index + 1,
      limit,
      at => ends_of(runs, spaces, around_space, index + 1, at),
    )
  }
}

proof fn gaps_are_beside_their_run(layers: Layers, at: Int) {
  spec run = layers.foreground.runs[at]

  require layers.is_sound(), 0 <= at < layers.foreground.runs.size

  claim layers.space_at(Point { x: run.start - 1, y: run.y })
    == layers.background.spaces.of_run[gap_before(run, at)]
  claim layers.space_at(Point { x: run.end, y: run.y })
    == layers.background.spaces.of_run[gap_after(run, at)]

  // The run's row is one further down in the frame.
  Foreground { runs, width, height, .. } = layers.foreground
  gap_is_in_row(layers.background.gaps, runs, width, height, at, run.y + 1)
  gap_is_in_row(layers.background.gaps, runs, width, height, at + 1, run.y + 1)
}

proof fn ends_are_right(layers: Layers, around_space: [u32], label: Int, at: Int) {
  spec foreground = layers.foreground
  spec filled = shape_in(foreground, label).filled(foreground.connectivity)

  require layers.is_sound(),
    are_around_spaces(layers, around_space),
    1 <= label <= foreground.labeling.count
  require 0 <= at < foreground.runs.size,
    owners_of(foreground.regions, foreground.labeling)[at] == label

  claim ends_of(foreground.runs, layers.background.spaces, around_space, label, at)
    == along(foreground.runs[at], (x, y) => end_less_start(filled, x, y))

  (run, shape) = (foreground.runs[at], shape_in(foreground, label))
  (first, last) = (Point { x: run.start, y: run.y }, Point { x: run.end - 1, y: run.y })
  (left, right) = (Point { x: run.start - 1, y: run.y }, Point { x: run.end, y: run.y })
  gaps_are_beside_their_run(layers, at)
  wall_is_innermost(layers, label, first, left, around_space[layers.space_at(left)])
  wall_is_innermost(layers, label, last, right, around_space[layers.space_at(right)])
  shape_is_shown(foreground, label)
  run_is_of_its_shape(foreground, shape, at)
  ends_along_a_run(shape, foreground.connectivity, foreground.runs, run)
}

pub proof fn filled_areas_are_right(layers: Layers, around_space: [u32], areas: [Int]) {
  spec foreground = layers.foreground

  require layers.is_sound(), are_around_spaces(layers, around_space)
  require are_totals_of_ends(
    areas, foreground.runs, foreground.regions, foreground.labeling, layers.background.spaces,
    around_space, foreground.runs.size,
  )

  claim are_filled_areas(foreground, areas)

  prove every index, area in areas { area == filled_area_in(foreground, index + 1) } by {
    (shape, owners) =
      (shape_in(foreground, index + 1), owners_of(foreground.regions, foreground.labeling))
    filled = shape.filled(foreground.connectivity)
    shape_is_shown(foreground, index + 1)
    shape_is_made_of_runs(foreground, shape)
    prove every at, run in foreground.runs {
      if owners[at] == index + 1 {
        ends_of(foreground.runs, layers.background.spaces, around_space, index + 1, at)
          == along(run, (x, y) => end_less_start(filled, x, y))
      }
    } by {
      ends_are_right(layers, around_space, index + 1, at)
    }

    total_from_runs(
      shape,
      foreground.runs,
      owners,
      (x, y) => end_less_start(filled, x, y),
      at => ends_of(foreground.runs, layers.background.spaces, around_space, index + 1, at),
    )
    ends_add_up(shape, foreground.connectivity)
  }
}
