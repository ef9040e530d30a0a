// Shows that the ends of a blob's runs that face outward add up to its filled area.

part of filling

pub spec fn filled_area_in(scene: Scene, label: Int) -> Int {
  opaque
  shape_in(scene, label).filled(scene.connectivity).area()
}

pub spec fn are_filled_areas(scene: Scene, areas: [Int]) -> Bool {
  areas.size == scene.labeling.count
    and every at, area in areas { area == filled_area_in(scene, at + 1) }
}

// Whether a label is the one that's given for the space that has a gap.
spec fn is_around_gap(spaces: Regions, around_space: [u32], label: Int, gap: Int) -> Bool {
  spaces.of_run.get(gap) is some(space)
    and around_space.get(space) is some(around)
    and around == label
}

// What the run with this index adds to its blob's total.
spec fn ends_of(runs: [Run], spaces: Regions, around_space: [u32], label: Int, at: Int) -> Int {
  run = runs.get(at) else return 0
  (if is_around_gap(spaces, around_space, label, gap_after(run, at)) { 0 } else { Int(run.end) })
    - (if is_around_gap(spaces, around_space, label, gap_before(run, at)) {
      0
    } else {
      Int(run.start)
    })
}

// Each label has its total, as far as run `limit`.
pub spec fn are_totals_of_ends(
  areas: [Int],
  runs: [Run],
  regions: Regions,
  labeling: Labeling,
  spaces: Regions,
  around_space: [u32],
  limit: Int,
) -> Bool {
  owners = owners_of(regions, labeling)
  areas.size == labeling.count and every index, area in areas {
    area == over_runs(
      owners,
      index + 1,
      limit,
      at => ends_of(runs, spaces, around_space, index + 1, at),
    )
  }
}

proof fn gaps_are_beside_their_run(tray: Tray, at: Int) {
  spec run = tray.scene.runs[at]

  require tray.is_sound(), 0 <= at < tray.scene.runs.size

  claim tray.space_at(Point { x: run.start - 1, y: run.y })
    == tray.background.spaces.of_run[gap_before(run, at)]
  claim tray.space_at(Point { x: run.end, y: run.y })
    == tray.background.spaces.of_run[gap_after(run, at)]

  // The run's row is one further down in the frame.
  Scene { runs, width, height, .. } = tray.scene
  gap_is_in_row(tray.background.gaps, runs, width, height, at, run.y + 1)
  gap_is_in_row(tray.background.gaps, runs, width, height, at + 1, run.y + 1)
}

proof fn ends_are_right(tray: Tray, around_space: [u32], label: Int, at: Int) {
  spec scene = tray.scene
  spec filled = shape_in(scene, label).filled(scene.connectivity)

  require tray.is_sound(), are_around_spaces(tray, around_space), 1 <= label <= scene.labeling.count
  require 0 <= at < scene.runs.size, owners_of(scene.regions, scene.labeling)[at] == label

  claim ends_of(scene.runs, tray.background.spaces, around_space, label, at)
    == along(scene.runs[at], (x, y) => end_less_start(filled, x, y))

  (run, shape) = (scene.runs[at], shape_in(scene, label))
  (first, last) = (Point { x: run.start, y: run.y }, Point { x: run.end - 1, y: run.y })
  (left, right) = (Point { x: run.start - 1, y: run.y }, Point { x: run.end, y: run.y })
  gaps_are_beside_their_run(tray, at)
  wall_is_innermost(tray, label, first, left, around_space[tray.space_at(left)])
  wall_is_innermost(tray, label, last, right, around_space[tray.space_at(right)])
  shape_is_shown(scene, label)
  run_is_of_its_shape(scene, shape, at)
  ends_along_a_run(shape, scene.connectivity, scene.runs, run)
}

pub proof fn filled_areas_are_right(tray: Tray, around_space: [u32], areas: [Int]) {
  spec scene = tray.scene

  require tray.is_sound(), are_around_spaces(tray, around_space)
  require are_totals_of_ends(
    areas, scene.runs, scene.regions, scene.labeling, tray.background.spaces, around_space,
    scene.runs.size,
  )

  claim are_filled_areas(scene, areas)

  prove every index, area in areas { area == filled_area_in(scene, index + 1) } by {
    (shape, owners) = (shape_in(scene, index + 1), owners_of(scene.regions, scene.labeling))
    filled = shape.filled(scene.connectivity)
    shape_is_shown(scene, index + 1)
    shape_is_made_of_runs(scene, shape)
    prove every at, run in scene.runs {
      if owners[at] == index + 1 {
        ends_of(scene.runs, tray.background.spaces, around_space, index + 1, at)
          == along(run, (x, y) => end_less_start(filled, x, y))
      }
    } by {
      ends_are_right(tray, around_space, index + 1, at)
    }

    total_from_runs(
      shape,
      scene.runs,
      owners,
      (x, y) => end_less_start(filled, x, y),
      at => ends_of(scene.runs, tray.background.spaces, around_space, index + 1, at),
    )
    ends_add_up(shape, scene.connectivity)
  }
}
