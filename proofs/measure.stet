// Shows that a tally has the measurements of its shape.

part of measure

// The tally has the sums for one label, over the first `limit` runs.
spec fn Tally.is_sum_of(self, runs: [Run], owners: [u32], label: Int, limit: Int) -> Bool {
  @area == total_of_runs(runs, owners, label, limit, (_, _) => 1)
    and @sum_x == total_of_runs(runs, owners, label, limit, (x, _) => x)
    and @sum_y == total_of_runs(runs, owners, label, limit, (_, y) => y)
    and @sum_xy == total_of_runs(runs, owners, label, limit, (x, y) => x * y)
    and @sum_xx == total_of_runs(runs, owners, label, limit, (x, _) => x * x)
    and @sum_yy == total_of_runs(runs, owners, label, limit, (_, y) => y * y)
}

spec fn Tally.has_outline_of(
  self,
  runs: [Run],
  contacts: [Contact],
  owners: [u32],
  label: Int,
  limit: Int,
) -> Bool {
  @perimeter == over_runs(owners, label, limit, at => sides_of(runs, contacts, at))
    and @run_count - @contact_count
      == over_runs(owners, label, limit, at => one_less_contacts(contacts, at))
}

spec fn has_run_at_edge(
  runs: [Run],
  owners: [u32],
  width: Int,
  height: Int,
  label: Int,
  limit: Int,
) -> Bool {
  any at in 0..min(limit, min(runs.size, owners.size)) {
    owners[at] == label
      and (runs[at].start == 0
        or runs[at].end == width
        or runs[at].y == 0
        or runs[at].y == height - 1)
  }
}

// Each tally is right for its label, as far as run `limit`.
pub spec fn are_tallies_of(
  tallies: [Tally],
  width: Int,
  height: Int,
  runs: [Run],
  regions: Regions,
  labeling: Labeling,
  limit: Int,
) -> Bool {
  owners = owners_of(regions, labeling)
  (every at, tally in tallies { tally.is_sum_of(runs, owners, at + 1, limit) })
    and (every at, tally in tallies {
      tally.has_outline_of(runs, regions.contacts, owners, at + 1, limit)
    })
    and every at, tally in tallies {
      tally.touches_edge == has_run_at_edge(runs, owners, width, height, at + 1, limit)
    }
}

pub proof fn edge_is_right(shape: Shape, runs: [Run], owners: [u32]) {
  require is_made_of(shape, runs, owners)
  claim shape.touches_edge()
    == has_run_at_edge(runs, owners, shape.width, shape.height, shape.label, runs.size)

  prove every at, run in runs {
    owners[at] != shape.label or (shape.has(run.start, run.y) and shape.has(run.end - 1, run.y))
  }
}

pub proof fn center_is_right(tally: Tally, shape: Shape, runs: [Run], owners: [u32]) {
  require shape.width >= 0, shape.height >= 0, is_made_of(shape, runs, owners)
  require tally.is_sum_of(runs, owners, shape.label, runs.size)
  claim identical(tally.center_x(), shape.center_x())
    and identical(tally.center_y(), shape.center_y())

  total_by_runs(shape, runs, owners, (_, _) => 1)
  total_by_runs(shape, runs, owners, (x, _) => x)
  total_by_runs(shape, runs, owners, (_, y) => y)
}

pub proof fn spread_is_right(tally: Tally, shape: Shape, runs: [Run], owners: [u32]) {
  require shape.width >= 0, shape.height >= 0, is_made_of(shape, runs, owners)
  require tally.is_sum_of(runs, owners, shape.label, runs.size)
  claim shape.has_spread(tally.spread())
  claim identical(tally.spread().tilt(), shape.tilt())

  total_by_runs(shape, runs, owners, (_, _) => 1)
  total_by_runs(shape, runs, owners, (x, _) => x)
  total_by_runs(shape, runs, owners, (_, y) => y)
  total_by_runs(shape, runs, owners, (x, y) => x * y)
  total_by_runs(shape, runs, owners, (x, _) => x * x)
  total_by_runs(shape, runs, owners, (_, y) => y * y)
  spread_from_totals(shape)
}

// Marks a run with 1 if its region's area isn't given as 0.
pub spec fn marks_by_area(regions: Regions, areas: [Int]) -> List<u32> {
  regions.of_run.map(region => u32(areas.get(region) is some(area) and area > 0))
}

pub spec fn is_mass_of_runs(mass: Mass, runs: [Run], owners: [u32], label: Int) -> Bool {
  mass.area == total_of_runs(runs, owners, label, runs.size, (_, _) => 1)
    and mass.sum_x == total_of_runs(runs, owners, label, runs.size, (x, _) => x)
    and mass.sum_y == total_of_runs(runs, owners, label, runs.size, (_, y) => y)
}

pub proof fn mass_is_right(mass: Mass, shape: Shape, runs: [Run], owners: [u32]) {
  require shape.width >= 0, shape.height >= 0, is_made_of(shape, runs, owners)
  require is_mass_of_runs(mass, runs, owners, shape.label)
  claim mass.is_of(shape)

  total_by_runs(shape, runs, owners, (_, _) => 1)
  total_by_runs(shape, runs, owners, (x, _) => x)
  total_by_runs(shape, runs, owners, (_, y) => y)
}
