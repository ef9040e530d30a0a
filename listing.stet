// Lists and measures the holes of the parts that are kept.

import ./cover { count_covered, foreground_before }
import ./interior { find_interior }
import ./labeling { assign_labels, no_label }
import ./mass { Mass }
import ./measure { Tally, mass_of_regions, tally_blobs }
import ./regions { Connectivity }
import ./shapes { Point, Shape }
import ./survey { Survey }

// A space that a blob shuts in. Its pixels are all of those in that space, whatever lies there.
pub data Hole {
  // The label of the blob whose hole it is.
  part: u32,
  // These six are what a blob made of just the hole's pixels would read.
  area: Int,
  center_x: F64,
  center_y: F64,
  tilt: F64,
  elongation: F64,
  perimeter: Int,
  // Its center, minus the center that its blob would have with every hole filled, listed or not.
  // They're right to 0.001 of a pixel.
  offset_x: F64,
  offset_y: F64,
  // How many of its pixels are foreground, whether of specks or of blobs, at any depth.
  covered: Int,
}

// Whether an entry has the size, shape and place of the hole that a part has at a point.
pub spec fn Hole.measures(self, part: Shape, connectivity: Connectivity, point: Point) -> Bool {
  opaque
  hole = part.hole_at(connectivity, point)
  @area == hole.area()
    and identical(@center_x, hole.center_x())
    and identical(@center_y, hole.center_y())
    and identical(@tilt, hole.tilt())
    and hole.has_elongation(@elongation)
    and @elongation.is_finite()
    and @elongation >= 1.0
    and @perimeter == hole.perimeter()
    and identical(@offset_x, hole.mean_less(part.filled(connectivity), (x, _) => x))
    and identical(@offset_y, hole.mean_less(part.filled(connectivity), (_, y) => y))
}

// Returns the holes by their parts' labels, and then in the reading order of their first pixels.
pub fn list_holes(survey: Survey, min_hole_area: Int) -> List<Hole> {
  before = foreground_before(survey.runs)
  var holes = List<Hole>()
  for at, own_runs in runs_around_holes(survey) {
    if own_runs.is_empty() { continue }
    add_holes(edit holes, survey, before, u32(at + 1), own_runs, min_hole_area)
  }

  holes
}

// Returns the indexes of each part's runs, or none of them if it has no hole.
fn runs_around_holes(survey: Survey) -> List<List<u32>> {
  var of_part = List.filled(survey.labeling.count, List<u32>())
  for at, region in survey.regions.of_run {
    label = survey.labeling.of_region[region]
    if label != no_label and survey.tallies[label - 1].holes() > 0 {
      of_part[label - 1].push(u32(at))
    }
  }

  of_part
}

fn add_holes(
  edit holes: List<Hole>,
  survey: Survey,
  before: [u32],
  part: u32,
  own_runs: [u32],
  min_hole_area: Int,
) {
  interior = find_interior(own_runs.map(at => survey.runs[at]), survey.connectivity)

  // The holes are labeled and measured as if they were parts. A space of area 0 isn't a hole.
  listed = assign_labels(interior.hole_areas, max(min_hole_area, 1))
  tallies = tally_blobs(survey.bitmap, interior.spans, interior.spaces, listed)
  covered = count_covered(before, own_runs, interior, listed)
  all_holes = mass_of_regions(survey.bitmap, interior.spans, interior.spaces, interior.hole_areas)
  filled = survey.tallies[part - 1].mass().plus(all_holes)
  for at, tally in tallies { holes.push(describe(part, tally, filled, covered[at])) }
}

fn describe(part: u32, tally: Tally, filled: Mass, covered: Int) -> Hole {
  spread = tally.spread()
  Hole {
    part,
    area: tally.area,
    center_x: tally.center_x(),
    center_y: tally.center_y(),
    tilt: spread.tilt(),
    elongation: spread.elongation(),
    perimeter: tally.perimeter,
    offset_x: tally.mass().offset_x(filled),
    offset_y: tally.mass().offset_y(filled),
    covered,
  }
}
