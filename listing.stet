// Lists and measures the holes of the parts that are kept.

part proofs/entries, proofs/listing

import ./cover {
  are_rising, are_running_totals, count_covered, cover_of, foreground_before, runs_fit_the_image,
  totals_count_what_is_between,
}
import ./hole_rules { Answer, HoleName, HoleNames, LabeledImage, has_hole_count, labeled_image }
import ./image { Image, max_pixels }
import ./interior { find_interior }
import ./labeling { assign_labels, no_label }
import ./mass { Mass }
import ./measure {
  Tally, are_tallies_of, is_mass_of_runs, marks_by_area, mass_is_right, mass_of_regions,
  spread_is_right, tally_blobs,
}
import ./proofs/alike { has_what_passes, measurements_are_alike, totals_agree, totals_are_alike }
import ./proofs/chosen {
  ChosenHoles, each_hole_has_a_label, each_label_is_a_hole, foreground_is_sound,
  labels_are_in_reading_order, labels_count_the_holes,
}
import ./proofs/foreground { owners_of, shape_has_a_start, shape_is_made_of_runs }
import ./proofs/holes { contacts_count_holes, what_is_shut_in_is_in_a_hole }
import ./proofs/layout { are_laid_out, run_at }
import ./proofs/limits { elongation_is_sound }
import ./proofs/outline { sides_add_up }
import ./proofs/parents { shape_in, shape_is_shown }
import ./proofs/points { run_over }
import ./proofs/sweep { Sweep }
import ./proofs/totals { along, is_made_of, over_runs, total_from_runs }
import ./proofs/walled { WalledShape, are_walls_of, holes_are_what_is_shut_in }
import ./proofs/whole
import ./regions { Connectivity }
import ./runs { Run }
import ./shapes { Point, Shape, shape_of }
import ./survey { Survey }

// A space that a blob shuts in. Its pixels are all of those in that space, whatever lies there.
pub data Hole {
  // The label of the blob whose hole it is.
  part: u32,
  // These six are what a blob made of just the hole's pixels would read.
  area: Int,
  center_x: F64,
  center_y: F64,
  tilt: F64,
  elongation: F64,
  perimeter: Int,
  // Its center, minus the center that its blob would have with every hole filled, listed or not.
  // They're right to 0.001 of a pixel.
  offset_x: F64,
  offset_y: F64,
  // How many of its pixels are foreground, whether of specks or of blobs, at any depth.
  covered: Int,
}

// Whether an entry has the size, shape and place of the hole that a part has at a point.
pub spec fn Hole.measures(self, part: Shape, connectivity: Connectivity, point: Point) -> Bool {
  opaque
  hole = part.hole_at(connectivity, point)
  hole.has_measurements(@area, @center_x, @center_y, @tilt, @elongation, @perimeter)
    and identical(@offset_x, hole.mean_less(part.filled(connectivity), (x, _) => x))
    and identical(@offset_y, hole.mean_less(part.filled(connectivity), (_, y) => y))
}

// Returns the holes by their parts' labels, and then in the reading order of their first pixels.
pub fn list_holes(survey: Survey, min_hole_area: Int) -> List<Hole> {
  proved require survey.is_sound()
  claim has_listed(survey, survey.labeling.count, min_hole_area, result)

  proof runs_fit_the_image(
    survey.runs,
    survey.bitmap.width,
    survey.bitmap.width * survey.bitmap.height,
  )
  before = foreground_before(survey.runs)
  var holes = List<Hole>()

  // An empty list is complete for no parts, which is where the loop starts.
  proof nothing_is_listed_at_first(survey, min_hole_area)
  for at, own_runs in runs_around_holes(survey) {
    // The list is complete for the parts so far.
    invariant has_listed(survey, at, min_hole_area, holes)

    if own_runs.is_empty() {
      proof solid_part_adds_nothing(survey, at + 1, min_hole_area, holes)
    } else {
      add_holes(edit holes, survey, before, u32(at + 1), own_runs, min_hole_area)
    }
  }

  holes
}

// Returns the indexes of each part's runs, or none of them if it has no hole.
fn runs_around_holes(survey: Survey) -> List<List<u32>> {
  proved require survey.is_sound()
  claim result.size == survey.labeling.count
  claim every index, own_runs in result {
    are_own_runs(survey, index + 1, own_runs, survey.runs.size)
  }

  var of_part = List.filled(survey.labeling.count, List<u32>())
  for at, region in survey.regions.of_run {
    invariant every index, own_runs in of_part { are_own_runs(survey, index + 1, own_runs, at) }

    label = survey.labeling.of_region[region]
    if label != no_label and survey.tallies[label - 1].holes() > 0 {
      of_part[label - 1].push(u32(at))
    }
  }

  of_part
}

fn add_holes(
  edit holes: List<Hole>,
  survey: Survey,
  before: [u32],
  part: u32,
  own_runs: [u32],
  min_hole_area: Int,
) {
  proved require survey.is_sound(), are_running_totals(before, survey.runs)
  proved require 1 <= part <= survey.labeling.count, not own_runs.is_empty()
  proved require are_own_runs(survey, part, own_runs, survey.runs.size)
  proved require has_listed(survey, part - 1, min_hole_area, holes)
  claim has_listed(survey, part, min_hole_area, holes)

  walls = own_runs.map(at => survey.runs[at])
  proof own_runs_are_walls(survey, part, own_runs, walls)
  interior = find_interior(walls, survey.connectivity)
  spec walled = WalledShape {
    shape: shape_in(survey.foreground(), part),
    connectivity: survey.connectivity,
    walls,
    interior,
  }

  proof spans_are_laid_out(walled, survey.bitmap.width, survey.bitmap.height)

  // The holes are labeled and measured as if they were parts. A space of area 0 isn't a hole.
  hole_labeling = assign_labels(interior.hole_areas, max(min_hole_area, 1))
  tallies = tally_blobs(survey.bitmap, interior.spans, interior.spaces, hole_labeling)
  covered = count_covered(before, own_runs, interior, hole_labeling)
  all_holes = mass_of_regions(survey.bitmap, interior.spans, interior.spaces, interior.hole_areas)
  filled = survey.tallies[part - 1].mass().plus(all_holes)
  spec chosen = ChosenHoles { walled, min_hole_area, hole_labeling }
  spec part_holes = PartHoles { survey, part, own_runs, chosen }
  proof filled_mass_is_right(part_holes, all_holes, filled)

  spec earlier = holes
  for at, tally in tallies {
    // The earlier parts' entries are left alone.
    invariant holes.size == earlier.size + at and identical(holes[..earlier.size], earlier)

    // Each new entry is right for its hole.
    invariant every index in 0..at {
      survey.labeled_image().is_entry(holes[earlier.size + index], part_holes.name(index + 1))
    }

    proof hole_entry_is_right(part_holes, before, tallies, at, filled, covered[at])
    holes.push(describe_hole(part, tally, filled, covered[at]))
  }

  proof part_is_listed(part_holes, earlier, holes)
}

fn describe_hole(part: u32, tally: Tally, filled: Mass, covered: Int) -> Hole {
  spread = tally.spread()
  Hole {
    part,
    area: tally.area,
    center_x: tally.center_x(),
    center_y: tally.center_y(),
    tilt: spread.tilt(),
    elongation: spread.elongation(),
    perimeter: tally.perimeter,
    offset_x: tally.mass().offset_x(filled),
    offset_y: tally.mass().offset_y(filled),
    covered,
  }
}
