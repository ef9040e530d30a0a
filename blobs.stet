// Labels and measures the connected regions of a black-and-white image, for a program in C.

// A panic would abort the program that made the call. This covers the modules that are imported
// too.
must not panic

part proofs/table

import ./arguments { Options, Problem }
import ./filling { filled_area_in }
import ./hole_rules { Answer, HoleNames, has_hole_count, labeled_image }
import ./image { Image, max_pixels }
import ./labeling { paint, painting }
import ./listing { Hole, list_holes, listing_is_right }
import ./measure { Tally, center_is_right, edge_is_right, spread_is_right }
import ./proofs/holes { contacts_count_holes }
import ./proofs/limits { elongation_is_sound }
import ./proofs/outline { sides_add_up }
import ./proofs/parents {
  are_parents, is_around_region, is_innermost, is_shut_in, one_pixel_encloses_all, shape_in,
  shape_is_shown,
}
import ./proofs/scene { Scene, owners_of, shape_has_a_start }
import ./proofs/solid { each_hole_adds_a_pixel, no_holes_nothing_to_fill }
import ./proofs/whole
import ./regions { Connectivity }
import ./rules
import ./shapes { Shape, are_right_parents, shape_of }
import ./survey { Survey, is_tallied, take_survey }

// A region that was kept.
pub data Blob {
  // The number of its pixels.
  area: Int,
  // The mean of its pixels' positions. The middle of the top left pixel is (0, 0), and y runs down.
  center_x: F64,
  center_y: F64,
  // The angle of its long axis, in degrees from -90 to 90. Level is 0, upright is 90, and a part
  // whose right end is lower has a positive tilt. It's 0 if the pixels are spread exactly alike in
  // every direction. It means nothing when `elongation` is close to 1, as a washer's or a square's
  // is, and may then be any angle.
  tilt: F64,
  // How many times longer it is than wide. Taking each pixel as a solid square, it's the standard
  // deviation in the direction where that's greatest, over the one at right angles. A solid level
  // rectangle reads its long side over its short one. It's finite, at least 1, and right to 0.01%.
  elongation: F64,
  // The number of pixel sides on its outline, including those around holes and at the image's edge.
  perimeter: Int,
  // The number of separate spaces that it shuts in, whatever lies in them.
  holes: Int,
  // The label of the innermost blob that has this one in a hole, or `no_label` if none does.
  parent: u32,
  // Whether it has a pixel in the first or last row or column, and so may be cut off.
  touches_edge: Bool,
  // The area that it would have if it were solid: its own pixels, and all of those in its holes,
  // whatever lies there. It equals `area` if there are no holes, and is greater if there are any.
  filled_area: Int,
}

// Whether a table entry has the measurements of a shape.
pub spec fn Blob.measures(self, shape: Shape, connectivity: Connectivity) -> Bool {
  shape.has_measurements(@area, @center_x, @center_y, @tilt, @elongation, @perimeter)
    and @holes == shape.holes(connectivity)
    and @touches_edge == shape.touches_edge()
    and @filled_area == shape.filled(connectivity).area()
}

// Whether filling never shrinks a blob, and leaves it the same size just when it has no holes.
pub spec fn Blob.grows_by_its_holes(self) -> Bool {
  @filled_area >= @area and (@filled_area == @area) == (@holes == 0)
}

// Whether labels and a table are what both calls promise. A parent comes earlier in the table, so
// following parents outward always comes to an end.
pub spec fn are_right_blobs(image: Image, options: Options, labels: [u32], table: [Blob]) -> Bool {
  connectivity = rules.connectivity_meant(options.connectivity)
  rules.are_right_labels(image, connectivity, options.min_area, labels, table.size)
    and rules.areas_count_pixels(labels, table.map(blob => blob.area))
    and are_right_parents(image, connectivity, labels, table.map(blob => blob.parent))
    and every at, blob in table {
      blob.measures(shape_of(image, labels, at + 1), connectivity)
        and blob.grows_by_its_holes()
        and blob.parent <= at
    }
}

// How many entries a call filled in each table.
pub data Counts { parts: Int, holes: Int }

// Finds the blobs in an image, and returns how many there are.
//
// The label of pixel (x, y) goes in `labels[y * width + x]`. Blobs have labels from 1, in the order
// in which their first pixels are read, and blob n is described in `table[n - 1]`. Spare entries at
// the end of either are left alone, and a call that fails changes nothing.
export fn find(image: Image, options: Options, edit labels: [u32], edit table: [Blob]) -> Size
    fails Problem {
  spec size = rules.pixel_count(image)

  claim if succeeds {
    are_right_blobs(image, options, labels[..size], table[..result])
  }

  // It writes nothing else.
  claim if succeeds {
    labels[size..] == (old labels)[size..] and identical(table[result..], (old table)[result..])
  }

  claim if fails { labels == old labels and identical(table, old table) }

  // It always returns or fails, if there's enough memory.
  claim never panics
  claim terminates

  // It refuses a call just when it has to, and gives the first reason that applies.
  claim if succeeds { rules.are_valid(image, options) }
  claim if fails problem {
    rules.is_right_refusal(image, options, labels.size, table.size, problem)
  }

  survey = take_survey(image, options, labels.size, table.size)
  write_output(survey, edit labels, edit table)
  proof output_is_right(image, options, survey, labels[..size], table[..survey.labeling.count])
  survey.labeling.count
}

// Fills `labels` and `table` just as `find` does, and also lists the blobs' holes.
//
// A hole is listed if it has at least `min_hole_area` pixels, so 1 or less lists them all. They're
// in the order of their blobs' labels, and then of their own first pixels. Spare entries at the end
// of `holes` are left alone, and a call that fails changes nothing.
export fn find_with_holes(
  image: Image,
  options: Options,
  min_hole_area: Int,
  edit labels: [u32],
  edit table: [Blob],
  edit holes: [Hole],
) -> Counts fails Problem {
  spec size = rules.pixel_count(image)
  spec connectivity = rules.connectivity_meant(options.connectivity)
  spec min_area = options.min_area

  claim if succeeds {
    are_right_blobs(image, options, labels[..size], table[..result.parts])
  }

  claim if succeeds {
    labeled_image(image, connectivity, labels[..size])
      .is_listing(result.parts, min_hole_area, holes[..result.holes])
  }

  // If no hole is too small, each blob has as many entries as it says that it has holes.
  claim if succeeds and min_hole_area <= 1 {
    every at, blob in table[..result.parts] {
      holes[..result.holes].count(hole => hole.part == at + 1) == blob.holes
    }
  }

  // It writes nothing else.
  claim if succeeds {
    labels[size..] == (old labels)[size..]
      and identical(table[result.parts..], (old table)[result.parts..])
      and identical(holes[result.holes..], (old holes)[result.holes..])
  }

  claim if fails {
    labels == old labels and identical(table, old table) and identical(holes, old holes)
  }

  // It always returns or fails, if there's enough memory.
  claim never panics
  claim terminates

  // It refuses a call just when it has to, and gives the first reason that applies.
  claim if succeeds or fails :out_of_holes(_) { rules.are_valid(image, options) }
  claim if fails problem and problem is not :out_of_holes(_) {
    rules.is_right_refusal(image, options, labels.size, table.size, problem)
  }

  claim if fails :out_of_holes(count) {
    count > holes.size
      and labels.size >= size
      and has_hole_count(image, connectivity, min_area, table.size, min_hole_area, count)
  }

  survey = take_survey(image, options, labels.size, table.size)
  listed = list_holes(survey, min_hole_area)
  proof listing_is_right(image, min_area, survey, min_hole_area, listed)
  proof hole_count_is_right(image, min_area, survey, table.size, min_hole_area, listed)
  if listed.size > holes.size { fail :out_of_holes(listed.size) }

  write_output_with_holes(survey, listed, edit labels, edit table, edit holes)
  proof output_is_right(image, options, survey, labels[..size], table[..survey.labeling.count])
  Counts { parts: survey.labeling.count, holes: listed.size }
}

// Nothing may allocate once this has begun, or running out of memory would stop a call that has
// written.
fn write_output(survey: Survey, edit labels: [u32], edit table: [Blob]) {
  spec size = survey.bitmap.width * survey.bitmap.height
  spec count = survey.labeling.count

  proved require survey.is_sound(), size <= labels.size, count <= table.size
  claim is_written(survey, labels[..size], table[..count])
  claim labels[size..] == (old labels)[size..] and identical(table[count..], (old table)[count..])
  claim never allocates

  Survey { bitmap, runs, regions, labeling, tallies, parents, filled_areas, .. } = survey
  paint(edit labels[..bitmap.width * bitmap.height], bitmap.width, runs, regions, labeling)
  for at, tally in tallies { table[at] = describe(tally, parents[at], filled_areas[at]) }
}

fn write_output_with_holes(
  survey: Survey,
  listed: [Hole],
  edit labels: [u32],
  edit table: [Blob],
  edit holes: [Hole],
) {
  spec size = survey.bitmap.width * survey.bitmap.height
  spec count = survey.labeling.count

  proved require survey.is_sound(), size <= labels.size, count <= table.size
  proved require listed.size <= holes.size
  claim is_written(survey, labels[..size], table[..count])
  claim labels[size..] == (old labels)[size..] and identical(table[count..], (old table)[count..])
  claim identical(holes, listed + (old holes)[listed.size..])
  claim never allocates

  write_output(survey, edit labels, edit table)
  holes[..listed.size].copy_from(listed)
}

fn describe(tally: Tally, parent: u32, filled_area: Int) -> Blob {
  spread = tally.spread()
  Blob {
    area: tally.area,
    center_x: tally.center_x(),
    center_y: tally.center_y(),
    tilt: spread.tilt(),
    elongation: spread.elongation(),
    perimeter: tally.perimeter,
    holes: tally.holes(),
    parent,
    touches_edge: tally.touches_edge,
    filled_area,
  }
}
