// The blobs' table, and the only code that writes to the caller's buffers.

part proofs/table

import ./arguments { Options }
import ./filling { filled_area_in }
import ./image { Image, max_pixels }
import ./labeling { paint, painting }
import ./listing { Hole }
import ./measure { Tally, center_is_right, edge_is_right, spread_is_right }
import ./proofs/foreground { Foreground, owners_of, shape_has_a_start }
import ./proofs/holes { contacts_count_holes }
import ./proofs/limits { elongation_is_sound }
import ./proofs/outline { sides_add_up }
import ./proofs/parents {
  are_parents, is_around_region, is_innermost, is_shut_in, one_pixel_encloses_all, shape_in,
  shape_is_shown,
}
import ./proofs/solid { each_hole_adds_a_pixel, no_holes_nothing_to_fill }
import ./proofs/whole
import ./regions { Connectivity }
import ./rules
import ./shapes { Shape, are_right_parents, shape_of }
import ./survey { Survey, is_tallied }

// A region that was kept.
pub data Blob {
  // The number of its pixels.
  area: Int,
  // The mean of its pixels' positions. The middle of the top left pixel is (0, 0), and y runs down.
  center_x: F64,
  center_y: F64,
  // The angle of its long axis, in degrees from -90 to 90. Level is 0, upright is 90, and a part
  // whose right end is lower has a positive tilt. It's 0 if the pixels are spread exactly alike in
  // every direction. It means nothing when `elongation` is close to 1, as a washer's or a square's
  // is, and may then be any angle.
  tilt: F64,
  // How many times longer it is than wide. Taking each pixel as a solid square, it's the standard
  // deviation in the direction where that's greatest, over the one at right angles. A solid level
  // rectangle reads its long side over its short one. It's finite, at least 1, and right to 0.01%.
  elongation: F64,
  // The number of pixel sides on its outline, including those around holes and at the image's edge.
  perimeter: Int,
  // The number of separate spaces that it shuts in, whatever lies in them.
  holes: Int,
  // The label of the innermost blob that has this one in a hole, or `no_label` if none does.
  parent: u32,
  // Whether it has a pixel in the first or last row or column, and so may be cut off.
  touches_edge: Bool,
  // The area that it would have if it were solid: its own pixels, and all of those in its holes,
  // whatever lies there. It equals `area` if there are no holes, and is greater if there are any.
  filled_area: Int,
}

// Whether a table entry has the measurements of a shape.
pub spec fn Blob.measures(self, shape: Shape, connectivity: Connectivity) -> Bool {
  shape.has_measurements(@area, @center_x, @center_y, @tilt, @elongation, @perimeter)
    and @holes == shape.holes(connectivity)
    and @touches_edge == shape.touches_edge()
    and @filled_area == shape.filled(connectivity).area()
}

// Whether filling never shrinks a blob, and leaves it the same size just when it has no holes.
pub spec fn Blob.grows_by_its_holes(self) -> Bool {
  @filled_area >= @area and (@filled_area == @area) == (@holes == 0)
}

// Whether labels and a table are what both calls promise. A parent comes earlier in the table, so
// following parents outward always comes to an end.
pub spec fn are_right_blobs(image: Image, options: Options, labels: [u32], table: [Blob]) -> Bool {
  connectivity = rules.connectivity_meant(options.connectivity)
  rules.are_right_labels(image, connectivity, options.min_area, labels, table.size)
    and rules.areas_count_pixels(labels, table.map(blob => blob.area))
    and are_right_parents(image, connectivity, labels, table.map(blob => blob.parent))
    and every at, blob in table {
      blob.measures(shape_of(image, labels, at + 1), connectivity)
        and blob.grows_by_its_holes()
        and blob.parent <= at
    }
}

// Nothing may allocate once this has begun, or running out of memory would stop a call that has
// written.
pub fn write_output(survey: Survey, edit labels: [u32], edit table: [Blob]) {
  spec size = survey.bitmap.width * survey.bitmap.height
  spec count = survey.labeling.count

  proved require survey.is_sound(), size <= labels.size, count <= table.size
  claim is_written(survey, labels[..size], table[..count])
  claim labels[size..] == (old labels)[size..] and identical(table[count..], (old table)[count..])
  claim never allocates

  Survey { bitmap, runs, regions, labeling, tallies, parents, filled_areas, .. } = survey
  paint(edit labels[..bitmap.width * bitmap.height], bitmap.width, runs, regions, labeling)
  for at, tally in tallies {
    table[at] = describe_blob(tally, parents[at], filled_areas[at])
  }
}

pub fn write_output_with_holes(
  survey: Survey,
  listed: [Hole],
  edit labels: [u32],
  edit table: [Blob],
  edit holes: [Hole],
) {
  spec size = survey.bitmap.width * survey.bitmap.height
  spec count = survey.labeling.count

  proved require survey.is_sound(), size <= labels.size, count <= table.size
  proved require listed.size <= holes.size
  claim is_written(survey, labels[..size], table[..count])
  claim labels[size..] == (old labels)[size..] and identical(table[count..], (old table)[count..])
  claim identical(holes, listed + (old holes)[listed.size..])
  claim never allocates

  write_output(survey, edit labels, edit table)
  holes[..listed.size].copy_from(listed)
}

fn describe_blob(tally: Tally, parent: u32, filled_area: Int) -> Blob {
  spread = tally.spread()
  Blob {
    area: tally.area,
    center_x: tally.center_x(),
    center_y: tally.center_y(),
    tilt: spread.tilt(),
    elongation: spread.elongation(),
    perimeter: tally.perimeter,
    holes: tally.holes(),
    parent,
    touches_edge: tally.touches_edge,
    filled_area,
  }
}
