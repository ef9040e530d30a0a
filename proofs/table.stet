// Gets the claims about the table from what each stage claims.

part of output

spec fn is_painting_of(labels: [u32], image: Image, foreground: Foreground) -> Bool {
  image.width == foreground.width
    and image.height == foreground.height
    and labels == painting(
      foreground.width * foreground.height,
      foreground.width,
      foreground.runs,
      foreground.regions,
      foreground.labeling,
    )
}

proof fn blob_entry_is_right(
  image: Image,
  foreground: Foreground,
  labels: [u32],
  tallies: [Tally],
  at: Int,
  blob: Blob,
) {
  require foreground.is_sound(), is_painting_of(labels, image, foreground)
  require is_tallied(foreground, tallies), 0 <= at < tallies.size
  require identical(blob, describe_blob(tallies[at], blob.parent, blob.filled_area))
  require blob.filled_area == filled_area_in(foreground, at + 1)
  require foreground.width * foreground.height <= max_pixels

  claim blob.measures(shape_of(image, labels, at + 1), foreground.connectivity)
  claim blob.grows_by_its_holes()

  (shape, owners) =
    (shape_in(foreground, at + 1), owners_of(foreground.regions, foreground.labeling))
  shape_is_shown(foreground, at + 1)
  center_is_right(tallies[at], shape, foreground.runs, owners)
  spread_is_right(tallies[at], shape, foreground.runs, owners)
  shape_has_a_start(foreground, shape)
  elongation_is_sound(shape, foreground.first_pixel(at + 1), tallies[at].spread())
  sides_add_up(foreground, shape)
  contacts_count_holes(foreground, shape)
  edge_is_right(shape, foreground.runs, owners)
  each_hole_adds_a_pixel(shape, foreground.connectivity)
  if blob.holes == 0 { no_holes_nothing_to_fill(shape, foreground.connectivity) }
}

proof fn parents_are_right(image: Image, foreground: Foreground, labels: [u32], parents: [u32]) {
  spec count = foreground.labeling.count

  require foreground.is_sound(), is_painting_of(labels, image, foreground)
  require are_parents(foreground, parents), parents.size == count

  claim are_right_parents(image, foreground.connectivity, labels, parents)

  prove every label in 0..count + 1 {
    shape_in(foreground, label) == shape_of(image, labels, label)
  }

  // A blob's first pixel stands for all of it.
  prove every at, parent in parents {
    parent <= count and is_innermost(foreground, parent, foreground.first_pixel(at + 1))
  } by {
    first = foreground.first_pixel(at + 1)
    shape_is_shown(foreground, at + 1)
    shape_has_a_start(foreground, shape_in(foreground, at + 1))
    prove is_around_region(foreground, parent, foreground.region_at(first.x, first.y))
  }

  prove every at in 0..count {
    every label in 1..count + 1 {
      shape_in(foreground, label).encloses(foreground.connectivity, shape_in(foreground, at + 1))
        == is_shut_in(foreground, label, foreground.first_pixel(at + 1))
    }
  } by {
    shape_has_a_start(foreground, shape_in(foreground, at + 1))
    one_pixel_encloses_all(foreground, label, at + 1, foreground.first_pixel(at + 1))
  }
}

proof fn table_is_right(image: Image, survey: Survey, labels: [u32], table: [Blob]) {
  spec foreground = survey.foreground()

  require survey.is_sound(), is_written(survey, labels, table)
  require table.is_empty() or is_painting_of(labels, image, foreground)

  claim every at, blob in table {
    blob.measures(shape_of(image, labels, at + 1), foreground.connectivity)
      and blob.grows_by_its_holes()
  } by {
    blob_entry_is_right(image, foreground, labels, survey.tallies, at, blob)
  }

  claim are_right_parents(image, foreground.connectivity, labels, table.map(blob => blob.parent))

  if not table.is_empty() { parents_are_right(image, foreground, labels, survey.parents) }
}

spec fn is_written(survey: Survey, labels: [u32], table: [Blob]) -> Bool {
  labels == survey.labels()
    and table.size == survey.tallies.size
    and table.size == survey.parents.size
    and table.size == survey.filled_areas.size
    and every at, blob in table {
      identical(
        blob,
        describe_blob(survey.tallies[at], survey.parents[at], survey.filled_areas[at]),
      )
    }
}

pub proof fn output_is_right(
  image: Image,
  options: Options,
  survey: Survey,
  labels: [u32],
  table: [Blob],
) {
  spec connectivity = rules.connectivity_meant(options.connectivity)

  require survey.is_sound(), survey.is_of(image, connectivity, options.min_area)
  require is_written(survey, labels, table)

  claim are_right_blobs(image, options, labels, table)

  whole.areas_count_painted_labels(
    survey.bitmap.width,
    survey.runs,
    survey.regions,
    survey.labeling,
    labels,
    table.map(blob => blob.area),
  )
  table_is_right(image, survey, labels, table)
}
