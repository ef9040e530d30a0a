// Labels and measures the connected regions of a black-and-white image, for a program in C.

// A panic would abort the program that made the call. This covers the modules that are imported
// too.
must not panic

import ./arguments { Options, Problem }
import ./hole_rules { has_hole_count, labeled_image }
import ./image { Image }
import ./listing { Hole, hole_count_is_right, list_holes, listing_is_right }
import ./output { Blob, are_right_blobs, output_is_right, write_output, write_output_with_holes }
import ./rules
import ./survey { take_survey }

// How many entries a call filled in each table.
pub data Counts { parts: Int, holes: Int }

// Finds the blobs in an image, and returns how many there are.
//
// The label of pixel (x, y) goes in `labels[y * width + x]`. Blobs have labels from 1, in the order
// in which their first pixels are read, and blob n is described in `table[n - 1]`. Spare entries at
// the end of either are left alone, and a call that fails changes nothing.
export fn find(image: Image, options: Options, edit labels: [u32], edit table: [Blob]) -> Size
    fails Problem {
  spec size = rules.pixel_count(image)

  claim if succeeds {
    are_right_blobs(image, options, labels[..size], table[..result])
  }

  // It writes nothing else.
  claim if succeeds {
    labels[size..] == (old labels)[size..] and identical(table[result..], (old table)[result..])
  }

  claim if fails { labels == old labels and identical(table, old table) }

  // It always returns or fails, if there's enough memory.
  claim never panics
  claim terminates

  // It refuses a call just when it has to, and gives the first reason that applies.
  claim if succeeds { rules.are_valid(image, options) }
  claim if fails problem {
    rules.is_right_refusal(image, options, labels.size, table.size, problem)
  }

  survey = take_survey(image, options, labels.size, table.size)
  write_output(survey, edit labels, edit table)
  proof output_is_right(image, options, survey, labels[..size], table[..survey.labeling.count])
  survey.labeling.count
}

// Fills `labels` and `table` just as `find` does, and also lists the blobs' holes.
//
// A hole is listed if it has at least `min_hole_area` pixels, so 1 or less lists them all. They're
// in the order of their blobs' labels, and then of their own first pixels. Spare entries at the end
// of `holes` are left alone, and a call that fails changes nothing.
export fn find_with_holes(
  image: Image,
  options: Options,
  min_hole_area: Int,
  edit labels: [u32],
  edit table: [Blob],
  edit holes: [Hole],
) -> Counts fails Problem {
  spec size = rules.pixel_count(image)
  spec connectivity = rules.connectivity_meant(options.connectivity)
  spec min_area = options.min_area

  claim if succeeds {
    are_right_blobs(image, options, labels[..size], table[..result.parts])
  }

  claim if succeeds {
    labeled_image(image, connectivity, labels[..size])
      .is_listing(result.parts, min_hole_area, holes[..result.holes])
  }

  // If no hole is too small, each blob has as many entries as it says that it has holes.
  claim if succeeds and min_hole_area <= 1 {
    every at, blob in table[..result.parts] {
      holes[..result.holes].count(hole => hole.part == at + 1) == blob.holes
    }
  }

  // It writes nothing else.
  claim if succeeds {
    labels[size..] == (old labels)[size..]
      and identical(table[result.parts..], (old table)[result.parts..])
      and identical(holes[result.holes..], (old holes)[result.holes..])
  }

  claim if fails {
    labels == old labels and identical(table, old table) and identical(holes, old holes)
  }

  // It always returns or fails, if there's enough memory.
  claim never panics
  claim terminates

  // It refuses a call just when it has to, and gives the first reason that applies.
  claim if succeeds or fails :out_of_holes(_) { rules.are_valid(image, options) }
  claim if fails problem and problem is not :out_of_holes(_) {
    rules.is_right_refusal(image, options, labels.size, table.size, problem)
  }

  claim if fails :out_of_holes(count) {
    count > holes.size
      and labels.size >= size
      and has_hole_count(image, connectivity, min_area, table.size, min_hole_area, count)
  }

  survey = take_survey(image, options, labels.size, table.size)
  listed = list_holes(survey, min_hole_area)
  proof listing_is_right(image, min_area, survey, min_hole_area, listed)
  proof hole_count_is_right(image, min_area, survey, table.size, min_hole_area, listed)
  if listed.size > holes.size { fail :out_of_holes(listed.size) }

  write_output_with_holes(survey, listed, edit labels, edit table, edit holes)
  proof output_is_right(image, options, survey, labels[..size], table[..survey.labeling.count])
  Counts { parts: survey.labeling.count, holes: listed.size }
}
