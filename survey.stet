// Checks a call's arguments, and finds out all about its blobs before anything is written.

part proofs/survey

import ./arguments { Options, Problem }
import ./background { find_background }
import ./filling { are_filled_areas, filled_area_in, filled_areas_are_right, find_filled_areas }
import ./hole_rules { LabeledImage }
import ./image { Bitmap, Image, max_pixels }
import ./labeling { Labeling, assign_labels, no_label, painting, region_areas }
import ./measure { Tally, are_tallies_of, spread_is_right, tally_blobs }
import ./nesting { find_nesting }
import ./proofs/areas { area_of }
import ./proofs/foreground as foreground { Foreground, foreground_of, owners_of }
import ./proofs/holes { contacts_count_holes }
import ./proofs/layout { are_laid_out, run_at }
import ./proofs/parents {
  are_parents, is_around_region, no_holes_no_parents, shape_in, shape_is_shown,
}
import ./proofs/solid { no_holes_nothing_to_fill }
import ./proofs/spaces { Layers }
import ./proofs/whole
import ./regions { Connectivity, Regions, find_regions }
import ./rules
import ./runs { Run, cover_foreground, find_runs }

// There's a tally, a parent and a filled area for each label, in order.
pub data Survey {
  bitmap: Bitmap,
  connectivity: Connectivity,
  runs: List<Run>,
  regions: Regions,
  labeling: Labeling,
  tallies: List<Tally>,
  parents: List<u32>,
  filled_areas: List<Int>,
}

pub spec fn Survey.foreground(self) -> Foreground {
  foreground_of(@bitmap, @connectivity, @runs, @regions, @labeling)
}

// The labels that a call writes, or would write if its tables had room.
pub spec fn Survey.labels(self) -> List<u32> {
  painting(@bitmap.width * @bitmap.height, @bitmap.width, @runs, @regions, @labeling)
}

pub spec fn Survey.labeled_image(self) -> LabeledImage {
  opaque
  (width, height) = (@bitmap.width, @bitmap.height)
  foreground = range_list(0, width * height).map(pixel => run_at(@runs, width, pixel) >= 0)
  LabeledImage { width, height, connectivity: @connectivity, foreground, labels: @labels() }
}

// Whether each stage's findings follow from those before it.
pub spec fn Survey.is_sound(self) -> Bool {
  @foreground().is_sound()
    and @runs.size <= max_pixels
    and are_laid_out(@runs, @bitmap.width, @bitmap.width * @bitmap.height)
    and @tallies.size == @labeling.count
    and are_tallies_of(
      @tallies, @bitmap.width, @bitmap.height, @runs, @regions, @labeling, @runs.size,
    )
    and (every region, label in @labeling.of_region {
      label == no_label
        or @tallies[label - 1].area == area_of(@runs, @regions.of_run, region, @runs.size)
    })
    and are_filled_areas(@foreground(), @filled_areas)
    and @parents.size == @labeling.count
    and are_parents(@foreground(), @parents)
    and every at, parent in @parents { parent <= at }
}

pub spec fn Survey.is_of(self, image: Image, connectivity: Connectivity, min_area: Int) -> Bool {
  @bitmap.is_of(image)
    and @connectivity == connectivity
    and cover_foreground(@runs, @bitmap)
    and rules.are_right_labels(image, connectivity, min_area, @labels(), @labeling.count)
}

// Checks a call's arguments, and works out all that goes in its labels and its table.
pub fn take_survey(image: Image, options: Options, label_room: Size, table_room: Size) -> Survey
    fails Problem {
  spec connectivity = rules.connectivity_meant(options.connectivity)
  spec min_area = options.min_area

  claim if succeeds {
    result.is_sound() and result.is_of(image, connectivity, min_area)
  }

  claim if succeeds {
    rules.pixel_count(image) <= label_room and result.labeling.count <= table_room
  }

  claim if succeeds { rules.are_valid(image, options) }
  claim if fails problem {
    rules.is_right_refusal(image, options, label_room, table_room, problem)
  }

  bitmap = Bitmap.of(image) catch reason { fail :bad_image(reason) }
  neighbors = Connectivity.of(options.connectivity) else fail :bad_connectivity

  // This is far quicker to prove here than among all that's known at the end.
  prove rules.are_valid(image, options)
  if label_room < bitmap.width * bitmap.height { fail :labels_too_short }

  runs = find_runs(bitmap)
  proof whole.runs_are_the_foreground(image, bitmap, runs)
  regions = find_regions(runs, neighbors)
  labeling = assign_labels(region_areas(runs, regions), options.min_area)
  proof whole.labeling_is_right(image, connectivity, min_area, runs, regions, labeling)
  if labeling.count > table_room { fail :out_of_labels(labeling.count) }

  spec foreground = foreground_of(bitmap, connectivity, runs, regions, labeling)
  tallies = tally_blobs(bitmap, runs, regions, labeling)

  // Joining up the background takes as long as the foreground did, and without a hole it's
  // needless.
  (parents, filled_areas) = if tallies.any(tally => tally.holes() > 0) {
    background = find_background(bitmap, runs, neighbors)
    nesting = find_nesting(bitmap, neighbors, runs, regions, labeling, background)
    areas = find_filled_areas(runs, regions, labeling, background.spaces, nesting.around_space)
    proof filled_areas_are_right(Layers { foreground, background }, nesting.around_space, areas)
    (nesting.parents, areas)
  } else {
    proof nothing_is_enclosed(foreground, tallies)
    proof nothing_is_filled(foreground, tallies)
    (List.filled(labeling.count, no_label), tallies.map(tally => tally.area))
  }

  Survey {
    bitmap,
    connectivity: neighbors,
    runs,
    regions,
    labeling,
    tallies,
    parents,
    filled_areas,
  }
}
