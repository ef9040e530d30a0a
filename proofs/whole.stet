// Gets the spec's rules from what each stage claims.

import ../image { Bitmap, Image }
import ../labeling { Labeling, is_painted, painting }
import ../regions { Connectivity, Regions, appears_before, are_numbered_in_order }
import ../rules {
  are_joined, are_right_labels, areas_count_pixels, has_blob_count, is_foreground, is_used_before,
  labels_follow_paths, labels_run_in_order, only_specks_are_discarded, pixel_count, region_size,
}
import ../runs { Run, are_in_order, cover_foreground, is_covered }
import ./areas { area_counts_pixels, area_of, areas_add_up }
import ./layout { are_laid_out, first_pixel, run_at, value_at }
import ./paths { are_runs_of, regions_follow_paths }

pub proof fn runs_are_the_foreground(image: Image, bitmap: Bitmap, runs: [Run]) {
  require bitmap.is_of(image), are_in_order(runs), cover_foreground(runs, bitmap)
  claim are_runs_of(image, runs) and runs.size <= pixel_count(image)

  prove every pixel in 0..pixel_count(image) {
    is_foreground(image, pixel) == (run_at(runs, image.width, pixel) >= 0)
  } by {
    (x, y) = (pixel % image.width, pixel / image.width)

    prove is_covered(runs, x, y) == bitmap.is_foreground(x, y)
  }

  // No run is empty, so there are no more of them than there are pixels.
  prove are_laid_out(runs, image.width, pixel_count(image))
  prove every at, run in runs { at <= first_pixel(run, image.width) }
}

pub proof fn labeling_is_right(
  image: Image,
  connectivity: Connectivity,
  min_area: Int,
  runs: [Run],
  regions: Regions,
  labeling: Labeling,
) {
  require pixel_count(image) >= 0,
    are_runs_of(image, runs),
    regions.follow_touches(runs, connectivity.reach())
  require are_numbered_in_order(regions.of_run, regions.count)
  require labeling.is_in_order(), labeling.of_region.size == regions.count
  require every region, label in labeling.of_region {
    (label != 0) == (area_of(runs, regions.of_run, region, runs.size) >= min_area)
  }

  spec labels = painting(pixel_count(image), image.width, runs, regions, labeling)
  claim are_right_labels(image, connectivity, min_area, labels, labeling.count)
  claim has_blob_count(image, connectivity, min_area, labeling.count)

  painted_labels_follow_paths(image, connectivity, runs, regions, labeling, labels)
  painted_labels_run_in_order(image.width, runs, regions, labeling, labels)
  painted_labels_leave_out_specks(image, connectivity, min_area, runs, regions, labeling, labels)
}

proof fn painted_labels_follow_paths(
  image: Image,
  connectivity: Connectivity,
  runs: [Run],
  regions: Regions,
  labeling: Labeling,
  labels: [u32],
) {
  require are_runs_of(image, runs), regions.follow_touches(runs, connectivity.reach())
  require labeling.is_in_order(), labels.size == pixel_count(image)
  require is_painted(labels, image.width, runs, regions, labeling)
  claim labels_follow_paths(image, connectivity, labels)

  prove every a in 0..labels.size {
    every b in 0..labels.size {
      if labels[a] != 0 {
        (labels[a] == labels[b]) == are_joined(image, connectivity, a, b)
      }
    }
  } by {
    regions_follow_paths(image, connectivity, runs, regions, a, b)
  }
}

proof fn painted_labels_run_in_order(
  width: Int,
  runs: [Run],
  regions: Regions,
  labeling: Labeling,
  labels: [u32],
) {
  require are_laid_out(runs, width, labels.size), regions.of_run.size == runs.size
  require are_numbered_in_order(regions.of_run, regions.count)
  require labeling.is_in_order(), labeling.of_region.size == regions.count
  require is_painted(labels, width, runs, regions, labeling)
  claim labels_run_in_order(labels, labeling.count)

  // A run's first pixel shows its region's label.
  prove every at, run in runs {
    labels[first_pixel(run, width)] == labeling.of_region[regions.of_run[at]]
  }

  prove every label in 1..labeling.count + 1 { is_used_before(labels, label, labels.size) }
  prove every pixel, label in labels {
    every lower in 1..label { is_used_before(labels, lower, pixel) }
  } by {
    at = run_at(runs, width, pixel)
    region = labeling.of_region.find_where(given => given == lower) else -1
    prove appears_before(regions.of_run, region, at)
  }
}

proof fn painted_labels_leave_out_specks(
  image: Image,
  connectivity: Connectivity,
  min_area: Int,
  runs: [Run],
  regions: Regions,
  labeling: Labeling,
  labels: [u32],
) {
  require are_runs_of(image, runs), regions.follow_touches(runs, connectivity.reach())
  require every region in regions.of_run { region < labeling.of_region.size }
  require every region, label in labeling.of_region {
    (label != 0) == (area_of(runs, regions.of_run, region, runs.size) >= min_area)
  }

  require labels.size == pixel_count(image),
    is_painted(labels, image.width, runs, regions, labeling)
  claim only_specks_are_discarded(image, connectivity, min_area, labels)

  prove every pixel in 0..labels.size {
    if is_foreground(image, pixel) {
      region_size(image, connectivity, pixel) == area_of(
        runs,
        regions.of_run,
        value_at(runs, image.width, regions.of_run, pixel),
        runs.size,
      )
    }
  } by {
    region = value_at(runs, image.width, regions.of_run, pixel)
    prove every other in 0..labels.size {
      are_joined(image, connectivity, pixel, other)
        == (value_at(runs, image.width, regions.of_run, other) == region)
    } by {
      regions_follow_paths(image, connectivity, runs, regions, pixel, other)
    }

    area_counts_pixels(
      runs, image.width, labels.size, regions.of_run, region, runs.size, labels.size,
    )
  }
}

pub proof fn areas_count_painted_labels(
  width: Int,
  runs: [Run],
  regions: Regions,
  labeling: Labeling,
  labels: [u32],
  areas: [Int],
) {
  require are_laid_out(runs, width, labels.size), regions.of_run.size == runs.size
  require labeling.is_in_order(), is_painted(labels, width, runs, regions, labeling)
  require areas.size == labeling.count
  require every region, label in labeling.of_region {
    label == 0 or areas[label - 1] == area_of(runs, regions.of_run, region, runs.size)
  }

  claim areas_count_pixels(labels, areas)

  prove every at, area in areas { area == labels.count(label => label == at + 1) } by {
    region = labeling.of_region.find_where(given => given == at + 1) else -1
    prove every pixel, label in labels {
      (label == at + 1) == (value_at(runs, width, regions.of_run, pixel) == region)
    }

    area_counts_pixels(runs, width, labels.size, regions.of_run, region, runs.size, labels.size)
  }

  areas_add_up(labels, areas)
}
