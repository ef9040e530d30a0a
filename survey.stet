// What a call finds out about an image before it writes anything.

import ./filling { are_filled_areas }
import ./hole_rules { LabeledImage }
import ./image { Bitmap, Image, max_pixels }
import ./labeling { Labeling, no_label, painting }
import ./measure { Tally, are_tallies_of }
import ./proofs/areas { area_of }
import ./proofs/layout { are_laid_out, run_at }
import ./proofs/parents { are_parents }
import ./proofs/scene { Scene, scene_of }
import ./rules { are_right_labels }
import ./regions { Connectivity, Regions }
import ./runs { Run, cover_foreground }

// There's a tally, a parent and a filled area for each label, in order.
pub data Survey {
  bitmap: Bitmap,
  connectivity: Connectivity,
  runs: List<Run>,
  regions: Regions,
  labeling: Labeling,
  tallies: List<Tally>,
  parents: List<u32>,
  filled_areas: List<Int>,
}

pub spec fn Survey.scene(self) -> Scene {
  scene_of(@bitmap, @connectivity, @runs, @regions, @labeling)
}

// The labels that a call writes, or would write if its tables had room.
pub spec fn Survey.labels(self) -> List<u32> {
  painting(@bitmap.width * @bitmap.height, @bitmap.width, @runs, @regions, @labeling)
}

pub spec fn Survey.labeled_image(self) -> LabeledImage {
  opaque
  (width, height) = (@bitmap.width, @bitmap.height)
  foreground = range_list(0, width * height).map(pixel => run_at(@runs, width, pixel) >= 0)
  LabeledImage { width, height, connectivity: @connectivity, foreground, labels: @labels() }
}

// Whether each stage's findings follow from those before it.
pub spec fn Survey.is_sound(self) -> Bool {
  @scene().is_sound()
    and @runs.size <= max_pixels
    and are_laid_out(@runs, @bitmap.width, @bitmap.width * @bitmap.height)
    and @tallies.size == @labeling.count
    and are_tallies_of(
      @tallies, @bitmap.width, @bitmap.height, @runs, @regions, @labeling, @runs.size,
    )
    and (every region, label in @labeling.of_region {
      label == no_label
        or @tallies[label - 1].area == area_of(@runs, @regions.of_run, region, @runs.size)
    })
    and are_filled_areas(@scene(), @filled_areas)
    and @parents.size == @labeling.count
    and are_parents(@scene(), @parents)
    and every at, parent in @parents { parent <= at }
}

pub spec fn Survey.is_of(self, image: Image, connectivity: Connectivity, min_area: Int) -> Bool {
  @bitmap.is_of(image)
    and @connectivity == connectivity
    and cover_foreground(@runs, @bitmap)
    and are_right_labels(image, connectivity, min_area, @labels(), @labeling.count)
}
