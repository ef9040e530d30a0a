// Gathers what the first stages find, and relates it to the shapes that the labels make.

import ../image { Image }
import ../labeling { Labeling, is_painted }
import ../regions { Connectivity, Regions, are_contacts_of, are_numbered_in_order }
import ../runs { Run, are_in_order }
import ../shapes { Shape }
import ./layout { has_pixel, pixel_has_position, run_at, value_at }
import ./points { region_over, run_over }
import ./totals { is_made_of }

pub spec data Scene {
  width: Int,
  height: Int,
  connectivity: Connectivity,
  runs: List<Run>,
  regions: Regions,
  labeling: Labeling,
}

pub spec fn Scene.is_sound(self) -> Bool {
  @width >= 0
    and @height >= 0
    and are_in_order(@runs)
    and (every run in @runs { run.end <= @width and run.y < @height })
    and @regions.follow_touches(@runs, @connectivity.reach())
    and @regions.contacts.size == @runs.size
    and are_contacts_of(@regions.contacts, @runs, @connectivity.reach())
    and are_numbered_in_order(@regions.of_run, @regions.count)
    and @labeling.is_in_order()
    and @labeling.of_region.size == @regions.count
}

pub spec fn Scene.region_at(self, x: Int, y: Int) -> Int { region_over(@runs, @regions, x, y) }

pub spec fn Scene.label_at(self, x: Int, y: Int) -> Int { @labeling.label_of(@region_at(x, y)) }

// The label of each run.
pub spec fn owners_of(regions: Regions, labeling: Labeling) -> List<u32> {
  regions.of_run.map(region => labeling.label_of(region))
}

// Whether a shape is just the pixels that have its label in the scene.
pub spec fn Scene.shows(self, shape: Shape) -> Bool {
  shape.width == @width
    and shape.height == @height
    and 1 <= shape.label <= @labeling.count
    and every y in 0..@height {
      every x in 0..@width { shape.has(x, y) == (@label_at(x, y) == shape.label) }
    }
}

pub proof fn painted_shape_is_shown(scene: Scene, shape: Shape) {
  require scene.is_sound(), shape.width == scene.width, shape.height == scene.height
  require 1 <= shape.label <= scene.labeling.count, shape.labels.size == scene.width * scene.height
  require is_painted(shape.labels, scene.width, scene.runs, scene.regions, scene.labeling)
  claim scene.shows(shape)

  prove every y in 0..scene.height {
    every x in 0..scene.width { shape.has(x, y) == (scene.label_at(x, y) == shape.label) }
  } by {
    pixel = y * scene.width + x
    prove 0 <= pixel < shape.labels.size
    prove every run in scene.runs { has_pixel(run, scene.width, pixel) == run.covers(x, y) } by {
      pixel_has_position(run, scene.width, pixel)
    }

    prove run_at(scene.runs, scene.width, pixel) == run_over(scene.runs, x, y)
    unfold shape.has(x, y)
  }
}

pub proof fn shape_is_made_of_runs(scene: Scene, shape: Shape) {
  require scene.is_sound(), scene.shows(shape)
  claim is_made_of(shape, scene.runs, owners_of(scene.regions, scene.labeling))
}
