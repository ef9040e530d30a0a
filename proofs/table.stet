// Gets the claims about the table from what each stage claims.

part of blobs

// This is what `tally_blobs` claims.
spec fn are_tallies_of(tallies: [Tally], scene: Scene) -> Bool {
  (runs, owners) = (scene.runs, owners_of(scene.regions, scene.labeling))
  tallies.size == scene.labeling.count and every at, tally in tallies {
    tally.is_sum_of(runs, owners, at + 1, runs.size)
      and tally.has_outline_of(runs, scene.regions.contacts, owners, at + 1, runs.size)
      and tally.touches_edge
        == has_run_at_edge(runs, owners, scene.width, scene.height, at + 1, runs.size)
  }
}

spec fn is_painting_of(labels: [u32], image: Image, scene: Scene) -> Bool {
  image.width == scene.width and image.height == scene.height and labels == painting(scene)
}

proof fn entry_is_right(
  image: Image,
  scene: Scene,
  labels: [u32],
  tallies: [Tally],
  at: Int,
  parent: u32,
) {
  require scene.is_sound(), is_painting_of(labels, image, scene)
  require are_tallies_of(tallies, scene), 0 <= at < tallies.size
  claim describe(tallies[at], parent).measures(shape_of(image, labels, at + 1), scene.connectivity)

  (shape, owners) = (shape_in(scene, at + 1), owners_of(scene.regions, scene.labeling))
  unfold shape_in(scene, at + 1)
  prove shape == shape_of(image, labels, at + 1)
  shape_is_shown(scene, at + 1)
  shape_is_made_of_runs(scene, shape)
  center_is_right(tallies[at], shape, scene.runs, owners)
  tilt_is_right(tallies[at], shape, scene.runs, owners)
  sides_add_up(scene, shape)
  contacts_count_holes(scene, shape)
  edge_is_right(shape, scene.runs, owners)
}

proof fn nothing_is_enclosed(scene: Scene, tallies: [Tally]) {
  require scene.is_sound(),
    are_tallies_of(tallies, scene),
    every tally in tallies { tally.holes() <= 0 }
  claim every region in 0..scene.regions.count { is_around_region(scene, 0, region) }

  prove every label in 1..scene.labeling.count + 1 {
    shape_in(scene, label).holes(scene.connectivity) <= 0
  } by {
    shape_is_shown(scene, label)
    contacts_count_holes(scene, shape_in(scene, label))
    prove tallies[label - 1].holes() <= 0
  }

  prove every region in 0..scene.regions.count { is_around_region(scene, 0, region) } by {
    no_holes_no_parents(scene, region)
  }
}

proof fn parent_is_right(image: Image, scene: Scene, labels: [u32], parents: [u32], at: Int) {
  spec count = scene.labeling.count

  require scene.is_sound(), is_painting_of(labels, image, scene)
  require are_parents(scene, parents), parents.size == count, 0 <= at < count

  claim is_parent(
    image,
    scene.connectivity,
    labels,
    count,
    shape_of(image, labels, at + 1),
    parents[at],
  )

  prove every label in 0..count + 1 {
    shape_in(scene, label) == shape_of(image, labels, label)
  } by {
    unfold shape_in(scene, label)
  }

  first = scene.first_pixel(at + 1)
  shape_is_shown(scene, at + 1)
  shape_has_a_start(scene, shape_in(scene, at + 1))
  prove is_around_region(scene, parents[at], scene.region_at(first.x, first.y))
  unfold is_around_region(scene, parents[at], scene.region_at(first.x, first.y))
  prove is_innermost(scene, parents[at], first)
  prove every label in 1..count + 1 {
    shape_in(scene, label).encloses(scene.connectivity, shape_in(scene, at + 1))
      == shape_in(scene, label).shuts_in(scene.connectivity, first.x, first.y)
  } by {
    one_pixel_encloses_all(scene, label, at + 1, first)
  }
}
