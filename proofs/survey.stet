// Shows that if no blob has a hole, then none has a parent, and filling changes no area.

part of survey

pub spec fn is_tallied(scene: Scene, tallies: [Tally]) -> Bool {
  Scene { width, height, runs, regions, labeling, .. } = scene
  tallies.size == labeling.count
    and are_tallies_of(tallies, width, height, runs, regions, labeling, runs.size)
}

proof fn nothing_is_enclosed(scene: Scene, tallies: [Tally]) {
  require scene.is_sound(),
    is_tallied(scene, tallies),
    every tally in tallies { tally.holes() <= 0 }
  claim every region in 0..scene.regions.count { is_around_region(scene, 0, region) }

  prove every label in 1..scene.labeling.count + 1 {
    shape_in(scene, label).holes(scene.connectivity) <= 0
  } by {
    shape_is_shown(scene, label)
    contacts_count_holes(scene, shape_in(scene, label))
  }

  prove every region in 0..scene.regions.count { is_around_region(scene, 0, region) } by {
    no_holes_no_parents(scene, region)
  }
}

proof fn nothing_is_filled(scene: Scene, tallies: [Tally]) {
  require scene.is_sound(), is_tallied(scene, tallies)
  require every tally in tallies { tally.holes() <= 0 }
  claim every at, tally in tallies { tally.area == filled_area_in(scene, at + 1) } by {
    shape = shape_in(scene, at + 1)
    shape_is_shown(scene, at + 1)
    spread_is_right(tally, shape, scene.runs, owners_of(scene.regions, scene.labeling))
    contacts_count_holes(scene, shape)
    no_holes_nothing_to_fill(shape, scene.connectivity)
  }
}
