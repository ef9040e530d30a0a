// Gets the claims about the table from what each stage claims.

part of blobs

proof fn entry_is_right(scene: Scene, shape: Shape, tally: Tally, parent: u32) {
  spec owners = owners_of(scene.regions, scene.labeling)

  require scene.is_sound(), shape.width == scene.width, shape.height == scene.height
  require 1 <= shape.label <= scene.labeling.count, shape.labels.size == scene.width * scene.height
  require is_painted(shape.labels, scene.width, scene.runs, scene.regions, scene.labeling)
  require tally.is_sum_of(scene.runs, owners, shape.label, scene.runs.size)

  require tally.has_outline_of(
    scene.runs, scene.regions.contacts, owners, shape.label, scene.runs.size,
  )
  require tally.touches_edge
    == has_run_at_edge(scene.runs, owners, scene.width, scene.height, shape.label, scene.runs.size)

  claim describe(tally, parent).measures(shape, scene.connectivity)

  painted_shape_is_shown(scene, shape)
  shape_is_made_of_runs(scene, shape)
  center_is_right(tally, shape, scene.runs, owners)
  tilt_is_right(tally, shape, scene.runs, owners)
  sides_add_up(scene, shape)
  contacts_count_holes(scene, shape)
  edge_is_right(shape, scene.runs, owners)
}
