// Shows that if no blob has a hole, then none has a parent, and filling changes no area.

part of survey

pub spec fn is_tallied(foreground: Foreground, tallies: [Tally]) -> Bool {
  Foreground { width, height, runs, regions, labeling, .. } = foreground
  tallies.size == labeling.count
    and are_tallies_of(tallies, width, height, runs, regions, labeling, runs.size)
}

proof fn nothing_is_enclosed(foreground: Foreground, tallies: [Tally]) {
  require foreground.is_sound(),
    is_tallied(foreground, tallies),
    every tally in tallies { tally.holes() <= 0 }
  claim every region in 0..foreground.regions.count { is_around_region(foreground, 0, region) }

  prove every label in 1..foreground.labeling.count + 1 {
    shape_in(foreground, label).holes(foreground.connectivity) <= 0
  } by {
    shape_is_shown(foreground, label)
    contacts_count_holes(foreground, shape_in(foreground, label))
  }

  prove every region in 0..foreground.regions.count { is_around_region(foreground, 0, region) } by {
    no_holes_no_parents(foreground, region)
  }
}

proof fn nothing_is_filled(foreground: Foreground, tallies: [Tally]) {
  require foreground.is_sound(), is_tallied(foreground, tallies)
  require every tally in tallies { tally.holes() <= 0 }
  claim every at, tally in tallies { tally.area == filled_area_in(foreground, at + 1) } by {
    shape = shape_in(foreground, at + 1)
    shape_is_shown(foreground, at + 1)
    spread_is_right(
      tally,
      shape,
      foreground.runs,
      owners_of(foreground.regions, foreground.labeling),
    )
    contacts_count_holes(foreground, shape)
    no_holes_nothing_to_fill(shape, foreground.connectivity)
  }
}
