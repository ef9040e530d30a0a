// Shows that the list has an entry for each hole that's large enough, in order, and no others.

part of listing

// The holes of the first `parts` parts are listed. If none is too small, each part has them all.
pub spec fn has_listed(survey: Survey, parts: Int, min_hole_area: Int, holes: [Hole]) -> Bool {
  opaque
  survey.labeled_image().is_listing(parts, min_hole_area, holes)
    and (every hole in holes { hole.part <= parts })
    and (min_hole_area > 1 or every label in 1..parts + 1 {
      holes.count(hole => hole.part == label)
        == shape_in(survey.foreground(), label).holes(survey.connectivity)
    })
}

proof fn nothing_is_listed_at_first(survey: Survey, min_hole_area: Int) {
  claim has_listed(survey, 0, min_hole_area, [])
}

spec fn are_entries(labeled: LabeledImage, holes: [Hole], names: [HoleName]) -> Bool {
  names.size == holes.size and every at, hole in holes { labeled.is_entry(hole, names[at]) }
}

proof fn names_make_a_listing(
  labeled: LabeledImage,
  parts: Int,
  min_hole_area: Int,
  holes: [Hole],
  list: HoleNames,
) {
  require labeled.has_holes(parts, min_hole_area, list.names),
    are_entries(labeled, holes, list.names)
  claim labeled.is_listing(parts, min_hole_area, holes)
}

// Whether these name, in order, each of one part's holes that's large enough.
spec fn are_names_in(
  labeled: LabeledImage,
  part: Int,
  min_hole_area: Int,
  names: [HoleName],
) -> Bool {
  (every name: HoleName {
    names.has(name) == (name.part == part and labeled.has_hole(name, min_hole_area))
  })
    and every later in 0..names.size {
      every earlier in 0..later { names[earlier].is_before(names[later]) }
    }
}

proof fn one_more_part(
  survey: Survey,
  part: Int,
  min_hole_area: Int,
  earlier: [Hole],
  added: [Hole],
  names: [HoleName],
) {
  spec labeled = survey.labeled_image()

  require part >= 1, has_listed(survey, part - 1, min_hole_area, earlier)
  require are_names_in(labeled, part, min_hole_area, names), are_entries(labeled, added, names)
  require min_hole_area > 1
    or added.size == shape_in(survey.foreground(), part).holes(survey.connectivity)

  claim has_listed(survey, part, min_hole_area, earlier + added)

  prove every at, name in names {
    names.has(name) and name.part == part and added[at].part == part
  }

  prove every list: HoleNames {
    if labeled.has_holes(part - 1, min_hole_area, list.names)
        and are_entries(labeled, earlier, list.names) {
      labeled.is_listing(part, min_hole_area, earlier + added)
    }
  } by {
    prove every name in list.names { list.names.has(name) and name.part < part }
    names_make_a_listing(labeled, part, min_hole_area, earlier + added, HoleNames {
      names: list.names + names,
    })
  }

  prove labeled.is_listing(part, min_hole_area, earlier + added)
  prove every label in 1..part + 1 {
    (earlier + added).count(hole => hole.part == label)
      == if label == part { added.size } else { earlier.count(hole => hole.part == label) }
  } by {
    count_join(earlier, added, hole => hole.part == label)
  }
}

proof fn solid_part_adds_nothing(survey: Survey, part: Int, min_hole_area: Int, holes: [Hole]) {
  require survey.is_sound(), 1 <= part <= survey.labeling.count
  require are_own_runs(survey, part, [], survey.runs.size)
  require has_listed(survey, part - 1, min_hole_area, holes)
  claim has_listed(survey, part, min_hole_area, holes)

  (foreground, shape) = (survey.foreground(), shape_in(survey.foreground(), part))
  shape_is_shown(foreground, part)
  shape_has_a_start(foreground, shape)
  contacts_count_holes(foreground, shape)
  prove survey.tallies[part - 1].holes() <= 0

  prove shape.holes(survey.connectivity) == survey.tallies[part - 1].holes()
  prove every name: HoleName {
    if name.part == part { not survey.labeled_image().has_hole(name, min_hole_area) }
  } by {
    what_is_shut_in_is_in_a_hole(Sweep { shape, connectivity: survey.connectivity }, name.first)
  }

  one_more_part(survey, part, min_hole_area, holes, [], [])
}

proof fn part_is_listed(part_holes: PartHoles, earlier: [Hole], holes: [Hole]) {
  spec labeled = part_holes.survey.labeled_image()
  spec chosen = part_holes.chosen

  require part_holes.is_sound(),
    has_listed(part_holes.survey, part_holes.part - 1, chosen.min_hole_area, earlier)
  require holes.size == earlier.size + chosen.hole_labeling.count,
    identical(holes[..earlier.size], earlier)
  require every index in 0..chosen.hole_labeling.count {
    labeled.is_entry(holes[earlier.size + index], part_holes.name(index + 1))
  }

  claim has_listed(part_holes.survey, part_holes.part, chosen.min_hole_area, holes)

  names = range_list(0, chosen.hole_labeling.count).map(index => part_holes.name(index + 1))
  prove every at, name in names { labeled.has_hole(name, chosen.min_hole_area) } by {
    each_label_is_a_hole(chosen, at + 1)
  }

  prove every name: HoleName {
    if name.part == part_holes.part and labeled.has_hole(name, chosen.min_hole_area) {
      names.has(name)
    }
  } by {
    each_hole_has_a_label(chosen, name.first)
    prove names[chosen.foreground().label_at(name.first.x, name.first.y) - 1] == name
  }

  prove every later in 0..names.size {
    every sooner in 0..later { names[sooner].is_before(names[later]) }
  } by {
    labels_are_in_reading_order(chosen.foreground(), sooner + 1, later + 1)
  }

  if chosen.min_hole_area <= 1 { labels_count_the_holes(chosen) }
  one_more_part(
    part_holes.survey,
    part_holes.part,
    chosen.min_hole_area,
    earlier,
    holes[earlier.size..],
    names,
  )
}

// A survey's list is the list of the caller's image.
pub proof fn listing_is_right(
  image: Image,
  min_area: Int,
  survey: Survey,
  min_hole_area: Int,
  holes: [Hole],
) {
  spec labeled = labeled_image(image, survey.connectivity, survey.labels())
  spec parts = survey.labeling.count

  require survey.is_sound(), survey.is_of(image, survey.connectivity, min_area)
  require has_listed(survey, parts, min_hole_area, holes)

  claim labeled.is_listing(parts, min_hole_area, holes)
  claim min_hole_area > 1 or every label in 1..parts + 1 {
    holes.count(hole => hole.part == label)
      == shape_of(image, survey.labels(), label).holes(survey.connectivity)
  }

  if parts == 0 {
    // An image with no pixels needn't have its bitmap's sides.
    prove every list: HoleNames {
      if survey.labeled_image().has_holes(0, min_hole_area, list.names) { list.names.size == 0 }
    }
  } else {
    whole.runs_are_the_foreground(image, survey.bitmap, survey.runs)
    prove labeled.foreground == survey.labeled_image().foreground
  }
}

// The number that comes with `out_of_holes` is the size of that list.
pub proof fn hole_count_is_right(
  image: Image,
  min_area: Int,
  survey: Survey,
  max_parts: Int,
  min_hole_area: Int,
  holes: [Hole],
) {
  spec labeled = labeled_image(image, survey.connectivity, survey.labels())
  spec parts = survey.labeling.count

  require survey.is_of(image, survey.connectivity, min_area), parts <= max_parts
  require labeled.is_listing(parts, min_hole_area, holes)

  claim has_hole_count(image, survey.connectivity, min_area, max_parts, min_hole_area, holes.size)

  prove every list: HoleNames {
    if labeled.has_holes(parts, min_hole_area, list.names) {
      has_hole_count(
        image, survey.connectivity, min_area, max_parts, min_hole_area, list.names.size,
      )
    }
  } by {
    answer = Answer { labels: survey.labels(), parts, names: list.names }
    prove labeled_image(image, survey.connectivity, answer.labels)
      .has_holes(answer.parts, min_hole_area, answer.names)
  }
}
