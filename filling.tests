// Tests the filled area, through the calls that a user makes.

import ./arguments { Options }
import ./calls { Buffers, eight, found_in, four }
import ./drawing { outer_ring_alone, picture, ring_in_ring, three_holes, two_slots, washer }

fn areas_of(found: Buffers) -> List<(Int, Int)> {
  found.parts.map(blob => (blob.area, blob.filled_area))
}

const ring_and_bar = picture("###.# #.#.# ###.#")

test "a ring is filled, and a solid part stays as it is" {
  expect areas_of(found_in(ring_and_bar)) == [(8, 9), (3, 3)]
}

test "a thin ring is a speck however much it surrounds" {
  expect found_in(ring_and_bar, Options { ..eight, min_area: 9 }).parts == []
}

test "a hole is filled whether or not it's listed" {
  expect areas_of(found_in(two_slots, eight, each(1, 3, 4))) == [(20, 24)]
}

test "each part is filled with its own holes" {
  expect areas_of(found_in(three_holes)) == [(13, 15), (8, 9)]
}

test "a wall that's joined at corners is only filled if corners touch" {
  expect areas_of(found_in(picture(".#. #.# .#."))) == [(4, 5)]
  expect areas_of(found_in(picture(".#. #.# .#."), four)) == List.filled(4, (1, 1))
}

test "holes that meet at a corner are filled with either connectivity" {
  expect areas_of(found_in(picture("#### #.## ##.# ####"), each(four, eight))) == [(14, 16)]
}

test "a bay isn't filled, and nor is a space that opens onto the image's edge" {
  expect areas_of(found_in(picture("### #.. ###"))) == [(7, 7)]

  beside_a_hole = each("##### #.#.# ###.#", "##### #.#.# ###.# .....")
  expect areas_of(found_in(picture(beside_a_hole))) == [(12, 13)]
}

test "what lies in a part's hole doesn't change its filled area" {
  expect areas_of(found_in(ring_in_ring)) == [(24, 49), (8, 9)]

  // The inner ring is first a speck, and then gone.
  expect areas_of(found_in(ring_in_ring, Options { ..eight, min_area: 9 })) == [(24, 49)]
  expect areas_of(found_in(outer_ring_alone)) == [(24, 49)]
}

test "washers of much the same area are told apart by their filled areas" {
  expect areas_of(found_in(washer(50, 30))) == [(5016, 7825)]
  expect areas_of(found_in(washer(41, 9))) == [(5000, 5249)]
}

test "pinholes don't change a washer's filled area" {
  var pitted = washer(50, 30)
  for (x, y) in [(20, 60), (60, 100)] { pitted.pixels[y * 121 + x] = 0 }
  expect found_in(pitted).parts.map(blob => (blob.area, blob.holes, blob.filled_area))
    == [(5014, 3, 7825)]
}
