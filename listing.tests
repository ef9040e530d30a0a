// Tests the list of holes, through the call that a user makes.

import ./arguments { Options }
import ./blobs { Counts }
import ./calls { Buffers, FourOrEight, eight, found_in, found_in_image, four, stale_buffers }
import ./drawing {
  Drawing, Height, Percent, from_bits, noise, outer_ring_alone, picture, ring_in_ring, rings,
  three_holes, two_slots, washer,
}
import ./model
import ./output { Blob }
import ./stale { stale_hole }

fn Hole.center(self) -> (F64, F64) { (@center_x, @center_y) }

fn Hole.offset(self) -> (F64, F64) { (@offset_x, @offset_y) }

test "each of a part's holes is measured" {
  found = found_in(two_slots)
  expect found.parts.map(blob => (blob.area, blob.holes)) == [(20, 2)]

  dot = Hole {
    part: 1,
    area: 1,
    center_x: 1.0,
    center_y: 1.0,
    tilt: 0.0,
    elongation: 1.0,
    perimeter: 4,
    offset_x: -2.5,
    offset_y: 0.0,
    covered: 0,
  }

  slot = Hole { ..dot, area: 3, center_x: 4.0, elongation: 3.0, perimeter: 8, offset_x: 0.5 }
  expect found.holes == [dot, slot]
}

test "a small hole is left off the list, and nothing else changes" {
  (min_hole_area, missing) =
    each((Int.min_value(), 0), (0, 0), (2, 1), (3, 1), (4, 2), (Int.max_value(), 2))
  whole = found_in(two_slots)
  found = found_in(two_slots, eight, min_hole_area)
  expect found == Buffers { ..whole, holes: whole.holes[missing..] }
}

test "a table of no entries will do when there's nothing to list" {
  var buffers = stale_buffers(labels: 24, parts: 1, holes: 0)
  expect buffers.find_with_holes(two_slots.image(), eight, each(4, Int.max_value()))
    == Counts { parts: 1, holes: 0 }
}

test "holes are listed by part, and then in reading order" {
  expect found_in(three_holes).holes.map(hole => (hole.part, hole.area, hole.center()))
    == [(1, 1, (1.0, 1.0)), (1, 1, (1.0, 3.0)), (2, 1, (5.0, 1.0))]
}

test "a hole's offset is from the center of its own part" {
  expect found_in(three_holes).holes.map(hole => hole.offset())
    == [(0.0, -1.0), (0.0, 1.0), (0.0, 0.0)]
  expect found_in(picture("#### #.## ##.# ####")).holes.map(hole => hole.offset())
    == [(-0.5, -0.5), (0.5, 0.5)]
}

test "a bay isn't filled to find a part's center" {
  // Filled, the part has 13 pixels, whose x add up to 24, and whose y to 12.
  [hole] = found_in(picture("##### #.#.# ###.#")).holes else panic("there should be one hole")
  expect hole.offset() == (-11.0 / 13.0, 1.0 / 13.0)
}

test "running out of holes changes nothing, and says how many are needed" {
  var buffers = stale_buffers(labels: 35, parts: 2, holes: 2)
  expect buffers.find_with_holes(three_holes.image()) fails :out_of_holes(3)
  expect buffers == stale_buffers(labels: 35, parts: 2, holes: 2)
}

test "the number of holes that's needed counts only those to list" {
  drawing = picture("########## #.#..#...# ##########")
  var one = stale_buffers(labels: 30, parts: 1, holes: 1)
  expect one.find_with_holes(drawing.image(), eight, 2) fails :out_of_holes(2)
  expect one == stale_buffers(labels: 30, parts: 1, holes: 1)

  var two = stale_buffers(labels: 30, parts: 1, holes: 2)
  expect two.find_with_holes(drawing.image(), eight, 1) fails :out_of_holes(3)
  expect two.find_with_holes(drawing.image(), eight, 2) == Counts { parts: 1, holes: 2 }
  expect two.holes.map(hole => (hole.area, hole.offset())) == [(2, (-1.0, 0.0)), (3, (2.5, 0.0))]
}

test "any other refusal comes before running out of holes" {
  image = three_holes.image()
  taller = Drawing { ..three_holes, pixels: three_holes.pixels + List.filled(7, u8(0)), height: 6 }
  var buffers = stale_buffers(labels: 35, parts: 1, holes: 0)
  expect buffers.find_with_holes(image) fails :out_of_labels(2)
  expect buffers.find_with_holes(image, Options { ..four, connectivity: 6 }) fails :bad_connectivity
  expect buffers.find_with_holes(Image { ..image, width: -1 }) fails :bad_image(:bad_shape)
  expect buffers.find_with_holes(taller.image()) fails :labels_too_short
  expect buffers == stale_buffers(labels: 35, parts: 1, holes: 0)
}

test "spare entries of the holes' table are left alone" {
  spare = each(0, 2)
  var buffers = stale_buffers(labels: 35, parts: 2, holes: 3 + spare)
  expect buffers.find_with_holes(three_holes.image()) == Counts { parts: 2, holes: 3 }
  expect buffers.holes == found_in(three_holes).holes + List.filled(spare, stale_hole)
}

test "a hole takes in whatever lies in it" {
  [outer, inner] = found_in(ring_in_ring).holes else panic("there should be two holes")
  expect (outer.part, outer.area, outer.center()) == (1, 25, (3.0, 3.0))
  expect (outer.perimeter, outer.elongation, outer.offset()) == (20, 1.0, (0.0, 0.0))
  expect (inner.part, inner.area, inner.center()) == (2, 1, (3.0, 3.0))
  expect (outer.covered, inner.covered) == (8, 0)

  // The inner ring is first a speck, and then gone.
  expect found_in(ring_in_ring, Options { ..eight, min_area: 9 }).holes == [outer]
  expect found_in(outer_ring_alone).holes == [Hole { ..outer, covered: 0 }]
}

test "a speck in a bay covers no hole" {
  drawing = picture("""
    #############
    #...#...#...#
    #...#.#.#.#.#
    #...#...#...#
    #####...#####
    """)
  found = found_in(drawing, Options { ..eight, min_area: 2 })
  expect found.parts.map(blob => (blob.area, blob.filled_area)) == [(35, 53)]
  expect found.holes.map(hole => (hole.area, hole.covered)) == [(9, 0), (9, 1)]
}

test "debris that meets the wall at a corner is more of the part only if corners touch" {
  drawing = picture("""
    #####
    ##..#
    #.#.#
    #...#
    #####
    """)
  joined = found_in(drawing, eight)
  expect joined.parts.map(blob => (blob.area, blob.filled_area)) == [(18, 25)]
  expect joined.holes.map(hole => (hole.area, hole.perimeter, hole.covered)) == [(7, 16, 0)]

  loose = found_in(drawing, four)
  expect loose.parts.map(blob => (blob.area, blob.filled_area, blob.parent))
    == [(17, 25, 0), (1, 1, 1)]
  expect loose.holes.map(hole => (hole.area, hole.perimeter, hole.covered)) == [(8, 12, 1)]
}

test "a part keeps its parent in a hole that isn't listed" {
  found = found_in(ring_in_ring, eight, 26)
  expect found.holes == [] and found.parts[1].parent == 1
}

test "holes join at a corner only if the part's corners don't touch" {
  drawing = picture("#### #.## ##.# ####")
  expect found_in(drawing).holes.map(hole => hole.area) == [1, 1]

  [hole] = found_in(drawing, four).holes else panic("there should be one hole")
  expect (hole.area, hole.center(), hole.perimeter, hole.tilt) == (2, (1.5, 1.5), 8, 45.0)
  expect hole.elongation.to_fixed(4) == "2.6458" and hole.offset() == (0.0, 0.0)
}

test "a space that's open isn't listed" {
  expect found_in(picture(".#. #.# .#.")).holes.map(hole => hole.area) == [1]
  expect found_in(picture(".#. #.# .#."), four).holes == []
  expect found_in(picture("### #.. ###")).holes == []
  expect found_in(Drawing { pixels: [], width: 0, height: 0 }).holes == []
}

test "two parts don't make a hole between them" {
  drawing = picture("""
    ####.
    #...#
    #.#.#
    #...#
    .####
    """)
  apart = found_in(drawing, four)
  expect apart.parts.map(blob => (blob.area, blob.filled_area, blob.parent))
    == [(7, 7, 0), (7, 7, 0), (1, 1, 0)]
  expect apart.holes == []

  joined = found_in(drawing, eight)
  expect joined.parts.map(blob => (blob.area, blob.filled_area, blob.parent))
    == [(14, 23, 0), (1, 1, 1)]
  expect joined.holes.map(hole => (hole.area, hole.covered)) == [(9, 1)]
}

test "a row's padding doesn't shut a hole" {
  drawing = picture("##### #.#.# #####")
  expect found_in(drawing).parts.map(blob => (blob.area, blob.holes, blob.filled_area))
    == [(13, 2, 15)]

  found = found_in_image(Image { pixels: drawing.pixels[..14], width: 4, height: 3, stride: 5 })
  expect found.parts.map(blob => (blob.area, blob.holes, blob.filled_area)) == [(10, 1, 11)]
  expect found.holes.map(hole => (hole.center(), hole.offset()))
    == [((1.0, 1.0), (-4.0 / 11.0, 0.0))]
}

test "a washer's bore is found among pinholes, and reads the same with a speck in it" {
  var drawing = washer(50, 20, bore_x: 63)
  clean = found_in(drawing)
  expect clean.parts.map(blob => (blob.area, blob.center_x.to_fixed(2))) == [(6580, "59.43")]
  [bore] = clean.holes else panic("there should be one hole")
  expect (bore.area, bore.center(), bore.perimeter, bore.elongation)
    == (1245, (63.0, 60.0), 156, 1.0)
  expect (bore.offset(), bore.covered) == ((3.0, 0.0), 0)

  for (x, y) in [(20, 60), (60, 100), (63, 60)] { drawing.pixels[y * 121 + x] ^= 1 }
  dusty = found_in(drawing, Options { ..eight, min_area: 20 }, 20)
  expect dusty.parts.map(blob => blob.holes) == [3]
  expect dusty.holes == [Hole { ..bore, covered: 1 }]
}

// The bits of the six measurements that a hole shares with a part.
fn Hole.readings(self) -> (Int, Int, [u64; 4]) {
  (@area, @perimeter, [@center_x.bits(), @center_y.bits(), @tilt.bits(), @elongation.bits()])
}

fn Blob.readings(self) -> (Int, Int, [u64; 4]) {
  (@area, @perimeter, [@center_x.bits(), @center_y.bits(), @tilt.bits(), @elongation.bits()])
}

fn expect_holes_like_model(drawing: Drawing, options: Options, min_hole_area: Int) {
  found = found_in(drawing, options)
  expect found_in(drawing, options, min_hole_area)
    == Buffers { ..found, holes: found.holes.filter(hole => hole.area >= min_hole_area) }

  do_corners_touch = options.connectivity == 8
  var next = 0
  for at, region in model.kept_regions(drawing, do_corners_touch, options.min_area) {
    spaces = model.holes(region, do_corners_touch)
    expect found.parts[at].holes == spaces.size
    for space in spaces {
      hole = found.holes[next]
      next += 1
      expect hole.part == at + 1 and hole.covered == model.covered(space, drawing)

      (offset_x, offset_y) = model.offset(space, region, spaces)
      expect hole.offset_x.is_near(offset_x, 1e-9) and hole.offset_y.is_near(offset_y, 1e-9)
      expect found_in(model.alone(space, drawing)).parts.map(blob => blob.readings())
        == [hole.readings()]
    }
  }

  expect next == found.holes.size
}

test "the holes in every image of 12 pixels agree with the model" {
  (width, height) = each((3, 4), (4, 3))
  options = each(four, eight)
  for bits in 0..1 << 12 {
    expect_holes_like_model(from_bits(bits, width, height), options, 2)
  }
}

type Width = Int where 1 <= it <= 70

test "the holes in noise agree with the model" (
  seed: u64,
  width: Width,
  height: Height,
  percent: Percent,
  connectivity: FourOrEight,
  min_area: Int,
  min_hole_area: Int,
) {
  options = Options { connectivity, min_area }
  expect_holes_like_model(noise(seed, width, height, percent), options, min_hole_area)
}

// Holes are most tangled at about these densities, which generated numbers seldom have.
test "the holes in tangled noise agree with the model" (seed: u64) {
  for (connectivity, percent) in [(8, 48), (4, 66)] {
    expect_holes_like_model(noise(seed, 22, 18, percent), Options { connectivity, min_area: 3 }, 3)
  }
}

test "the holes in nested rings agree with the model" (seed: u64, connectivity: FourOrEight) {
  for min_area in [0, 60] {
    expect_holes_like_model(rings(seed, 26, 22), Options { connectivity, min_area }, 30)
  }
}

test "a part's holes read the same when it's alone, and are clear" (
  seed: u64,
  connectivity: FourOrEight,
) {
  (drawing, options) = (rings(seed, 26, 22), Options { connectivity, min_area: 1 })
  holes = found_in(drawing, options).holes
  for at, region in model.kept_regions(drawing, connectivity == 8, 1) {
    expect found_in(model.alone(region, drawing), options).holes
      == holes.filter(hole => hole.part == at + 1).map(hole => Hole { ..hole, part: 1, covered: 0 })
  }
}
