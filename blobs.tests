// Tests the labels, the parts' table and the refusals, through the calls that a user makes.

import ./calls { FourOrEight, eight, found_in, found_in_image, four, stale_buffers }
import ./drawing { Drawing, Height, Percent, from_bits, noise, picture, rings }
import ./labeling { no_label }
import ./model
import ./stale { stale_blob, stale_label }

test "specks are erased, and leave no gap in the labels" {
  drawing = picture("""
    #..##
    ....#
    ##...
    """)
  found = found_in(drawing, Options { ..eight, min_area: 2 })
  expect found.labels == [0, 0, 0, 1, 1, 0, 0, 0, 0, 1, 2, 2, 0, 0, 0]
  expect found.parts.map(blob => blob.area) == [3, 2]
}

test "a row's padding isn't part of the image" {
  image = Image { pixels: [1, 0, 9, 0, 0, 9, 0, 1], width: 2, height: 3, stride: 3 }
  expect found_in_image(image).labels == [1, 0, 0, 0, 0, 2]
}

test "running out of labels changes nothing, and says how many are needed" {
  drawing = picture("#.#.#")
  var buffers = stale_buffers(labels: 5, parts: 2)
  expect buffers.find(drawing.image()) fails :out_of_labels(3)
  expect buffers == stale_buffers(labels: 5, parts: 2)
}

test "specks, and arms that meet later, use up no labels" {
  drawing = picture("""
    #.#.#.#.#
    #####....
    """)
  var buffers = stale_buffers(labels: 18, parts: 1)
  expect buffers.find(drawing.image(), Options { ..eight, min_area: 2 }) == 1
}

test "spare entries are left alone" {
  drawing = picture("#.")
  var buffers = stale_buffers(labels: 3, parts: 2)
  expect buffers.find(drawing.image()) == 1
  expect buffers.labels == [1, 0, stale_label] and buffers.parts[1] == stale_blob
}

test "a buffer that's too short is refused" {
  image = Image { pixels: [1, 1, 1, 1], width: 2, height: 2, stride: 2 }
  var buffers = stale_buffers(labels: 3, parts: 1)
  expect buffers.find(image) fails :labels_too_short
  expect buffers.find(Image { ..image, height: 3 }) fails :bad_image(:pixels_too_short)
}

test "a bad connectivity is reported after a bad image, and before a short buffer" {
  options = Options { connectivity: 6, min_area: 1 }
  image = Image { pixels: [1, 0, 0, 1], width: 2, height: 2, stride: 2 }
  empty = Image { pixels: [], width: 0, height: 0, stride: 0 }
  negative = Image { ..image, width: -1 }
  var buffers = stale_buffers(labels: 3, parts: 0)
  expect buffers.find(negative, options) fails :bad_image(:bad_shape)
  expect buffers.find(empty, options) fails :bad_connectivity
  expect buffers.find(image, options) fails :bad_connectivity
}

test "an image with no pixels has no blobs" {
  expect found_in(Drawing { pixels: [], width: 0, height: 7 }).parts == []
}

fn only_blob(text: Str) -> Blob {
  [blob] = found_in(picture(text)).parts else panic("the picture should have one blob")
  blob
}

test "the center is the mean of the pixels' positions" {
  blob = only_blob("""
    ....
    .###
    .#..
    """)
  expect (blob.center_x, blob.center_y) == (1.75, 1.25)
}

test "tilt runs clockwise from level" {
  expect only_blob("###").tilt == 0.0
  expect only_blob("#. .#").tilt == 45.0
  expect only_blob("# #").tilt == 90.0
  expect only_blob(".# #.").tilt == -45.0
}

test "a part with no long axis has no tilt" {
  expect only_blob(each("#", "## ##", ".#. ### .#.")).tilt == 0.0
}

// Whether an elongation is within 0.01% of the exact one.
fn is_close(elongation: F64, exact: F64) -> Bool { elongation.is_near(exact, exact * 1e-4) }

test "a solid rectangle's elongation is its long side over its short one" {
  (level, upright) = (only_blob("###### ######"), only_blob("## ".repeat(6)))
  expect (level.elongation, level.tilt) == (3.0, 0.0)
  expect (upright.elongation, upright.tilt) == (3.0, 90.0)
  expect only_blob(each("#", "## ##")).elongation == 1.0
}

test "a slanted part's elongation is measured along its own axis" {
  expect is_close(only_blob("#. .#").elongation, F64(7).sqrt())
  expect is_close(only_blob("#. ##").elongation, (15.0 / 7.0).sqrt())

  (falling, rising) = (only_blob("#.. .#. ..#"), only_blob("..# .#. #.."))
  expect is_close(falling.elongation, F64(17).sqrt()) and falling.tilt == 45.0
  expect rising.elongation == falling.elongation and rising.tilt == -45.0
}

test "what lies in a part's hole doesn't change its elongation" {
  drawing = picture("""
    #######
    #.....#
    #.###.#
    #.....#
    #######
    """)
  [frame, bar] = found_in(drawing).parts else panic("the picture should have two blobs")
  expect is_close(frame.elongation, (67.0 / 37.0).sqrt())
  expect (bar.elongation, bar.parent) == (3.0, 1)
  expect only_blob("####### #.....# #.....# #.....# #######").elongation == frame.elongation
}

test "a disc's elongation warns that its tilt means nothing" {
  pixels =
    List.filled_by(101 * 101, at => u8((F64(at % 101) - 50.3).hypot(F64(at / 101) - 50.1) < 40.0))
  drawing = Drawing { pixels, width: 101, height: 101 }
  [disc] = found_in(drawing).parts else panic("the picture should have one blob")
  expect (disc.area, disc.tilt.to_fixed(2), disc.elongation.to_fixed(4))
    == (5025, "-10.51", "1.0009")
}

test "the perimeter goes around holes too" {
  blob = only_blob("""
    #####
    #.#.#
    #####
    """)
  expect (blob.perimeter, blob.holes) == (16 + 4 + 4, 2)
}

test "a wall holds at a corner only if corners touch" {
  ring = picture("""
    ##.
    #.#
    ###
    """)
  expect found_in(ring).parts[0].holes == 1
  expect found_in(ring, four).parts[0].holes == 0
}

test "a bay that opens onto the image's edge isn't a hole" {
  expect only_blob("#.# ###").holes == 0
}

test "each of the four edges is noticed" {
  drawing = picture("""
    ..#..
    .....
    #.#.#
    .....
    ..#..
    """)
  expect found_in(drawing).parts.map(blob => blob.touches_edge) == [true, true, false, true, true]
}

test "a part's parent is the innermost one around it" {
  drawing = picture("""
    ###########..
    #.........#..
    #.#####.#.#.#
    #.#...#...#..
    #.#.#.#.#.#..
    #.#...#...#..
    #.#####...#..
    #.........#..
    ###########..
    """)
  expect found_in(drawing).parts.map(blob => blob.parent) == [0, 1, 1, 0, 2, 1]
}

test "a part in another's bay isn't inside it, whichever way the bay opens" {
  drawing = picture("""
    #...#.#####.###
    #.#.#.#...#.#.#
    #...#.#.#.#.###
    #####.#...#....
    """)
  expect found_in(drawing).parts.map(blob => blob.parent) == [0, 0, 0, 0, 0]
}

test "a ring that's a speck isn't a parent, and what's in it belongs to the part further out" {
  // These are squares within squares: a wall of 56 pixels, a wall of 40, and a block of 49.
  pixels =
    List.filled_by(15 * 15, at => u8(max((at % 15 - 7).abs(), (at / 15 - 7).abs()) is not 4 | 6))
  drawing = Drawing { pixels, width: 15, height: 15 }
  expect found_in(drawing).parts.map(blob => blob.parent) == [0, 1, 2]

  parts = found_in(drawing, Options { ..eight, min_area: 41 }).parts
  expect parts.map(blob => (blob.area, blob.parent)) == [(56, 0), (49, 1)]
}

fn expect_parts_like_model(drawing: Drawing, options: Options) {
  found = found_in(drawing, options)
  do_corners_touch = options.connectivity == 8
  regions = model.kept_regions(drawing, do_corners_touch, options.min_area)
  expect found.labels == model.labels(drawing, regions)
  expect found.parts.map(blob => blob.parent) == model.parents(regions, do_corners_touch)
  for at, region in regions {
    (blob, holes) = (found.parts[at], model.holes(region, do_corners_touch))
    expect blob.area == region.size
    expect (blob.center_x, blob.center_y) == model.center(region)
    expect -90.0 <= blob.tilt <= 90.0 and model.is_long_axis(region, blob.tilt)
    expect blob.elongation >= 1.0 and is_close(blob.elongation, model.elongation(region))
    expect blob.perimeter == model.perimeter(region)
    expect blob.holes == holes.size
    expect blob.touches_edge == model.touches_edge(region, drawing)
    expect blob.filled_area == model.filled_area(region, holes)
  }
}

test "every image of 12 pixels agrees with the model" {
  (width, height) = each((3, 4), (4, 3))
  options = Options { connectivity: each(4, 8), min_area: 0 }
  for bits in 0..1 << 12 {
    expect_parts_like_model(from_bits(bits, width, height), options)
  }
}

// Some rows are longer than two of the blocks of 64 pixels in which they're read.
type Width = Int where 1 <= it <= 140

test "noise agrees with the model" (
  seed: u64,
  width: Width,
  height: Height,
  percent: Percent,
  connectivity: FourOrEight,
  min_area: Int,
) {
  expect_parts_like_model(noise(seed, width, height, percent), Options { connectivity, min_area })
}

// Regions are most tangled at about these densities, which generated numbers seldom have.
test "tangled noise agrees with the model" (seed: u64) {
  for (connectivity, percent) in [(8, 42), (4, 60)] {
    expect_parts_like_model(noise(seed, 24, 20, percent), Options { connectivity, min_area: 3 })
  }
}

// Noise hardly ever nests one part in another.
test "nested rings agree with the model" (seed: u64, connectivity: FourOrEight) {
  drawing = rings(seed, 26, 22)
  for min_area in [0, 2, 60] {
    expect_parts_like_model(drawing, Options { connectivity, min_area })
  }
}

test "the rings that are generated do nest, several deep" {
  deep = List.filled_by(20, seed => rings(u64(seed), 26, 22)).count(drawing => {
    parts = found_in(drawing).parts
    parts.any(blob => blob.parent != no_label and parts[blob.parent - 1].parent != no_label)
  })

  expect deep >= 4
}
