import ./drawing { picture }
import ./image { Bitmap }
import ./runs { find_runs }

// Takes all of a picture's foreground as one part.
fn interior_of(text: Str, connectivity: Connectivity) -> Interior {
  drawing = picture(text)
  find_interior(find_runs(Bitmap.of(drawing.image())), connectivity)
}

test "a span lies between two walls of one row" {
  rows = """
    .#..#.#.
    .######.
    """
  interior = interior_of(rows, :eight)
  expect interior.spans == [Run { y: 0, start: 2, end: 4 }, Run { y: 0, start: 5, end: 6 }]
  expect interior.left_walls == [0, 1]
}

test "a bay isn't a hole, whichever way it opens" {
  rows = each("#.# ###", "### #.#", "### #.# #.. ###", "### #.# ..# ###")
  expect interior_of(rows, each(Connectivity.all)).hole_areas.all(area => area == 0)
}

test "a space that leaks anywhere isn't a hole, and the one beside it still is" {
  rows = """
    #########
    #...#...#
    #.#.#.#.#
    ###.#####
    """
  expect interior_of(rows, each(Connectivity.all)).hole_areas == [0, 5]
}

test "a space leaks at a corner only if the part's corners don't touch" {
  ring = each(".## #.# ###", "##. #.# ###", "### #.# .##", "### #.# ##.")
  expect interior_of(ring, :eight).hole_areas == [1]
  expect interior_of(ring, :four).hole_areas == [0]
}

test "a solid part has no spaces" {
  expect interior_of(each("#", "## ##"), :eight).hole_areas == []
}

test "no walls make no spaces" { expect interior_of(".", :eight).hole_areas == [] }
