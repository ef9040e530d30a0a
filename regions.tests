import ./drawing { picture }
import ./image { Bitmap }
import ./runs { find_runs }

fn regions_of(text: Str, connectivity: Connectivity) -> Regions {
  drawing = picture(text)
  find_regions(find_runs(Bitmap.of(drawing.image())), connectivity)
}

test "a corner joins runs only with eight neighbors" {
  zigzag = """
    #.#
    .#.
    """
  expect regions_of(zigzag, :four) is Regions { count: 3, of_run: [0, 1, 2], .. }
  expect regions_of(zigzag, :eight) is Regions { count: 1, of_run: [0, 0, 0], .. }
}

test "arms that meet lower down are one region, and leave no gap in the numbers" {
  fork = """
    #.#.#.#
    #.###..
    ###....
    """
  expect regions_of(fork, each(Connectivity.all))
    is Regions { count: 2, of_run: [0, 0, 0, 1, 0, 0, 0], .. }
}

test "nothing joins across an empty row, or around the image's edge" {
  apart = """
    ..#
    #..
    ...
    #..
    """
  expect regions_of(apart, each(Connectivity.all)).count == 3
}

test "an empty image has no regions" {
  expect regions_of("...", :eight) == Regions { count: 0, of_run: [], contacts: [] }
}

test "a contact at a corner counts the run, and none of its pixels" {
  bridge = """
    #.##.
    .####
    """
  expect regions_of(bridge, :four).contacts[2] == Contact { runs: 1, pixels: 2 }
  expect regions_of(bridge, :eight).contacts[2] == Contact { runs: 2, pixels: 2 }
}
