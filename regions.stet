// Joins runs that touch into regions, by union-find.

import ./runs { Run }

// Which pixels touch.
pub type Connectivity =
  // Those that share a side.
  | four
  // Those that share a side or a corner.
  | eight

// Regions are numbered from 0, in the order of their first runs.
pub data Regions { count: Size, of_run: List<u32> }

// The runs have to be in reading order, with a gap between any two in the same row.
pub fn find_regions(runs: [Run], connectivity: Connectivity) -> Regions {
  number_trees(link_runs(runs, connectivity.reach()))
}

// How far past its ends a run touches the next row.
fn Connectivity.reach(self) -> Int {
  match self {
    :four => 0
    :eight => 1
  }
}

// Returns a forest with one tree for each region. Each run links to an earlier one, apart from the
// region's first, which is the root and links to itself.
fn link_runs(runs: [Run], reach: Int) -> List<u32> {
  var links = List<u32>(), first_above = 0
  links.reserve(runs.size)
  for at, run in runs {
    while is_passed(runs[first_above], run, reach) { first_above += 1 }

    var root = u32(at), above = first_above
    links.push(root)
    while is_reached(runs[above], run, reach) {
      root = merge(edit links, root, find_root(edit links, u32(above)))
      above += 1
    }
  }

  links
}

// Whether `upper` is too far up or to the left to touch `run`, or any run after it.
fn is_passed(upper: Run, run: Run, reach: Int) -> Bool {
  rows_apart = Int(run.y) - Int(upper.y)
  rows_apart > 1 or (rows_apart == 1 and Int(upper.end) + reach <= run.start)
}

// Whether `upper`, which hasn't been passed, touches `run` from above.
fn is_reached(upper: Run, run: Run, reach: Int) -> Bool {
  upper.y < run.y and upper.start < Int(run.end) + reach
}

// Halves the path as it goes, which keeps the trees shallow.
inline fn find_root(edit links: [u32], run: u32) -> u32 {
  var at = run
  while links[at] != at {
    links[at] = links[links[at]]
    at = links[at]
  }

  at
}

// Joins the trees of two roots, which may be the same, and returns the one that's still a root.
inline fn merge(edit links: [u32], a: u32, b: u32) -> u32 {
  links[max(a, b)] = min(a, b)
  min(a, b)
}

// Replaces each link with its tree's number. A link points back, to a run that already has one.
fn number_trees(take links: List<u32>) -> Regions {
  var count: Size = 0
  for at in 0..links.size {
    is_root = links[at] == at
    links[at] = if is_root { u32(count) } else { links[links[at]] }
    count += Int(is_root)
  }

  Regions { count, of_run: links }
}
