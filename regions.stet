// Joins runs that touch into regions, by union-find.

import ./runs { Run }

// Which pixels touch.
pub type Connectivity =
  // Those that share a side.
  | four
  // Those that share a side or a corner.
  | eight

// How a run meets the row above: the number of runs that it touches there, and the number of its
// pixels that have one of theirs directly above.
pub data Contact { runs: u32, pixels: u32 }

// Regions are numbered from 0, in the order of their first runs. Each list has an item for each
// run.
pub data Regions { count: Size, of_run: List<u32>, contacts: List<Contact> }

// The runs have to be in reading order, with a gap between any two in the same row.
pub fn find_regions(runs: [Run], connectivity: Connectivity) -> Regions {
  var (links, contacts) = link_runs(runs, connectivity.reach())
  count = number_trees(edit links)
  Regions { count, of_run: links, contacts }
}

// How far past its ends a run touches the next row.
fn Connectivity.reach(self) -> Int {
  match self {
    :four => 0
    :eight => 1
  }
}

// Returns a forest with one tree for each region. Each run links to an earlier one, apart from the
// region's first, which is the root and links to itself.
fn link_runs(runs: [Run], reach: Int) -> (List<u32>, List<Contact>) {
  var links = List<u32>(), contacts = List<Contact>(), first_above = 0
  links.reserve(runs.size)
  contacts.reserve(runs.size)
  for at, run in runs {
    while is_passed(runs[first_above], run, reach) { first_above += 1 }

    var root = u32(at), above = first_above, pixels: u32 = 0
    links.push(root)
    while is_reached(runs[above], run, reach) {
      root = merge(edit links, root, find_root(edit links, u32(above)))
      pixels += min(runs[above].end, run.end) - max(runs[above].start, run.start)
      above += 1
    }

    contacts.push(Contact { runs: u32(above - first_above), pixels })
  }

  (links, contacts)
}

// Whether `upper` is too far up or to the left to touch `run`, or any run after it.
fn is_passed(upper: Run, run: Run, reach: Int) -> Bool {
  rows_apart = Int(run.y) - Int(upper.y)
  rows_apart > 1 or (rows_apart == 1 and Int(upper.end) + reach <= run.start)
}

// Whether `upper`, which hasn't been passed, touches `run` from above.
fn is_reached(upper: Run, run: Run, reach: Int) -> Bool {
  upper.y < run.y and upper.start < Int(run.end) + reach
}

// Halves the path as it goes, which keeps the trees shallow.
inline fn find_root(edit links: [u32], run: u32) -> u32 {
  var at = run
  while links[at] != at {
    links[at] = links[links[at]]
    at = links[at]
  }

  at
}

// Joins the trees of two roots, which may be the same, and returns the one that's still a root.
inline fn merge(edit links: [u32], a: u32, b: u32) -> u32 {
  links[max(a, b)] = min(a, b)
  min(a, b)
}

// Replaces each link with its tree's number, and returns how many trees there are. A link points
// back, to a run that already has its number.
fn number_trees(edit links: [u32]) -> Size {
  var count: Size = 0
  for at in 0..links.size {
    is_root = links[at] == at
    links[at] = if is_root { u32(count) } else { links[links[at]] }
    count += Int(is_root)
  }

  count
}
