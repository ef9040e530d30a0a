// Joins runs that touch into regions, by union-find.

part proofs/regions

import ./proofs/contacts { contact_is_right, is_contact_of }
import ./runs { Run, are_in_order }

// Which pixels touch.
pub type Connectivity =
  // Those that share a side.
  | four
  // Those that share a side or a corner.
  | eight

// The trade names a connectivity by the number of neighbors that a pixel touches.
pub fn Connectivity.of(number: Int) -> Connectivity? {
  match number {
    4 => :four
    8 => :eight
    else => none
  }
}

// How a run meets the row above: the number of runs that it touches there, and the number of its
// pixels that have one of theirs directly above.
pub data Contact { runs: u32, pixels: u32 }

// Regions are numbered from 0, in the order of their first runs. Each list has an item for each
// run.
pub data Regions { count: Size, of_run: List<u32>, contacts: List<Contact> }

pub spec fn Regions.number_each_of(self, runs: [Run]) -> Bool {
  @of_run.size == runs.size and every region in @of_run { region < @count }
}

// Whether `upper` touches `lower` from the row above.
pub spec fn rests_on(upper: Run, lower: Run, reach: Int) -> Bool {
  upper.y + 1 == lower.y and upper.start < lower.end + reach and lower.start < upper.end + reach
}

// Each contact is right for the run that has its index.
pub spec fn are_contacts_of(contacts: [Contact], runs: [Run], reach: Int) -> Bool {
  contacts.size <= runs.size
    and every at, contact in contacts { is_contact_of(contact, runs, runs[at], reach) }
}

// A way to put each run on one of two sides.
pub spec data Split { is_left: List<Bool> }

pub spec fn Split.parts_no_touching(self, runs: [Run], reach: Int) -> Bool {
  @is_left.size == runs.size and every lower in 0..runs.size {
    every upper in 0..lower {
      if rests_on(runs[upper], runs[lower], reach) { @is_left[upper] == @is_left[lower] }
    }
  }
}

// Runs that touch are in one region. Runs that can be split apart without parting any that touch
// are in different ones.
pub spec fn Regions.follow_touches(self, runs: [Run], reach: Int) -> Bool {
  @of_run.size == runs.size
    and (every lower in 0..runs.size {
      every upper in 0..lower {
        if rests_on(runs[upper], runs[lower], reach) { @of_run[upper] == @of_run[lower] }
      }
    })
    and every split: Split {
      if split.parts_no_touching(runs, reach) {
        every a in 0..runs.size {
          every b in 0..runs.size {
            if @of_run[a] == @of_run[b] { split.is_left[a] == split.is_left[b] }
          }
        }
      }
    }
}

pub spec fn appears_before(numbers: [u32], number: Int, limit: Int) -> Bool {
  any at in 0..limit { numbers[at] == number }
}

// The numbers below `count` all appear, each only after those below it, and no others do.
pub spec fn are_numbered_in_order(numbers: [u32], count: Int) -> Bool {
  (every number in 0..count { appears_before(numbers, number, numbers.size) })
    and every at in 0..numbers.size {
      numbers[at] < count and every lower in 0..numbers[at] { appears_before(numbers, lower, at) }
    }
}

// The numbers before `limit` are exactly those below `count`.
pub spec fn are_first_met(numbers: [u32], limit: Int, count: Int) -> Bool {
  0 <= limit <= numbers.size
    and (every at in 0..limit { numbers[at] < count })
    and (count == 0 or appears_before(numbers, count - 1, limit))
}

pub fn find_regions(runs: [Run], connectivity: Connectivity) -> Regions {
  proved require are_in_order(runs), runs.size <= 1 << 32
  claim result.count <= runs.size and result.contacts.size == runs.size
  claim every at, contact in result.contacts { contact.pixels <= runs[at].size() }
  claim are_contacts_of(result.contacts, runs, connectivity.reach())
  claim result.follow_touches(runs, connectivity.reach())
  claim are_numbered_in_order(result.of_run, result.count)

  var (links, contacts) = link_runs(runs, connectivity.reach())
  count = number_trees(edit links)
  Regions { count, of_run: links, contacts }
}

// How far past its ends a run touches the next row.
pub type Reach = Int where 0 <= it <= 1

pub fn Connectivity.reach(self) -> Reach {
  match self {
    :four => 0
    :eight => 1
  }
}

// Returns a forest with one tree for each region. Each run links to an earlier one, apart from the
// region's first, which is the root and links to itself.
fn link_runs(runs: [Run], reach: Reach) -> (List<u32>, List<Contact>) {
  proved require are_in_order(runs), runs.size <= 1 << 32
  claim result.1.size == runs.size and are_contacts_of(result.1, runs, reach)
  claim every at, contact in result.1 { contact.pixels <= runs[at].size() }
  claim result.0.size == runs.size and is_forest(result.0)
  claim has_linked(runs, reach, result.0, runs.size) and has_no_needless_link(runs, reach, result.0)

  var links = List<u32>(), contacts = List<Contact>(), first_above = 0
  links.reserve(runs.size)
  contacts.reserve(runs.size)
  for at, run in runs {
    // Each run so far has a link and a contact.
    invariant links.size == at and is_forest(links)
    invariant contacts.size == at and are_contacts_of(contacts, runs, reach)
    invariant has_linked(runs, reach, links, at) and has_no_needless_link(runs, reach, links)
    invariant at == runs.size
      or every upper in 0..first_above { is_passed(runs[upper], runs[at], reach) }

    while is_passed(runs[first_above], run, reach) {
      invariant 0 <= first_above <= at
        and every upper in 0..first_above { is_passed(runs[upper], run, reach) }

      first_above += 1
    }

    var root = u32(at), above = first_above, pixels: u32 = 0
    spec before = links
    links.push(root)
    proof push_keeps_roots(before, links)
    while is_reached(runs[above], run, reach) {
      invariant links.size == at + 1 and is_forest(links) and root == root_of(links, at)
      invariant has_linked(runs, reach, links, at) and has_no_needless_link(runs, reach, links)
      invariant every upper in first_above..above { root_of(links, upper) == root }

      // The runs so far all touch this one, and the pixels that they share with it lie in order.
      invariant every upper in first_above..above { rests_on(runs[upper], run, reach) }
      invariant pixels == 0
        or (above > 0
          and runs[above - 1].y + 1 == run.y
          and run.start + pixels <= runs[above - 1].end)

      root = merge(edit links, root, find_root(edit links, u32(above)))
      pixels += min(runs[above].end, run.end) - max(runs[above].start, run.start)
      above += 1
    }

    contacts.push(Contact { runs: u32(above - first_above), pixels })
    proof contact_is_right(contacts[at], runs, run, reach, first_above, above)
  }

  (links, contacts)
}

// Whether `upper` is too far up or to the left to touch `run`, or any run after it.
fn is_passed(upper: Run, run: Run, reach: Reach) -> Bool {
  rows_apart = Int(run.y) - Int(upper.y)
  rows_apart > 1 or (rows_apart == 1 and Int(upper.end) + reach <= run.start)
}

// Whether `upper`, which hasn't been passed, touches `run` from above.
fn is_reached(upper: Run, run: Run, reach: Reach) -> Bool {
  upper.y < run.y and upper.start < Int(run.end) + reach
}

// Halves the path as it goes, which keeps the trees shallow.
inline fn find_root(edit links: [u32], run: u32) -> u32 {
  proved require is_forest(links), run < links.size
  claim is_forest(links) and result == root_of(old links, run)
  claim every other in 0..links.size { root_of(links, other) == root_of(old links, other) }

  var at = run
  while links[at] != at {
    // Links only point back, which is why this ends.
    invariant is_forest(links) and at < links.size and root_of(links, at) == root_of(links, run)
    invariant every other in 0..links.size { root_of(links, other) == root_of(old links, other) }
    decreases at

    spec before = links
    links[at] = links[links[at]]
    proof halving_keeps_roots(before, links, at)
    at = links[at]
  }

  at
}

// Joins the trees of two roots, which may be the same, and returns the one that's still a root.
inline fn merge(edit links: [u32], a: u32, b: u32) -> u32 {
  proved require is_forest(links), max(a, b) < links.size, links[a] == a, links[b] == b
  claim is_forest(links) and result == min(a, b)
  claim every run in 0..links.size {
    root_of(links, run)
      == if root_of(old links, run) == max(a, b) { result } else { root_of(old links, run) }
  }

  links[max(a, b)] = min(a, b)
  proof linking_moves_one_tree(old links, links, min(a, b), max(a, b))
  min(a, b)
}

// Replaces each link with its tree's number, and returns how many trees there are. A link points
// back, to a run that already has its number.
fn number_trees(edit links: [u32]) -> Size {
  proved require is_forest(links), links.size <= 1 << 32
  claim result <= links.size and are_numbered_in_order(links, result)
  claim every a in 0..links.size {
    every b in 0..links.size {
      (links[a] == links[b]) == (root_of(old links, a) == root_of(old links, b))
    }
  }

  var count: Size = 0
  for at in 0..links.size {
    invariant every later in at..links.size { links[later] == (old links)[later] }

    is_root = links[at] == at
    links[at] = if is_root { u32(count) } else { links[links[at]] }
    count += Int(is_root)
  }

  count
}
