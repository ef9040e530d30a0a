// The terms and lemmas for the proof of union-find.

part of regions

// The run that following links from `run` ends at.
spec fn root_of(links: [u32], run: Int) -> Int {
  decreases max(run, 0)
  claim if 0 <= run < links.size { 0 <= result <= run and links[result] >= result }

  if 0 <= run < links.size and links[run] < run { root_of(links, links[run]) } else { run }
}

spec fn is_forest(links: [u32]) -> Bool {
  every run, link in links { link <= run }
}

// No split that parts no touching runs parts a run from its root.
spec fn has_no_needless_link(runs: [Run], reach: Int, links: [u32]) -> Bool {
  every split: Split {
    if split.parts_no_touching(runs, reach) {
      every run in 0..links.size { split.is_left[run] == split.is_left[root_of(links, run)] }
    }
  }
}

// Each run before `limit` has the same root as the runs that it touches from below.
spec fn has_linked(runs: [Run], reach: Int, links: [u32], limit: Int) -> Bool {
  every lower in 0..limit {
    every upper in 0..lower {
      if rests_on(runs[upper], runs[lower], reach) {
        root_of(links, upper) == root_of(links, lower)
      }
    }
  }
}

proof fn push_keeps_roots(before: [u32], after: [u32]) {
  require after.size == before.size + 1, every run in 0..before.size { after[run] == before[run] }
  claim every run in 0..before.size { root_of(after, run) == root_of(before, run) }
}

proof fn halving_keeps_roots(before: [u32], after: [u32], at: Int) {
  require is_forest(before), 0 <= at < before.size
  require after == before.with_item_at(at, before[before[at]])
  claim every run in 0..before.size { root_of(after, run) == root_of(before, run) }
}

proof fn linking_moves_one_tree(before: [u32], after: [u32], low: u32, high: u32) {
  require is_forest(before), low <= high < before.size, before[low] == low, before[high] == high
  require after == before.with_item_at(high, low)
  claim every run in 0..before.size {
    root_of(after, run) == if root_of(before, run) == high { low } else { root_of(before, run) }
  }
}
