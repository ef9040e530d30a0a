// Says what a run's contact with the row above is, in terms of pixels.

import ../regions { Contact, rests_on }
import ../runs { Run, are_in_order }
import ./points { run_over }

pub spec fn is_contact_of(contact: Contact, runs: [Run], run: Run, reach: Int) -> Bool {
  opaque
  contact.pixels == range_list(run.start, run.end).count(x => run_over(runs, x, run.y - 1) >= 0)
    and contact.runs == range_list(run.start - reach, run.end + reach)
      .count(x => begins_contact(runs, run, reach, x))
}

// Whether this is the first column in which some run above touches `run`.
pub spec fn begins_contact(runs: [Run], run: Run, reach: Int, x: Int) -> Bool {
  run_over(runs, x, run.y - 1) >= 0
    and (x == run.start - reach or run_over(runs, x - 1, run.y - 1) < 0)
}

// The number of columns that two runs share, if they touch.
pub spec fn overlap(upper: Run, lower: Run) -> Int {
  min(upper.end, lower.end) - max(upper.start, lower.start)
}

pub spec fn total_overlap(runs: [Run], run: Run, first: Int, limit: Int) -> Int {
  range_list(first, limit)
    .sum(at => if runs.get(at) is some(upper) { overlap(upper, run) } else { 0 })
}

proof fn count_an_interval(from: Int, to: Int, low: Int, high: Int) {
  decreases max(to - from, 0)
  claim range_list(from, to).count(x => low <= x < high) == max(min(to, high) - max(from, low), 0)

  if from < to { count_an_interval(from, to - 1, low, high) }
}

proof fn overlaps_count_pixels(runs: [Run], run: Run, reach: Int, first: Int, limit: Int) {
  require are_in_order(runs), run.start < run.end, 0 <= reach <= 1, 0 <= first <= limit <= runs.size
  require every upper in first..limit { rests_on(runs[upper], run, reach) }
  decreases limit
  claim total_overlap(runs, run, first, limit)
    == range_list(run.start, run.end).count(x => first <= run_over(runs, x, run.y - 1) < limit)

  if first < limit {
    upper = runs[limit - 1]
    overlaps_count_pixels(runs, run, reach, first, limit - 1)
    count_an_interval(run.start, run.end, upper.start, upper.end)
    prove every x in run.start..run.end {
      (run_over(runs, x, run.y - 1) == limit - 1) == (upper.start <= x < upper.end)
    }
  }
}

proof fn each_contact_begins_once(runs: [Run], run: Run, reach: Int, first: Int, limit: Int) {
  require are_in_order(runs), run.start < run.end, 0 <= reach <= 1, 0 <= first <= limit <= runs.size
  require every upper in first..limit { rests_on(runs[upper], run, reach) }
  decreases limit
  claim limit - first == range_list(run.start - reach, run.end + reach).count(
    x => begins_contact(runs, run, reach, x) and first <= run_over(runs, x, run.y - 1) < limit
  )

  if first < limit {
    column = max(runs[limit - 1].start, run.start - reach)
    each_contact_begins_once(runs, run, reach, first, limit - 1)
    count_an_interval(run.start - reach, run.end + reach, column, column + 1)
    prove every x in run.start - reach..run.end + reach {
      (begins_contact(runs, run, reach, x) and run_over(runs, x, run.y - 1) == limit - 1)
        == (column <= x < column + 1)
    }
  }
}

// The runs from `first` up to `limit` are the ones that touch `run` from above.
pub proof fn contact_is_right(
  contact: Contact,
  runs: [Run],
  run: Run,
  reach: Int,
  first: Int,
  limit: Int,
) {
  require are_in_order(runs), run.start < run.end, 0 <= reach <= 1, 0 <= first <= limit <= runs.size
  require every at, upper in runs { rests_on(upper, run, reach) == (first <= at < limit) }
  require contact.runs == limit - first, contact.pixels == total_overlap(runs, run, first, limit)
  claim is_contact_of(contact, runs, run, reach)

  overlaps_count_pixels(runs, run, reach, first, limit)
  each_contact_begins_once(runs, run, reach, first, limit)
  prove every x in run.start - reach..run.end + reach {
    (run_over(runs, x, run.y - 1) >= 0) == (first <= run_over(runs, x, run.y - 1) < limit)
  }
}
