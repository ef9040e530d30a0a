// Shows that a difference of running totals counts the foreground between two runs.

part of cover

pub proof fn runs_fit_the_image(runs: [Run], width: Int, size: Int) {
  require are_laid_out(runs, width, size), size >= 0
  decreases runs.size
  claim runs.sum(run => run.size()) <= size

  if runs.last() is some(last) {
    runs_fit_the_image(runs[..runs.size - 1], width, first_pixel(last, width))
  }
}

// The foreground in row y, from `start` up to `end`.
pub spec fn foreground_along(runs: [Run], y: Int, start: Int, end: Int) -> Int {
  range_list(start, end).sum(x => Int(run_over(runs, x, y) >= 0))
}

proof fn along_a_stretch(runs: [Run], y: Int, start: Int, from: Int, to: Int, is_set: Bool) {
  require start <= from <= to, every x in from..to { (run_over(runs, x, y) >= 0) == is_set }
  decreases to - from
  claim foreground_along(runs, y, start, to)
    == foreground_along(runs, y, start, from) + if is_set { to - from } else { 0 }

  if from < to { along_a_stretch(runs, y, start, from, to - 1, is_set) }
}

pub proof fn totals_count_what_is_between(before: [u32], runs: [Run], left: Int, right: Int) {
  require are_in_order(runs), are_running_totals(before, runs)
  require 0 <= left < right < runs.size, runs[left].y == runs[right].y
  decreases right
  claim before[right] - before[left + 1]
    == foreground_along(runs, runs[left].y, runs[left].end, runs[right].start)

  (y, start, previous) = (runs[left].y, runs[left].end, runs[right - 1])
  if right - 1 > left {
    totals_count_what_is_between(before, runs, left, right - 1)

    // The last run between them is all foreground, and the gap after it has none.
    along_a_stretch(runs, y, start, previous.start, previous.end, true)
  }

  along_a_stretch(runs, y, start, previous.end, runs[right].start, false)
}
