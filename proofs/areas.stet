// Shows that adding up runs is the same as counting pixels.

import ../runs { Run }
import ./layout { are_laid_out, end_pixel, first_pixel, value_at }

// The total size of a region's runs, among the first `limit` runs.
pub spec fn area_of(runs: [Run], of_run: [u32], region: Int, limit: Int) -> Int {
  decreases max(limit, 0)

  if not 0 < limit <= min(runs.size, of_run.size) { return 0 }
  last = runs[limit - 1]
  area_of(runs, of_run, region, limit - 1)
    + if of_run[limit - 1] == region { last.end - last.start } else { 0 }
}

// The number of a region's pixels, among the first `limit` pixels.
pub spec fn pixels_in(runs: [Run], width: Int, of_run: [u32], region: Int, limit: Int) -> Int {
  range_list(0, limit).count(pixel => value_at(runs, width, of_run, pixel) == region)
}

proof fn count_a_stretch(
  runs: [Run],
  width: Int,
  of_run: [u32],
  region: Int,
  from: Int,
  to: Int,
  owner: Int,
) {
  require 0 <= from <= to, every pixel in from..to { value_at(runs, width, of_run, pixel) == owner }
  decreases to - from
  claim pixels_in(runs, width, of_run, region, to)
    == pixels_in(runs, width, of_run, region, from) + if owner == region { to - from } else { 0 }

  if from < to {
    count_a_stretch(runs, width, of_run, region, from, to - 1, owner)
  }
}

// `to` is anywhere in the gap that follows the first `limit` runs.
pub proof fn area_counts_pixels(
  runs: [Run],
  width: Int,
  size: Int,
  of_run: [u32],
  region: Int,
  limit: Int,
  to: Int,
) {
  require are_laid_out(runs, width, size),
    of_run.size == runs.size,
    region >= 0,
    0 <= limit <= runs.size
  require to >= if limit == 0 { 0 } else { end_pixel(runs[limit - 1], width) }
  require limit == runs.size or to <= first_pixel(runs[limit], width)
  decreases limit
  claim pixels_in(runs, width, of_run, region, to) == area_of(runs, of_run, region, limit)

  gap = if limit == 0 { 0 } else { end_pixel(runs[limit - 1], width) }
  count_a_stretch(runs, width, of_run, region, gap, to, -1)
  if limit > 0 {
    start = first_pixel(runs[limit - 1], width)

    count_a_stretch(runs, width, of_run, region, start, gap, of_run[limit - 1])
    area_counts_pixels(runs, width, size, of_run, region, limit - 1, start)
  }
}

// If each area counts the pixels of one label, together they count the pixels of all those labels.
pub proof fn areas_add_up(labels: [u32], areas: [Int]) {
  require every at, area in areas { area == labels.count(label => label == at + 1) }
  decreases areas.size
  claim areas.sum() == labels.count(label => 1 <= label <= areas.size)

  if areas.size > 0 { areas_add_up(labels, areas[..areas.size - 1]) }
}
