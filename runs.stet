// Turns an image into runs. This is the only code that reads pixels, so joining and measuring
// take time by the length of the outlines, and not by the image's area.

import masks
import ./image { Bitmap }

// The pixels of row y from `start` up to, but not including, `end`.
pub data Run { y: u32, start: u32, end: u32 }

pub fn Run.size(self) -> Int { Int(@end) - Int(@start) }

pub spec fn Run.covers(self, x: Int, y: Int) -> Bool { @y == y and @start <= x < @end }

pub spec fn is_covered(runs: [Run], x: Int, y: Int) -> Bool {
  any run in runs { run.covers(x, y) }
}

// No run is empty, they're in reading order, and there's a gap between any two in the same row.
pub spec fn are_in_order(runs: [Run]) -> Bool {
  every j in 0..runs.size {
    runs[j].start < runs[j].end and every i in 0..j {
      runs[i].y < runs[j].y or (runs[i].y == runs[j].y and runs[i].end < runs[j].start)
    }
  }
}

// The runs cover all of the foreground, and nothing else.
pub spec fn cover_foreground(runs: [Run], bitmap: Bitmap) -> Bool {
  (every run in runs { run.y < bitmap.height and run.end <= bitmap.width })
    and every y in 0..bitmap.height {
      every x in 0..bitmap.width { is_covered(runs, x, y) == bitmap.is_foreground(x, y) }
    }
}

// Returns each unbroken stretch of foreground, in reading order.
pub simd fn find_runs(bitmap: Bitmap) -> List<Run> {
  claim are_in_order(result) and cover_foreground(result, bitmap)

  var runs = List<Run>()
  for y in 0..bitmap.height { add_row(edit runs, bitmap.row(y), u32(y)) }
  runs
}

spec fn is_set(row: [u8], x: Int) -> Bool { 0 <= x < row.size and row[x] != 0 }

// `runs` is `earlier` followed by the runs of this row, as far as pixel `limit`.
spec fn has_row(runs: [Run], earlier: [Run], row: [u8], y: Int, limit: Int) -> Bool {
  are_in_order(runs)
    and earlier.size <= runs.size
    and (every i in 0..earlier.size { runs[i] == earlier[i] and runs[i].y < y })
    and (every i in earlier.size..runs.size {
      runs[i].y == y and runs[i].end < limit and runs[i].end <= row.size
    })
    and (every x in 0..limit { is_covered(runs, x, y) == is_set(row, x) })
}

// The pixels before `next` have been read. They're all in `runs`, unless a run is still open.
spec fn has_read(
  runs: [Run],
  earlier: [Run],
  row: [u8],
  y: Int,
  next: Int,
  is_in_run: Bool,
  start: Int,
) -> Bool {
  is_in_run == is_set(row, next - 1)
    and has_row(runs, earlier, row, y, if is_in_run { start } else { next })
    and if is_in_run {
      start < next and every x in start..next { is_set(row, x) }
    }
}

inline fn add_row(edit runs: List<Run>, row: [u8], y: u32) {
  proved require are_in_order(runs), every run in runs { run.y < y }
  claim has_row(runs, old runs, row, y, row.size + 1)

  var is_in_run = false, start: u32 = 0, at: Size = 0

  // This reads past the row's end, where the background closes the last run.
  while at <= row.size {
    block = foreground_bits(row, at)
    var changes = changed_bits(block, is_in_run)
    spec var next = at
    while changes != 0 {
      invariant at <= next <= at + 64 and has_read(runs, old runs, row, y, next, is_in_run, start)
      invariant every k in 0..64 {
        has_bit(changes, k) == (at + k >= next and is_set(row, at + k) != is_set(row, at + k - 1))
      }

      x = u32(at + masks.first_set_bit(changes))
      prove every same in next..x { not has_bit(changes, same - at) }
      prove every same in next - 1..x { is_set(row, same) == is_in_run }
      prove is_set(row, x) != is_in_run
      spec next = x + 1
      if is_in_run { runs.push(Run { y, start, end: x }) } else { start = x }
      is_in_run = not is_in_run
      changes = masks.clear_first_set_bit(changes)
    }

    prove every same in next..at + 64 { not has_bit(changes, same - at) }
    prove every same in next - 1..at + 64 { is_set(row, same) == is_in_run }
    at += 64
  }
}

// Returns the bits that differ from the one below. The lowest is compared with `before`.
inline fn changed_bits(block: u64, before: Bool) -> u64 {
  claim has_bit(result, 0) == (has_bit(block, 0) != before)
  claim every k in 1..64 {
    has_bit(result, k) == (has_bit(block, k) != has_bit(block, k - 1))
  }

  block ^ ((block <<% 1) | u64(before))
}

// Returns a bit for each of the 64 pixels from `at` on. Those past the row's end are background.
inline fn foreground_bits(row: [u8], at: Size) -> u64 {
  require at <= row.size
  claim every k in 0..64 { has_bit(result, k) == is_set(row, at + k) }

  if at + 64 <= row.size { return masks.bitmask_x64(k => row[at + k] != 0) }

  var padded = [u8(0); 64]
  padded[..row.size - at].copy_from(row[at..])
  masks.bitmask_x64(k => padded[k] != 0)
}
