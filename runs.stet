// Turns an image into runs. This is the only code that reads pixels, so the work that follows
// depends on the length of the outlines and not on the image's area.

import masks
import ./image { Bitmap }

// The pixels of row y from `start` up to, but not including, `end`.
pub data Run { y: u32, start: u32, end: u32 }

pub fn Run.size(self) -> Int { Int(@end) - Int(@start) }

// Returns each unbroken stretch of foreground, in reading order.
pub simd fn find_runs(bitmap: Bitmap) -> List<Run> {
  var runs = List<Run>()
  for y in 0..bitmap.height { add_row(edit runs, bitmap.row(y), u32(y)) }
  runs
}

inline fn add_row(edit runs: List<Run>, row: [u8], y: u32) {
  var is_in_run = false, start: u32 = 0, at: Size = 0

  // This reads past the row's end, where the background closes the last run.
  while at <= row.size {
    block = foreground_bits(row, at)
    var changes = block ^ ((block <<% 1) | u64(is_in_run))
    while changes != 0 {
      x = u32(at + masks.first_set_bit(changes))
      if is_in_run { runs.push(Run { y, start, end: x }) } else { start = x }
      is_in_run = not is_in_run
      changes = masks.clear_first_set_bit(changes)
    }

    at += 64
  }
}

// Returns a bit for each of the 64 pixels from `at` on. Those past the row's end are background.
inline fn foreground_bits(row: [u8], at: Size) -> u64 {
  require at <= row.size

  if at + 64 <= row.size { return masks.bitmask_x64(k => row[at + k] != 0) }

  var padded = [u8(0); 64]
  padded[..row.size - at].copy_from(row[at..])
  masks.bitmask_x64(k => padded[k] != 0)
}
