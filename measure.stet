// Measures the regions that are kept.

import ./image { Bitmap }
import ./labeling { Labeling, no_label }
import ./proofs/areas { area_of }
import ./regions { Contact, Regions }
import ./runs { Run }

// Sums over one blob's pixels. They're whole numbers, so a measurement is only rounded at its last
// step, and a small part far from the origin is measured as well as one that's near it.
pub type Tally {
  pub readonly area: Int = 0,
  pub readonly perimeter: Int = 0,
  pub readonly touches_edge: Bool = false,
  run_count: Int = 0,
  contact_count: Int = 0,
  sum_x: Int = 0,
  sum_y: Int = 0,
  sum_xy: Int = 0,
  sum_xx: i128 = 0,
  sum_yy: i128 = 0,
}

// Returns a tally for each label, in order.
pub fn tally_blobs(
  bitmap: Bitmap,
  runs: [Run],
  regions: Regions,
  labeling: Labeling,
) -> List<Tally> {
  proved require labeling.is_in_order()
  claim result.size == labeling.count
  claim every region, label in labeling.of_region {
    label == no_label or result[label - 1].area == area_of(runs, regions.of_run, region, runs.size)
  }

  var tallies = List.filled(labeling.count, Tally {})
  for at, run in runs {
    label = labeling.of_region[regions.of_run[at]]
    if label == no_label { continue }

    edit tally = tallies[label - 1]
    tally.add_pixels(run)
    tally.add_outline(run, regions.contacts[at])
    tally.touches_edge |= is_at_edge(run, bitmap)
  }

  tallies
}

fn is_at_edge(run: Run, bitmap: Bitmap) -> Bool {
  run.start == 0 or run.end == bitmap.width or run.y == 0 or run.y == bitmap.height - 1
}

fn Tally.add_outline(edit self, run: Run, contact: Contact) {
  // Each pixel that has another above it hides a side of both.
  @perimeter += 2 * (run.size() + 1 - contact.pixels)
  @run_count += 1
  @contact_count += contact.runs
}

fn Tally.add_pixels(edit self, run: Run) {
  (size, start, y) = (run.size(), Int(run.start), Int(run.y))

  // These are the sums of k and of k * k for k in 0..size, where x is start + k.
  sum_k = size * (size - 1) / 2
  sum_kk = i128(sum_k) * (2 * size - 1) / 3
  sum_x = size * start + sum_k

  @area += size
  @sum_x += sum_x
  @sum_y += size * y
  @sum_xy += sum_x * y
  @sum_xx += i128(start) * (sum_x + sum_k) + sum_kk
  @sum_yy += i128(size * y) * y
}

// It takes one contact fewer than there are runs to join them all. Each further one closes a loop,
// and so a hole.
pub fn Tally.holes(self) -> Int { @contact_count - (@run_count - 1) }

pub fn Tally.center_x(self) -> F64 { F64(@sum_x) / F64(@area) }

pub fn Tally.center_y(self) -> F64 { F64(@sum_y) / F64(@area) }

// The direction in which the pixels are most spread out, in degrees.
pub fn Tally.tilt(self) -> F64 {
  // These are the variances and the covariance, each times the area squared.
  spread_x = @sum_xx * @area - i128(@sum_x) * @sum_x
  spread_y = @sum_yy * @area - i128(@sum_y) * @sum_y
  lean = i128(@sum_xy) * @area - i128(@sum_x) * @sum_y

  F64(2 * lean).atan2(F64(spread_x - spread_y)).to_degrees() / 2.0
}
