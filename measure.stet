// Measures the regions that are kept.

part proofs/measure

import ./image { Bitmap, max_pixels }
import ./labeling { Labeling, no_label }
import ./mass { Mass }
import ./proofs/areas { area_of }
import ./proofs/foreground { owners_of }
import ./proofs/holes { one_less_contacts }
import ./proofs/layout { are_laid_out, end_pixel }
import ./proofs/outline { sides_of }
import ./proofs/pairs { spread_from_totals }
import ./proofs/series { sums_of_a_range }
import ./proofs/totals { along, is_made_of, over_runs, total_by_runs, total_of_runs }
import ./regions { Contact, Regions }
import ./runs { Run }
import ./shapes { Shape }
import ./spread { Spread }

// Sums over one blob's pixels. They're whole numbers, so a measurement is only rounded at its last
// step, and a small part far from the origin is measured as well as one that's near it.
pub type Tally {
  pub readonly area: Int = 0,
  pub readonly perimeter: Int = 0,
  pub readonly touches_edge: Bool = false,
  run_count: Int = 0,
  contact_count: Int = 0,
  sum_x: Int = 0,
  sum_y: Int = 0,
  sum_xy: Int = 0,
  sum_xx: i128 = 0,
  sum_yy: i128 = 0,
}
  // No pixel adds much to a sum, so the limit on an image's size keeps them all from overflowing.
  claim 0 <= @area <= max_pixels
  claim 0 <= @sum_x <= @area << 31 and 0 <= @sum_y <= @area << 31
  claim 0 <= @sum_xy <= @area << 31
  claim 0 <= @sum_xx <= @area << 62 and 0 <= @sum_yy <= @area << 62
  claim 0 <= @run_count <= max_pixels and 0 <= @contact_count <= @run_count * ((1 << 32) - 1)
  claim 0 <= @perimeter <= @run_count << 32

// Returns a tally for each label, in order.
pub fn tally_blobs(
  bitmap: Bitmap,
  runs: [Run],
  regions: Regions,
  labeling: Labeling,
) -> List<Tally> {
  proved require labeling.is_in_order(), labeling.of_region.size == regions.count
  proved require regions.number_each_of(runs), regions.contacts.size == runs.size
  proved require every at, contact in regions.contacts { contact.pixels <= runs[at].size() }
  proved require are_laid_out(runs, bitmap.width, bitmap.width * bitmap.height)
  proved require runs.size <= max_pixels
  proved require every run in runs { run.end <= bitmap.width and run.y < bitmap.height }
  claim result.size == labeling.count
  claim are_tallies_of(result, bitmap.width, bitmap.height, runs, regions, labeling, runs.size)
  claim every region, label in labeling.of_region {
    label == no_label or result[label - 1].area == area_of(runs, regions.of_run, region, runs.size)
  }

  var tallies = List.filled(labeling.count, Tally {})
  for at, run in runs {
    invariant are_tallies_of(tallies, bitmap.width, bitmap.height, runs, regions, labeling, at)
    invariant every tally in tallies { tally.run_count <= at }
    invariant every tally in tallies {
      tally.area <= if at == 0 { 0 } else { end_pixel(runs[at - 1], bitmap.width) }
    }

    label = labeling.of_region[regions.of_run[at]]
    if label == no_label { continue }

    edit tally = tallies[label - 1]
    tally.add_pixels(run)
    tally.add_outline(run, regions.contacts[at])
    tally.touches_edge |= is_at_edge(run, bitmap)
  }

  tallies
}

// Returns the mass of all the regions whose areas aren't given as 0. Only the proof needs the
// bitmap, whose size limits the sums.
pub fn mass_of_regions(bitmap: Bitmap, runs: [Run], regions: Regions, areas: [Int]) -> Mass {
  spec marks = marks_by_area(regions, areas)

  proved require regions.number_each_of(runs), areas.size == regions.count
  proved require are_laid_out(runs, bitmap.width, bitmap.width * bitmap.height)
  proved require every run in runs { run.end <= bitmap.width and run.y < bitmap.height }
  claim result.fits_an_image() and is_mass_of_runs(result, runs, marks, 1)

  var tally = Tally {}
  for at, run in runs {
    invariant tally.is_sum_of(runs, marks, 1, at)
    invariant tally.area <= if at == 0 { 0 } else { end_pixel(runs[at - 1], bitmap.width) }

    if areas[regions.of_run[at]] > 0 { tally.add_pixels(run) }
  }

  tally.mass()
}

fn is_at_edge(run: Run, bitmap: Bitmap) -> Bool {
  run.start == 0 or run.end == bitmap.width or run.y == 0 or run.y == bitmap.height - 1
}

fn Tally.add_outline(edit self, run: Run, contact: Contact) {
  proved require @run_count < max_pixels, contact.pixels <= run.size() <= max_pixels

  // Each pixel that has another above it hides a side of both.
  @perimeter += 2 * (run.size() + 1 - contact.pixels)
  @run_count += 1
  @contact_count += contact.runs
}

fn Tally.add_pixels(edit self, run: Run) {
  proved require run.start < run.end, (run.y + 1) * run.end <= max_pixels
  proved require @area + run.size() <= max_pixels
  claim @area == old @area + along(run, (_, _) => 1)
  claim @sum_x == old @sum_x + along(run, (x, _) => x)
  claim @sum_y == old @sum_y + along(run, (_, y) => y)
  claim @sum_xy == old @sum_xy + along(run, (x, y) => x * y)
  claim @sum_xx == old @sum_xx + along(run, (x, _) => x * x)
  claim @sum_yy == old @sum_yy + along(run, (_, y) => y * y)

  (size, y) = (run.size(), Int(run.y))
  (sum_x, sum_xx) = sum_columns(run)
  proof sum_scaled(range_list(run.start, run.end), y, x => x, x => x * y)
  prove run.end <= max_pixels and y < max_pixels and y * run.end <= max_pixels
  prove 0 <= sum_x <= size << 31 and 0 <= size * y <= size << 31
  prove 0 <= sum_x * y <= size * run.end * y <= size << 31
  prove 0 <= size * y * y <= size << 62

  @area += size
  @sum_x += sum_x
  @sum_y += size * y
  @sum_xy += sum_x * y
  @sum_xx += sum_xx
  @sum_yy += i128(size * y) * y
}

// Returns the sums of x and of x * x over a run's pixels.
fn sum_columns(run: Run) -> (Int, i128) {
  proved require run.start < run.end <= max_pixels
  claim result.0 == range_list(run.start, run.end).sum(x => x)
  claim result.1 == range_list(run.start, run.end).sum(x => x * x)
  claim 0 <= result.0 <= run.size() * run.end and 0 <= result.1 <= run.size() << 62

  (size, start) = (run.size(), Int(run.start))
  proof sums_of_a_range(start, size)

  // These are the sums of k and of k * k for k in 0..size, where x is start + k.
  sum_k = size * (size - 1) / 2
  sum_kk = i128(sum_k) * (2 * size - 1) / 3
  sum_x = size * start + sum_k
  (sum_x, i128(start) * (sum_x + sum_k) + sum_kk)
}

// It takes one contact fewer than there are runs to join them all. Each further one closes a loop,
// and so a hole.
pub fn Tally.holes(self) -> Int { @contact_count - (@run_count - 1) }

pub fn Tally.center_x(self) -> F64 { F64(@sum_x) / F64(@area) }

pub fn Tally.center_y(self) -> F64 { F64(@sum_y) / F64(@area) }

pub fn Tally.mass(self) -> Mass { Mass { area: @area, sum_x: @sum_x, sum_y: @sum_y } }

pub fn Tally.spread(self) -> Spread {
  prove 0 <= @sum_x * @sum_x <= 1 << 124 and 0 <= @sum_y * @sum_y <= 1 << 124
  prove 0 <= @sum_xx * @area <= 1 << 124 and 0 <= @sum_yy * @area <= 1 << 124

  Spread {
    area: @area,
    x: @sum_xx * @area - i128(@sum_x) * @sum_x,
    y: @sum_yy * @area - i128(@sum_y) * @sum_y,
    lean: i128(@sum_xy) * @area - i128(@sum_x) * @sum_y,
  }
}
