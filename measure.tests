import ./image { max_pixels }

fn tally_of(runs: [Run]) -> Tally {
  var tally = Tally {}
  for run in runs { tally.add_pixels(run) }
  tally
}

test "the longest run that an image can have is measured" {
  tally = tally_of([Run { y: 0, start: 0, end: max_pixels }])
  expect (tally.center_x(), tally.center_y(), tally.spread().tilt()) == (1_073_741_823.0, 0.0, 0.0)
  expect tally.spread().elongation().is_near(F64(max_pixels), 0.001)
}

fn step_at(x: u32, y: u32) -> Tally {
  tally_of([Run { y, start: x, end: x + 2 }, Run { y: y + 1, start: x + 1, end: x + 4 }])
}

test "a small part has the same tilt and elongation however far it is from the origin" {
  (x, y) = each((u32(1_000_000_000), u32(0)), (0, 500_000_000), (46_000, 46_000))
  expect step_at(x, y).spread().tilt() == step_at(0, 0).spread().tilt()
  expect step_at(x, y).spread().elongation() == step_at(0, 0).spread().elongation()
}

// A band's rows each have `thickness` pixels, and begin `step` to the right of the row above.
fn expect_band_is_measured(rows: Int, step: Int, thickness: Int) {
  tally = tally_of(List.filled_by(rows, y => Run {
    y: u32(y),
    start: u32(y * step),
    end: u32(y * step + thickness),
  }))

  // These are the sum and the product of the greatest and least variances, in twelfths.
  slant = step * step * (rows * rows - 1)
  sum = F64(slant + thickness * thickness + rows * rows)
  product = F64(slant + (thickness * rows).pow(2))
  exact = (sum + (sum * sum - 4.0 * product).sqrt()) / (2.0 * product.sqrt())
  expect tally.spread().elongation().is_near(exact, exact * 1e-4)
}

type Step = Int where 1 <= it <= 100_000
type Extra = Int where 0 <= it <= 3

// Rounding does the most harm to a thin, slanted part that crosses the whole image.
test "the longest thin bands that an image can have are measured" (step: Step, extra: Extra) {
  expect_band_is_measured((max_pixels / step).isqrt() - extra, step, step + extra)
}

test "the longest diagonals are measured" {
  for rows in 46_320..=46_340 { expect_band_is_measured(rows, 1, 1) }
}
