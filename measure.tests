import ./image { max_pixels }

fn tally_of(runs: [Run]) -> Tally {
  var tally = Tally {}
  for run in runs { tally.add_pixels(run) }
  tally
}

test "the longest run that an image can have is measured" {
  tally = tally_of([Run { y: 0, start: 0, end: max_pixels }])
  expect (tally.center_x(), tally.center_y(), tally.spread().tilt()) == (1_073_741_823.0, 0.0, 0.0)
}

fn step_at(x: u32, y: u32) -> Tally {
  tally_of([Run { y, start: x, end: x + 2 }, Run { y: y + 1, start: x + 1, end: x + 4 }])
}

test "a small part has the same tilt however far it is from the origin" {
  (x, y) = each((u32(1_000_000_000), u32(0)), (0, 500_000_000), (46_000, 46_000))
  expect step_at(x, y).spread().tilt() == step_at(0, 0).spread().tilt()
}
