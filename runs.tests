import ./image { Image }

fn runs_of(pixels: [u8], width: Int, height: Int) -> List<Run> {
  find_runs(Bitmap.of(Image { pixels, width, height, stride: width }))
}

test "a run ends with its row" {
  expect runs_of([1, 0, 7, 255, 1, 1, 0, 0], 4, 2) == [
    Run { y: 0, start: 0, end: 1 },
    Run { y: 0, start: 2, end: 4 },
    Run { y: 1, start: 0, end: 2 },
  ]
}

test "a run may start and end on either side of a block's edge" {
  places = [0, 1, 63, 64, 65, 127, 128, 129]
  (start, end, width) = (each(places), each(places), each(places))
  if not start < end <= width { return }

  row = List.filled_by(width, x => u8(start <= x < end))
  expect runs_of(row, width, 1) == [Run { y: 0, start: u32(start), end: u32(end) }]
}

test "the runs of a row are the ones that it was drawn from" (steps: List<(u8, u8)>) {
  var row = List<u8>(), drawn = List<Run>()
  for (size, gap) in steps {
    start = u32(row.size)
    row.grow_by(Int(size) + 1, max(gap, 1))
    drawn.push(Run { y: 0, start, end: u32(row.size) })
    row.grow_by(Int(gap) + 1, 0)
  }

  expect runs_of(row, row.size, 1) == drawn
}
