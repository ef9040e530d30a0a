// Finds a part's holes from its own runs, which are called walls here. Nothing else on the tray is
// looked at, so a hole takes in whatever lies in it, and nesting adds no work.
//
// A span is the stretch of a row between one wall and the next. Spans are joined into spaces, just
// as runs are joined into regions. A space is a hole unless it leaks, as a bay does.

import ./labeling { region_areas }
import ./nesting { background_connectivity }
import ./regions { Connectivity, Reach, Regions, find_regions }
import ./runs { Run }

pub data Interior {
  spans: List<Run>,
  // For each span, the index of the wall that's just left of it.
  left_walls: List<u32>,
  spaces: Regions,
  // For each space, its area if it's a hole, or else 0.
  hole_areas: List<Int>,
}

pub fn find_interior(walls: [Run], connectivity: Connectivity) -> Interior {
  background = background_connectivity(connectivity)
  (spans, left_walls) = find_spans(walls)
  spaces = find_regions(spans, background)
  outline = find_outline(walls)

  var hole_areas = region_areas(spans, spaces)
  for at, span in spans {
    if outline.lets_out(span, background.reach()) { hole_areas[spaces.of_run[at]] = 0 }
  }

  Interior { spans, left_walls, spaces, hole_areas }
}

// Returns the spans in reading order, and the index of each one's left wall.
fn find_spans(walls: [Run]) -> (List<Run>, List<u32>) {
  var spans = List<Run>(), left_walls = List<u32>()
  spans.reserve(walls.size)
  left_walls.reserve(walls.size)
  for at in 1..walls.size {
    (left, right) = (walls[at - 1], walls[at])
    if left.y != right.y { continue }
    spans.push(Run { y: left.y, start: left.end, end: right.start })
    left_walls.push(u32(at - 1))
  }

  (spans, left_walls)
}

// The columns from the start of a row's first wall to the end of its last.
data Extent { start: u32, end: u32 }

// The extent of each of a part's rows, from row `top` down. All that's beyond them is outside it.
data Outline { top: u32, rows: List<Extent> }

fn find_outline(walls: [Run]) -> Outline {
  (top, bottom) = (walls[0].y, walls[walls.size - 1].y)
  var rows = List.filled(Int(bottom - top) + 1, Extent { start: 0, end: 0 })
  for wall in walls {
    edit row = rows[wall.y - top]
    if row.end == 0 { row.start = wall.start }
    row.end = wall.end
  }

  Outline { top, rows }
}

// Whether a span touches what's outside, in the row above it or the row below.
fn Outline.lets_out(self, span: Run, reach: Reach) -> Bool {
  (start, end) = (Int(span.start) - reach, Int(span.end) + reach)
  not (@takes_in(Int(span.y) - 1, start, end) and @takes_in(Int(span.y) + 1, start, end))
}

fn Outline.takes_in(self, y: Int, start: Int, end: Int) -> Bool {
  @rows.get(y - @top) is some(row) and row.start <= start and end <= row.end
}
