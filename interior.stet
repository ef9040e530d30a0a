// Finds a part's holes from its own runs, which are called walls here. Nothing else on the tray is
// looked at, so a hole takes in whatever lies in it, and nesting adds no work.
//
// A span is the stretch of a row between one wall and the next. Spans are joined into spaces, just
// as runs are joined into regions. A space is a hole unless it leaks, as a bay does.

import ./background { background_connectivity }
import ./image { max_pixels }
import ./labeling { region_areas }
import ./proofs/areas { area_of }
import ./regions {
  Connectivity, Reach, Regions, are_contacts_of, are_numbered_in_order, find_regions,
}
import ./runs { Run, are_in_order }

pub data Interior {
  spans: List<Run>,
  // For each span, the index of the wall that's just left of it.
  left_walls: List<u32>,
  spaces: Regions,
  // For each space, its area if it's a hole, or else 0.
  hole_areas: List<Int>,
}

// Whether a space has a span that leaks, among the first `limit` spans.
pub spec fn has_leak(
  walls: [Run],
  spans: [Run],
  spaces: Regions,
  reach: Int,
  space: Int,
  limit: Int,
) -> Bool {
  any at in 0..min(limit, min(spans.size, spaces.of_run.size)) {
    spaces.of_run[at] == space and is_leak(walls, spans[at], reach)
  }
}

// Whether a span touches what's beyond the walls, in the row above it or the row below.
pub spec fn is_leak(walls: [Run], span: Run, reach: Int) -> Bool {
  opaque
  not (is_within(walls, span.y - 1, span.start - reach, span.end + reach)
    and is_within(walls, span.y + 1, span.start - reach, span.end + reach))
}

// Whether a stretch of a row is all between the start of its first wall and the end of its last.
pub spec fn is_within(walls: [Run], y: Int, start: Int, end: Int) -> Bool {
  (any wall in walls { wall.y == y and wall.start <= start })
    and any wall in walls { wall.y == y and end <= wall.end }
}

// There's a span between each two neighbors in a row, among the first `limit` walls, and no other.
pub spec fn are_spans_of(spans: [Run], left_walls: [u32], walls: [Run], limit: Int) -> Bool {
  limit <= walls.size
    and spans.size == left_walls.size
    and are_in_order(spans)
    and (every at, left in left_walls {
      left + 1 < limit
        and walls[left].y == walls[left + 1].y
        and spans[at]
          == Run { y: walls[left].y, start: walls[left].end, end: walls[left + 1].start }
    })
    and every right in 1..limit {
      if walls[right - 1].y == walls[right].y {
        any left in left_walls { left == right - 1 }
      }
    }
}

pub spec fn Interior.is_of(self, walls: [Run], connectivity: Connectivity) -> Bool {
  reach = 1 - connectivity.reach()
  are_spans_of(@spans, @left_walls, walls, walls.size)
    and @spaces.follow_touches(@spans, reach)
    and @spaces.contacts.size == @spans.size
    and are_contacts_of(@spaces.contacts, @spans, reach)
    and are_numbered_in_order(@spaces.of_run, @spaces.count)
    and @hole_areas.size == @spaces.count
    and every space, area in @hole_areas {
      area
        == if has_leak(walls, @spans, @spaces, reach, space, @spans.size) {
          0
        } else {
          area_of(@spans, @spaces.of_run, space, @spans.size)
        }
    }
}

pub fn find_interior(walls: [Run], connectivity: Connectivity) -> Interior {
  proved require are_in_order(walls), walls.size <= max_pixels
  claim result.is_of(walls, connectivity)
  claim result.spaces.count <= result.spans.size <= max(walls.size - 1, 0)
  claim every at, contact in result.spaces.contacts { contact.pixels <= result.spans[at].size() }

  space_connectivity = background_connectivity(connectivity)
  reach = space_connectivity.reach()
  (spans, left_walls) = find_spans(walls)
  spaces = find_regions(spans, space_connectivity)
  extents = find_extents(walls)

  var hole_areas = region_areas(spans, spaces)
  for at, span in spans {
    invariant every space, area in hole_areas {
      area
        == if has_leak(walls, spans, spaces, reach, space, at) {
          0
        } else {
          area_of(spans, spaces.of_run, space, spans.size)
        }
    }

    prove extents.lets_out(span, reach) == is_leak(walls, span, reach)
    if extents.lets_out(span, reach) { hole_areas[spaces.of_run[at]] = 0 }
  }

  Interior { spans, left_walls, spaces, hole_areas }
}

// Returns the spans in reading order, and the index of each one's left wall.
fn find_spans(walls: [Run]) -> (List<Run>, List<u32>) {
  proved require are_in_order(walls), walls.size <= max_pixels
  claim are_spans_of(result.0, result.1, walls, walls.size)
    and result.0.size <= max(walls.size - 1, 0)

  var spans = List<Run>(), left_walls = List<u32>()
  spans.reserve(walls.size)
  left_walls.reserve(walls.size)
  for at in 1..walls.size {
    (left, right) = (walls[at - 1], walls[at])
    if left.y != right.y { continue }
    spans.push(Run { y: left.y, start: left.end, end: right.start })
    left_walls.push(u32(at - 1))
  }

  (spans, left_walls)
}

// The columns from the start of a row's first wall to the end of its last.
data Extent { start: u32, end: u32 }

// The extent of each of a part's rows, from row `top` down. All that's beyond them is outside it.
data Extents { top: u32, rows: List<Extent> }

// Whether a row's extent is right, going by the first `limit` walls.
spec fn Extent.is_of(self, walls: [Run], y: Int, limit: Int) -> Bool {
  0 <= limit <= walls.size
    and (every at in 0..limit {
      if walls[at].y == y { @start <= walls[at].start and walls[at].end <= @end }
    })
    and (@end == 0
      or ((any at in 0..limit { walls[at].y == y and walls[at].start == @start })
        and any at in 0..limit { walls[at].y == y and walls[at].end == @end }))
}

fn find_extents(walls: [Run]) -> Extents {
  proved require are_in_order(walls)
  claim every wall in walls { 0 <= wall.y - result.top < result.rows.size }
  claim every down, row in result.rows { row.is_of(walls, result.top + down, walls.size) }

  if walls.is_empty() { return Extents { top: 0, rows: [] } }

  (top, bottom) = (walls[0].y, walls[walls.size - 1].y)
  var rows = List.filled(Int(bottom - top) + 1, Extent { start: 0, end: 0 })
  for at, wall in walls {
    invariant every down, row in rows { row.is_of(walls, top + down, at) }

    edit row = rows[wall.y - top]
    if row.end == 0 { row.start = wall.start }
    row.end = wall.end
  }

  Extents { top, rows }
}

// Whether a span touches what's outside, in the row above it or the row below.
fn Extents.lets_out(self, span: Run, reach: Reach) -> Bool {
  (start, end) = (Int(span.start) - reach, Int(span.end) + reach)
  not (@takes_in(Int(span.y) - 1, start, end) and @takes_in(Int(span.y) + 1, start, end))
}

fn Extents.takes_in(self, y: Int, start: Int, end: Int) -> Bool {
  proved require -1 <= y <= 1 << 32

  @rows.get(y - @top) is some(row) and row.start <= start and end <= row.end
}
