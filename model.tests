// A slow version of the library, which works a pixel at a time from the spec's words. It mustn't
// call any of the library's code.

import ./drawing { Drawing }

pub data Point { x: Int, y: Int }

const sides: List<(Int, Int)> = [(1, 0), (-1, 0), (0, 1), (0, -1)]
const corners: List<(Int, Int)> = [(1, 1), (-1, 1), (1, -1), (-1, -1)]

// Returns the pixels of each region that isn't a speck, in the reading order of their first ones.
pub fn kept_regions(drawing: Drawing, do_corners_touch: Bool, min_area: Int) -> List<Set<Point>> {
  var foreground = Set<Point>()
  for at, pixel in drawing.pixels {
    if pixel != 0 {
      foreground.add(Point { x: at % drawing.width, y: at / drawing.width })
    }
  }

  pieces(foreground, do_corners_touch).filter(region => region.size >= min_area)
}

pub fn labels(drawing: Drawing, regions: [Set<Point>]) -> List<u32> {
  var painted = List.filled(drawing.pixels.size, u32(0))
  for index, region in regions {
    for point in region { painted[point.y * drawing.width + point.x] = u32(index + 1) }
  }

  painted
}

pub fn center(region: Set<Point>) -> (F64, F64) {
  points = region.keys()
  size = F64(points.size)
  (F64(points.sum(point => point.x)) / size, F64(points.sum(point => point.y)) / size)
}

// Whether the pixels are more spread out along this angle than along others, both near and far.
pub fn is_long_axis(region: Set<Point>, degrees: F64) -> Bool {
  most = spread_along(region, degrees) * (1.0 + 1e-12)
  [-0.01, 0.01, 45.0, 90.0].all(turn => spread_along(region, degrees + turn) <= most)
}

// Finds the direction of greatest variance by ever finer turns, and measures along and across it.
pub fn elongation(region: Set<Point>) -> F64 {
  var axis = 0.0, turn = 45.0
  for _ in 0..16 {
    axis =
      [axis - turn, axis, axis + turn].max_by(degrees => spread_along(region, degrees)) else axis
    turn /= 2.0
  }

  (solid_variance(region, axis) / solid_variance(region, axis + 90.0)).sqrt()
}

fn solid_variance(region: Set<Point>, degrees: F64) -> F64 {
  spread_along(region, degrees) / F64(region.size) + 1.0 / 12.0
}

fn spread_along(region: Set<Point>, degrees: F64) -> F64 {
  (center_x, center_y) = center(region)
  (cos, sin) = (degrees.to_radians().cos(), degrees.to_radians().sin())
  var total = 0.0
  for point in region {
    total += ((F64(point.x) - center_x) * cos + (F64(point.y) - center_y) * sin).powi(2)
  }

  total
}

pub fn perimeter(region: Set<Point>) -> Int {
  region.keys().sum(point => sides.count(((dx, dy)) => not region.has(Point {
    x: point.x + dx,
    y: point.y + dy,
  })))
}

pub fn touches_edge(region: Set<Point>, drawing: Drawing) -> Bool {
  region.any(point => not (0 < point.x < drawing.width - 1 and 0 < point.y < drawing.height - 1))
}

// Returns the spaces that the region would shut in if it were alone on the tray. Where its pixels
// touch at a corner, a space can't pass between them, and where they don't, it can.
pub fn holes(region: Set<Point>, do_corners_touch: Bool) -> List<Set<Point>> {
  (xs, ys) =
    (region.keys().map(point => point.x).sorted(), region.keys().map(point => point.y).sorted())
  var around = Set<Point>()
  for y in ys[0] - 1..=ys[ys.size - 1] + 1 {
    for x in xs[0] - 1..=xs[xs.size - 1] + 1 {
      if not region.has(Point { x, y }) { around.add(Point { x, y }) }
    }
  }

  // The first piece has the margin, so it's the outside.
  copy pieces(around, not do_corners_touch)[1..]
}

pub fn filled_area(region: Set<Point>, all_holes: [Set<Point>]) -> Int {
  region.size + all_holes.sum(hole => hole.size)
}

// A hole's center, minus that of its region with every hole filled.
pub fn offset(hole: Set<Point>, region: Set<Point>, all_holes: [Set<Point>]) -> (F64, F64) {
  var filled = copy region
  for each_hole in all_holes { filled.add_all(each_hole) }
  (center(hole).0 - center(filled).0, center(hole).1 - center(filled).1)
}

pub fn covered(hole: Set<Point>, drawing: Drawing) -> Int {
  hole.count(point => drawing.pixels[point.y * drawing.width + point.x] != 0)
}

// Draws just these pixels, on a tray of the same size.
pub fn alone(points: Set<Point>, tray: Drawing) -> Drawing {
  Drawing { ..tray, pixels: labels(tray, [points]).map(label => u8(label)) }
}

// Returns, for each region, the label of the one that has it in the smallest hole, or else 0.
pub fn parents(regions: [Set<Point>], do_corners_touch: Bool) -> List<u32> {
  var walled = List<(u32, Set<Point>)>()
  for index, region in regions {
    for hole in holes(region, do_corners_touch) { walled.push((u32(index + 1), hole)) }
  }

  walled.sort_by(((_, hole)) => hole.size)
  regions.map(region => walled.first_where(((_, hole)) => hole.has_all(region))?.0 else 0)
}

// Splits a set into the pieces that paths join, by flooding from each point in turn.
fn pieces(points: Set<Point>, do_corners_touch: Bool) -> List<Set<Point>> {
  steps = if do_corners_touch { sides + corners } else { sides }
  var found = List<Set<Point>>(), seen = Set<Point>()
  for first in points {
    if seen.has(first) { continue }

    var piece = Set<Point>(), waiting: List<Point> = [first]
    while waiting.pop() is some(point) {
      if not points.has(point) or piece.has(point) { continue }
      piece.add(point)
      for (dx, dy) in steps { waiting.push(Point { x: point.x + dx, y: point.y + dy }) }
    }

    seen.add_all(piece)
    found.push(piece)
  }

  found
}
