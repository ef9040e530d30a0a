// What the buffers hold before a call.

import ./listing { Hole }
import ./output { Blob }

pub const stale_label: u32 = 999_999

pub const stale_blob = Blob {
  area: -1,
  center_x: -1.0,
  center_y: -1.0,
  tilt: -1.0,
  elongation: -1.0,
  perimeter: -1,
  holes: -1,
  parent: stale_label,
  touches_edge: true,
  filled_area: -1,
}

pub const stale_hole = Hole {
  part: stale_label,
  area: -1,
  center_x: -1.0,
  center_y: -1.0,
  tilt: -1.0,
  elongation: -1.0,
  perimeter: -1,
  offset_x: -1.0,
  offset_y: -1.0,
  covered: -1,
}
