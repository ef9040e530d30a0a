// Shows that a sweep's groups never cross, which is where it matters that the image is flat.
//
// The front is the staircase of points along which the sweep's finished part ends. It has one point
// at each place from left to right.

import ../shapes { Point }
import ./sweep { Sweep, merged, name_is_later }

pub spec fn front(x: Int, y: Int, place: Int) -> Point {
  if place >= x { Point { x: place, y } } else { Point { x: place + 1, y: y + 1 } }
}

pub spec fn group_at(sweep: Sweep, x: Int, y: Int, place: Int) -> Point {
  sweep.group(x, y, front(x, y, place))
}

// Whether two different groups take turns at four places that are in order.
pub spec fn cross(sweep: Sweep, x: Int, y: Int, p: Int, q: Int, r: Int, s: Int) -> Bool {
  p < q < r < s
    and group_at(sweep, x, y, p) == group_at(sweep, x, y, r)
    and group_at(sweep, x, y, q) == group_at(sweep, x, y, s)
    and group_at(sweep, x, y, p) != group_at(sweep, x, y, q)
}

// The place on the last front that had the group which a place has now, unless that group is new.
spec fn last_place(sweep: Sweep, x: Int, y: Int, place: Int) -> Int {
  partner = sweep.partner(x, y)
  if place == x { partner.x - (partner.y - y) } else { place }
}

// A square puts a in the place of d, and may join the groups on either side of it.
proof fn front_moves(sweep: Sweep, x: Int, y: Int, place: Int) {
  spec a = Point { x, y }
  spec name = group_at(sweep, x, y, place)
  spec last_name = group_at(sweep, x + 1, y, last_place(sweep, x, y, place))

  require sweep.is_stage(x, y), x < sweep.shape.width, y < sweep.shape.height

  claim if place != x { name != a }
  claim if place == x and sweep.partner(x, y) == a {
    name == a
  } else if sweep.joins_b_to_c(x, y) {
    name == merged(last_name, group_at(sweep, x + 1, y, x + 1), group_at(sweep, x + 1, y, x - 1))
  } else {
    name == last_name
  }

  name_is_later(sweep, x, y, front(x, y, place))
  name_is_later(sweep, x + 1, y, a)
  name_is_later(sweep, x + 1, y, Point { x: x + 1, y })
  name_is_later(sweep, x + 1, y, Point { x, y: y + 1 })
}

// A new row's front is the last one's, a place further on.
proof fn front_starts_a_row(sweep: Sweep, y: Int, place: Int) {
  spec width = sweep.shape.width

  require sweep.is_stage(width, y), y < sweep.shape.height

  claim group_at(sweep, width, y, place) == group_at(sweep, -1, y + 1, place + 1)

  name_is_later(sweep, -1, y + 1, front(width, y, place))
  name_is_later(sweep, -1, y + 1, front(-1, y + 1, place + 1))
}

pub proof fn groups_never_cross(sweep: Sweep, x: Int, y: Int, p: Int, q: Int, r: Int, s: Int) {
  require sweep.is_stage(x, y)
  decreases (sweep.shape.height - y, sweep.shape.width - x)
  claim not cross(sweep, x, y, p, q, r, s)

  if y == sweep.shape.height {
    name_is_later(sweep, x, y, front(x, y, p))
    name_is_later(sweep, x, y, front(x, y, q))
  } else if x == sweep.shape.width {
    front_starts_a_row(sweep, y, p)
    front_starts_a_row(sweep, y, q)
    front_starts_a_row(sweep, y, r)
    front_starts_a_row(sweep, y, s)
    groups_never_cross(sweep, -1, y + 1, p + 1, q + 1, r + 1, s + 1)
  } else {
    front_moves(sweep, x, y, p)
    front_moves(sweep, x, y, q)
    front_moves(sweep, x, y, r)
    front_moves(sweep, x, y, s)
    (i, j) = (last_place(sweep, x, y, p), last_place(sweep, x, y, q))
    (k, l) = (last_place(sweep, x, y, r), last_place(sweep, x, y, s))
    groups_never_cross(sweep, x + 1, y, i, j, k, l)

    // If they cross because b has joined c, then one of those already crossed the other group.
    prove every side in x - 1..x + 2 {
      not cross(sweep, x + 1, y, i, j, side, l)
        and not cross(sweep, x + 1, y, side, j, k, l)
        and not cross(sweep, x + 1, y, j, k, l, side)
        and not cross(sweep, x + 1, y, i, side, k, l)
        and not cross(sweep, x + 1, y, i, j, k, side)
        and not cross(sweep, x + 1, y, side, i, j, k)
    } by {
      groups_never_cross(sweep, x + 1, y, i, j, side, l)
      groups_never_cross(sweep, x + 1, y, side, j, k, l)
      groups_never_cross(sweep, x + 1, y, j, k, l, side)
      groups_never_cross(sweep, x + 1, y, i, side, k, l)
      groups_never_cross(sweep, x + 1, y, i, j, k, side)
      groups_never_cross(sweep, x + 1, y, side, i, j, k)
    }
  }
}
