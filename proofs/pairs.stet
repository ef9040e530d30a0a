// Shows that a total over pairs of pixels can be worked out from totals over single ones.

import ../shapes { Shape }

pub proof fn total_is_scaled(
  shape: Shape,
  factor: Int,
  value: fn(Int, Int) -> Int,
  scaled: fn(Int, Int) -> Int,
) {
  require every y in 0..shape.height {
    every x in 0..shape.width { scaled(x, y) == factor * value(x, y) }
  }

  claim shape.total(scaled) == factor * shape.total(value)

  prove every y in 0..shape.height {
    shape.row_total(y, scaled) == factor * shape.row_total(y, value)
  } by {
    sum_scaled(
      range_list(0, shape.width),
      factor,
      x => if shape.has(x, y) { value(x, y) } else { 0 },
      x => if shape.has(x, y) { scaled(x, y) } else { 0 },
    )
  }

  sum_scaled(
    range_list(0, shape.height),
    factor,
    y => shape.row_total(y, value),
    y => shape.row_total(y, scaled),
  )
}

pub proof fn totals_add(
  shape: Shape,
  first: fn(Int, Int) -> Int,
  second: fn(Int, Int) -> Int,
  both: fn(Int, Int) -> Int,
) {
  require every y in 0..shape.height {
    every x in 0..shape.width { both(x, y) == first(x, y) + second(x, y) }
  }

  claim shape.total(both) == shape.total(first) + shape.total(second)

  prove every y in 0..shape.height {
    shape.row_total(y, both) == shape.row_total(y, first) + shape.row_total(y, second)
  }
}

// The total of a * uv + b * u + c * v + d.
pub proof fn total_of_a_mix(
  shape: Shape,
  mix: fn(Int, Int) -> Int,
  a: Int,
  uv: fn(Int, Int) -> Int,
  b: Int,
  u: fn(Int, Int) -> Int,
  c: Int,
  v: fn(Int, Int) -> Int,
  d: Int,
) {
  require every y in 0..shape.height {
    every x in 0..shape.width { mix(x, y) == a * uv(x, y) + b * u(x, y) + c * v(x, y) + d }
  }

  claim shape.total(mix)
    == a * shape.total(uv) + b * shape.total(u) + c * shape.total(v) + d * shape.area()

  total_is_scaled(shape, a, uv, (x, y) => a * uv(x, y))
  total_is_scaled(shape, b, u, (x, y) => b * u(x, y))
  total_is_scaled(shape, c, v, (x, y) => c * v(x, y))
  total_is_scaled(shape, d, (_, _) => 1, (_, _) => d)
  totals_add(
    shape,
    (x, y) => a * uv(x, y),
    (x, y) => b * u(x, y),
    (x, y) => a * uv(x, y) + b * u(x, y),
  )
  totals_add(shape, (x, y) => c * v(x, y), (_, _) => d, (x, y) => c * v(x, y) + d)
  totals_add(shape, (x, y) => a * uv(x, y) + b * u(x, y), (x, y) => c * v(x, y) + d, mix)
}

// `value` is how far apart two pixels are in u, times how far apart they are in v.
pub proof fn pairs_from_totals(
  shape: Shape,
  value: fn(Int, Int) -> Int,
  uv: fn(Int, Int) -> Int,
  u: fn(Int, Int) -> Int,
  v: fn(Int, Int) -> Int,
) {
  require every y in 0..shape.height {
    every x in 0..shape.width {
      uv(x, y) == u(x, y) * v(x, y) and every j in 0..shape.height {
        every i in 0..shape.width {
          value(x - i, y - j) == (u(x, y) - u(i, j)) * (v(x, y) - v(i, j))
        }
      }
    }
  }

  claim shape.total_of_pairs(value)
    == shape.total(uv) * shape.area() - shape.total(u) * shape.total(v)

  (area, sum_uv, sum_u, sum_v) = (shape.area(), shape.total(uv), shape.total(u), shape.total(v))
  prove every y in 0..shape.height {
    every x in 0..shape.width {
      shape.total((i, j) => value(x - i, y - j))
        == area * uv(x, y) - sum_v * u(x, y) - sum_u * v(x, y) + sum_uv
    }
  } by {
    total_of_a_mix(shape, (i, j) => value(x - i, y - j), 1, uv, -v(x, y), u, -u(x, y), v, uv(x, y))
  }

  total_of_a_mix(
    shape,
    (x, y) => shape.total((i, j) => value(x - i, y - j)),
    area,
    uv,
    -sum_v,
    u,
    -sum_u,
    v,
    sum_uv,
  )
}

pub proof fn spread_from_totals(shape: Shape) {
  spec area = shape.area()
  spec sum_x = shape.total((x, _) => x)
  spec sum_y = shape.total((_, y) => y)

  claim shape.total_of_pairs((across, _) => across * across)
    == shape.total((x, _) => x * x) * area - sum_x * sum_x
  claim shape.total_of_pairs((_, down) => down * down)
    == shape.total((_, y) => y * y) * area - sum_y * sum_y
  claim shape.total_of_pairs((across, down) => across * down)
    == shape.total((x, y) => x * y) * area - sum_x * sum_y

  pairs_from_totals(
    shape,
    (across, _) => across * across,
    (x, _) => x * x,
    (x, _) => x,
    (x, _) => x,
  )
  pairs_from_totals(shape, (_, down) => down * down, (_, y) => y * y, (_, y) => y, (_, y) => y)
  pairs_from_totals(
    shape,
    (across, down) => across * down,
    (x, y) => x * y,
    (x, _) => x,
    (_, y) => y,
  )
}
