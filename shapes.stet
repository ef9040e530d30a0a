// What each measurement means, for the claims on `find`. None of this is compiled.
//
// A measurement is defined by which pixels a shape has, so nothing else on the tray can change it.

import ./image { Image }

// The pixels that have one label, on a plane that's otherwise empty.
pub spec data Shape { width: Int, height: Int, labels: List<u32>, label: Int }

pub spec fn shape_of(image: Image, labels: [u32], label: Int) -> Shape {
  Shape { width: image.width, height: image.height, labels, label }
}

pub spec fn Shape.has(self, x: Int, y: Int) -> Bool {
  opaque

  claim if result { 0 <= x < @width and 0 <= y < @height }

  0 <= x < @width
    and 0 <= y < @height
    and @labels.get(y * @width + x) is some(label)
    and label == @label
}

// Adds up a value over the shape's pixels.
pub spec fn Shape.total(self, value: fn(Int, Int) -> Int) -> Int {
  range_list(0, @height).sum(y => @row_total(y, value))
}

pub spec fn Shape.row_total(self, y: Int, value: fn(Int, Int) -> Int) -> Int {
  range_list(0, @width).sum(x => if @has(x, y) { value(x, y) } else { 0 })
}

pub spec fn Shape.area(self) -> Int { @total((_, _) => 1) }

pub spec fn Shape.center_x(self) -> F64 { rounded(@total((x, _) => x)) / rounded(@area()) }

pub spec fn Shape.center_y(self) -> F64 { rounded(@total((_, y) => y)) / rounded(@area()) }

// Adds up a value over each pair of the shape's pixels, given how far across and down they lie from
// each other. So it's the same wherever the shape is.
pub spec fn Shape.total_of_pairs(self, value: fn(Int, Int) -> Int) -> Int {
  @total((x, y) => @total((other_x, other_y) => value(x - other_x, y - other_y))) / 2
}

// The usual formula for the axis along which a shape is most spread out.
pub spec fn Shape.tilt(self) -> F64 {
  spread_x = @total_of_pairs((across, _) => across * across)
  spread_y = @total_of_pairs((_, down) => down * down)
  lean = @total_of_pairs((across, down) => across * down)
  rounded(2 * lean).atan2(rounded(spread_x - spread_y)).to_degrees() / 2.0
}

// The number of a pixel's sides that have no more of the shape beyond them.
pub spec fn Shape.open_sides(self, x: Int, y: Int) -> Int {
  Int(not @has(x - 1, y))
    + Int(not @has(x + 1, y))
    + Int(not @has(x, y - 1))
    + Int(not @has(x, y + 1))
}

pub spec fn Shape.perimeter(self) -> Int { @total((x, y) => @open_sides(x, y)) }

pub spec fn Shape.touches_edge(self) -> Bool {
  any y in 0..@height {
    any x in 0..@width {
      @has(x, y) and (x == 0 or x == @width - 1 or y == 0 or y == @height - 1)
    }
  }
}

// The float that's nearest to a whole number. No image's totals are too large for this.
spec fn rounded(number: Int) -> F64 {
  if -(1 << 127) <= number < 1 << 127 { F64(i128(number)) } else { F64.infinity() }
}
