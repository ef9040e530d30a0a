// What each measurement means, for the claims on `find`. None of this is compiled.
//
// A measurement is defined by which pixels a shape has, so nothing else on the tray can change it.

import ./image { Image }

// The pixels that have one label, on a plane that's otherwise empty.
pub spec data Shape { width: Int, height: Int, labels: List<u32>, label: Int }

pub spec fn shape_of(image: Image, labels: [u32], label: Int) -> Shape {
  Shape { width: image.width, height: image.height, labels, label }
}

pub spec fn Shape.has(self, x: Int, y: Int) -> Bool {
  opaque

  claim if result { 0 <= x < @width and 0 <= y < @height }

  0 <= x < @width
    and 0 <= y < @height
    and @labels.get(y * @width + x) is some(label)
    and label == @label
}

// Adds up a value over the shape's pixels.
pub spec fn Shape.total(self, value: fn(Int, Int) -> Int) -> Int {
  range_list(0, @height)
    .sum(y => range_list(0, @width).sum(x => if @has(x, y) { value(x, y) } else { 0 }))
}

pub spec fn Shape.area(self) -> Int { @total((_, _) => 1) }

pub spec fn Shape.center_x(self) -> F64 { rounded(@total((x, _) => x)) / rounded(@area()) }

pub spec fn Shape.center_y(self) -> F64 { rounded(@total((_, y) => y)) / rounded(@area()) }

// The float that's nearest to a whole number. No image's totals are too large for this.
spec fn rounded(number: Int) -> F64 {
  if -(1 << 127) <= number < 1 << 127 { F64(i128(number)) } else { F64.infinity() }
}
