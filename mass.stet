// Works out how far one center lies from another.

import ./shapes { Shape }

// A number of pixels, and the totals of their x and their y.
pub data Mass { area: Int, sum_x: Int, sum_y: Int }

pub spec fn Mass.fits_an_image(self) -> Bool {
  0 <= @area < 1 << 31 and 0 <= @sum_x < 1 << 62 and 0 <= @sum_y < 1 << 62
}

pub spec fn Mass.is_of(self, shape: Shape) -> Bool {
  @area == shape.area()
    and @sum_x == shape.total((x, _) => x)
    and @sum_y == shape.total((_, y) => y)
}

pub fn Mass.plus(self, other: Mass) -> Mass {
  proved require @fits_an_image(), other.fits_an_image()

  Mass { area: @area + other.area, sum_x: @sum_x + other.sum_x, sum_y: @sum_y + other.sum_y }
}

pub fn Mass.offset_x(self, from: Mass) -> F64 {
  mean_less_mean(@sum_x, @area, from.sum_x, from.area)
}

pub fn Mass.offset_y(self, from: Mass) -> F64 {
  mean_less_mean(@sum_y, @area, from.sum_y, from.area)
}

// The subtraction is exact, so an offset is the same, to the last bit, wherever its part lies.
fn mean_less_mean(sum: Int, count: Int, other_sum: Int, other_count: Int) -> F64 {
  F64(i128(sum) * other_count - i128(other_sum) * count) / F64(i128(count) * other_count)
}
