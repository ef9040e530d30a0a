// Works out how far one center lies from another.

// A number of pixels, and the totals of their x and their y.
pub data Mass { area: Int, sum_x: Int, sum_y: Int }

pub fn Mass.plus(self, other: Mass) -> Mass {
  Mass { area: @area + other.area, sum_x: @sum_x + other.sum_x, sum_y: @sum_y + other.sum_y }
}

pub fn Mass.offset_x(self, from: Mass) -> F64 {
  mean_less_mean(@sum_x, @area, from.sum_x, from.area)
}

pub fn Mass.offset_y(self, from: Mass) -> F64 {
  mean_less_mean(@sum_y, @area, from.sum_y, from.area)
}

// The subtraction is exact, so an offset is the same, to the last bit, wherever its part lies.
fn mean_less_mean(sum: Int, count: Int, other_sum: Int, other_count: Int) -> F64 {
  F64(i128(sum) * other_count - i128(other_sum) * count) / F64(i128(count) * other_count)
}
