// The formulas for the sum of a range of numbers, and of their squares.

pub proof fn sums_of_a_range(start: Int, size: Int) {
  require 0 <= start, 0 <= size, start + size <= 1 << 31
  decreases size

  spec sum_x = range_list(start, start + size).sum(x => x)
  spec sum_xx = range_list(start, start + size).sum(x => x * x)
  spec sum_k = sum_x - size * start
  claim 2 * sum_k == size * (size - 1)
  claim 3 * (sum_xx - start * (sum_x + sum_k)) == sum_k * (2 * size - 1)
  claim 0 <= sum_x <= size * (start + size) and 0 <= sum_xx <= size << 62

  if size > 0 { sums_of_a_range(start, size - 1) }
}
