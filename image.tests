fn bitmap_of(pixels: [u8], width: Int, height: Int, stride: Int) -> Bitmap {
  Bitmap.of(Image { pixels, width, height, stride })
}

test "rows leave out their padding, which the last one needn't have" {
  bitmap = bitmap_of("ab..cd", 2, 2, 4)
  expect bitmap.row(0) == "ab"
  expect bitmap.row(1) == "cd"
}

test "an image with no pixels has no rows" {
  expect bitmap_of([], 0, each(0, 5, Int.max_value()), 3).height == 0
  expect bitmap_of([], 5, 0, 5).height == 0
}

test "an impossible shape is refused" {
  expect bitmap_of("abcd", -1, 2, 2) fails :bad_shape
  expect bitmap_of("abcd", 2, -1, 2) fails :bad_shape
  expect bitmap_of("abcd", 2, 2, 1) fails :bad_shape
  expect bitmap_of([], 5, 0, 0) fails :bad_shape
  expect bitmap_of([], 0, -1, 0) fails :bad_shape
  expect bitmap_of("abc", 2, 2, 2) fails :pixels_too_short
  expect bitmap_of("abcd", 2, 2, Int.max_value()) fails :pixels_too_short
  expect bitmap_of("abcd", max_pixels, 1, max_pixels) fails :pixels_too_short
  expect bitmap_of("abcd", 1 << 16, 1 << 15, 1 << 16) fails :too_large
  expect bitmap_of("abcd", 1 << 32, 1 << 32, 1 << 32) fails :too_large
}

test "every row of an accepted image can be read" (image: Image) {
  bitmap = Bitmap.of(image) catch _ { return }
  for y in 0..bitmap.height { expect bitmap.row(y).size == image.width }
}
