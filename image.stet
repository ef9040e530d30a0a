// The caller's image, and the check of its shape.

// A black-and-white image, with one byte for each pixel. Zero is background, and any other value is
// foreground. The top row comes first, and each row begins `stride` bytes after the one above it.
pub data Image { pixels: [u8], width: Int, height: Int, stride: Int }

// The most pixels that an image can have. Labels, and the library's own indexes, have 32 bits.
export const max_pixels = 0x7fff_ffff

pub type Side = Int where 0 <= it <= max_pixels

// Why an image can't be read.
pub type BadImage =
  // The width or the height is negative, or the stride is less than the width.
  | bad_shape
  // It has more than `max_pixels`.
  | too_large
  // `pixels` ends before the last row does.
  | pixels_too_short

// An image whose shape has been checked.
pub type Bitmap { pixels: [u8], pub readonly width: Side, pub readonly height: Side, stride: Size }
  where width * height <= max_pixels
  claim @height == 0 or (@height - 1) * @stride + @width <= @pixels.size

pub spec fn Bitmap.is_of(self, image: Image) -> Bool {
  if image.width == 0 or image.height == 0 { return @width == 0 and @height == 0 }
  @width == image.width
    and @height == image.height
    and @pixels == image.pixels
    and (@height == 1 or @stride == image.stride)
}

pub fn Bitmap.of(image: Image) -> Bitmap fails BadImage {
  claim if succeeds { result.is_of(image) }

  Image { pixels, width, height, stride } = image
  if width < 0 or height < 0 or stride < width { fail :bad_shape }
  if width == 0 or height == 0 { return Bitmap { pixels, width: 0, height: 0, stride: 0 } }
  if i128(width) * height > max_pixels { fail :too_large }

  // The last row doesn't need its padding, so the image can be a window on a larger one.
  if i128(stride) * (height - 1) + width > pixels.size { fail :pixels_too_short }
  Bitmap { pixels, width, height, stride: if height == 1 { width } else { stride } }
}

pub spec fn Bitmap.is_foreground(self, x: Int, y: Int) -> Bool {
  @pixels.get(y * @stride + x) is some(pixel) and pixel != 0
}

pub fn Bitmap.row(self, y: Size) -> [u8] {
  require y < @height
  claim result.size == @width
  claim every x in 0..@width { (result[x] != 0) == @is_foreground(x, y) }

  @pixels[y * @stride..][..@width]
}
