// Pictures, and sets of them. A set's pixels and indexes are in one list each, picture by picture.

import ./color { Color }

// The pixels go row by row from the top left, with no gaps between rows.
pub data Image { pixels: [Color], width: Int, height: Int }

pub fn Image.has_true_dimensions(self) -> Bool {
  @width >= 0 and @height >= 0 and @width.checked_mul(@height) == @pixels.size
}

// Pictures may share their pixels, so memory puts no limit on the total.
pub fn count_pixels(images: [Image]) -> i128 { images.sum(image => i128(image.pixels.size)) }

pub fn join_pixels(images: [Image]) -> List<Color> {
  var pixels = List<Color>()
  pixels.reserve(Size(count_pixels(images)))
  for image in images { pixels.extend(image.pixels) }
  pixels
}

pub fn have_one_shape(images: [Image]) -> Bool {
  images.all(image => image.width == images[0].width and image.height == images[0].height)
}
