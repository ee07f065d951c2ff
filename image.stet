// Pictures, and sets of them. A set's pixels and indexes are in one list each, picture by picture.

import ./color { Color }

// The pixels go row by row from the top left, with no gaps between rows.
pub data Image { pixels: [Color], width: Int, height: Int }

pub fn Image.has_true_dimensions(self) -> Bool {
  @width >= 0 and @height >= 0 and @width.checked_mul(@height) == @pixels.size
}

// Pictures may share their pixels, so memory puts no limit on the total.
pub fn count_pixels(images: [Image]) -> i128 {
  claim never panics
  claim result == pixels_of(images).size

  images.sum(image => i128(image.pixels.size))
}

pub fn join_pixels(images: [Image]) -> List<Color> {
  proved require pixels_of(images).size <= 1 << 48

  claim never panics
  claim result == pixels_of(images)

  var pixels = List<Color>()
  pixels.reserve(Size(count_pixels(images)))
  for image in images { pixels.extend(image.pixels) }
  pixels
}

pub fn have_equal_dimensions(images: [Image]) -> Bool {
  images.all(image => image.width == images[0].width and image.height == images[0].height)
}

// All the pictures' pixels, in the order given.
pub spec fn pixels_of(images: [Image]) -> [Color] {
  claim result.size == images.sum(image => image.pixels.size)

  last = images.last() else return []
  pixels_of(images[..images.size - 1]) + last.pixels
}

// Where a picture begins among its set's pixels or indexes.
pub spec fn start_of(images: [Image], number: Int) -> Int {
  require 0 <= number <= images.size

  images[..number].sum(image => image.pixels.size)
}

// One picture's part of a list that has an item for each of its set's pixels.
pub spec fn part_of<T: Exact>(items: [T], images: [Image], number: Int) -> [T] {
  require 0 <= number < images.size, items.size == pixels_of(images).size

  items[start_of(images, number)..start_of(images, number + 1)]
}

pub proof fn pictures_follow_in_turn(images: [Image]) {
  claim start_of(images, 0) == 0 and start_of(images, images.size) == pixels_of(images).size
  claim every number, image in images {
    start_of(images, number + 1) == start_of(images, number) + image.pixels.size
  }

  claim every later in 0..=images.size {
    every number in 0..=later { 0 <= start_of(images, number) <= start_of(images, later) }
  }

  claim every number, image in images { part_of(pixels_of(images), images, number) == image.pixels }
}
