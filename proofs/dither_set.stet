// Why what's true of a set's one list of pixels is true of each of its pictures.

part of dither_set

// Whether `is_flat` is right about the first `count` pictures.
spec fn marks_flat_areas(images: [Image], count: Int, pixels: [Color], is_flat: [Bool]) -> Bool {
  pixels.size == pixels_of(images).size and count <= images.size and every number in 0..count {
    every at in 0..images[number].pixels.size {
      is_flat.get(start_of(images, number) + at)
        == is_in_flat_area(part_of(pixels, images, number), images[number].width, at)
    }
  }
}

proof fn marks_spare_flat_areas(
  images: [Image],
  pixels: [Color],
  is_flat: [Bool],
  palette: [Color],
  indexes: [u8],
) {
  require pixels.size <= 1 << 48, marks_flat_areas(images, images.size, pixels, is_flat)
  require are_fitting(pixels, is_flat, palette, indexes)

  claim spares_flat_areas(images, pixels, palette, indexes)

  // `are_fitting` only promises the nearest entry to a visible pixel, which every flat one is.
  prove every number, image in images {
    from = start_of(images, number)
    every at in 0..image.pixels.size {
      if is_in_flat_area(part_of(pixels, images, number), image.width, at) {
        pixels[from + at].alpha != 0
      }
    }
  } by {
    flat_pixels_are_visible(part_of(pixels, images, number), image.width)
  }
}

proof fn steady_frames_have_no_flicker(images: [Image], pixels: [Color], indexes: [u8]) {
  require images.size > 0,
    have_equal_pixel_counts(images),
    pixels.size == pixels_of(images).size,
    indexes.size == pixels.size
  require every place in 0..images[0].pixels.size {
    is_steady(pixels, images[0].pixels.size, place, indexes)
  }

  claim has_no_flicker(images, pixels, indexes)

  frame_size = images[0].pixels.size
  prove every number in 0..images.size {
    every place in 0..frame_size {
      place_of(start_of(images, number) + place, frame_size) == place
    }
  } by {
    frames_line_up(images, number)
  }
}

proof fn frames_line_up(images: [Image], number: Int) {
  require 0 <= number < images.size, have_equal_pixel_counts(images)
  decreases number

  spec frame_size = images[0].pixels.size

  claim every place in 0..frame_size {
    place_of(start_of(images, number) + place, frame_size) == place
  } by {
    if number > 0 { frames_line_up(images, number - 1) }

    // This frame's pixel is one frame's size past the last one's.
    places_repeat(frame_size, start_of(images, max(number - 1, 0)) + place)
  }
}

// Each index comes from a pixel of the same color and place, which is flat or has kept its match.
proof fn steady_frames_keep_matches(
  images: [Image],
  pixels: [Color],
  is_flat: [Bool],
  palette: [Color],
  reserved_count: Int,
  dithered: [u8],
  indexes: [u8],
) {
  require images.size > 0, have_equal_pixel_counts(images)
  require is_flat.size == pixels.size, dithered.size == pixels.size, indexes.size == pixels.size
  require marks_flat_areas(images, images.size, pixels, is_flat)
  require every at, pixel in pixels {
    is_flat[at] or keeps_match(palette, reserved_count, dithered[at], pixel)
  }

  require every at, pixel in pixels {
    size = images[0].pixels.size
    is_given(pixels, size, dithered, place_of(at, size), pixel, indexes[at])
  }

  claim keeps_matches(images, true, pixels, palette, reserved_count, indexes)

  frame_size = images[0].pixels.size
  prove every at, pixel in pixels {
    if is_flat[at] {
      is_flat_in_a_frame(images, pixels, place_of(at, frame_size), pixel)
    }
  } by {
    number = picture_at(images, images.size, at)
    frames_line_up(images, number)
  }

  prove every number in 0..images.size {
    every place in 0..frame_size {
      place_of(start_of(images, number) + place, frame_size) == place
    }
  } by {
    frames_line_up(images, number)
  }
}

// Which of the first `count` pictures has the set's pixel at `at`.
spec fn picture_at(images: [Image], count: Int, at: Int) -> Int {
  require 0 < count <= images.size, 0 <= at < start_of(images, count)
  decreases count

  claim 0 <= result < count and start_of(images, result) <= at < start_of(images, result + 1)

  if at < start_of(images, count - 1) { picture_at(images, count - 1, at) } else { count - 1 }
}

// Where every pixel has its nearest entry, there's nothing to speckle or flicker.
pub proof fn exact_indexes_are_good(
  images: [Image],
  is_animation: Bool,
  pixels: [Color],
  palette: [Color],
  indexes: [u8],
) {
  require pixels.size == pixels_of(images).size, indexes.size == pixels.size, palette.size <= 256
  require not is_animation or have_equal_pixel_counts(images)
  require every at, pixel in pixels { is_nearest(palette, indexes[at], pixel) }

  claim spares_flat_areas(images, pixels, palette, indexes)
  claim if is_animation { has_no_flicker(images, pixels, indexes) }

  pictures_follow_in_turn(images)
}

// What holds of `pixels`, which may have been cleared, holds of the pictures as they were given.
pub proof fn holds_before_clearing(
  images: [Image],
  is_animation: Bool,
  pixels: [Color],
  palette: [Color],
  indexes: [u8],
) {
  require pixels.size <= 1 << 48,
    pixels == pixels_of(images) or pixels == without_faint(pixels_of(images))
  require indexes.size == pixels.size,
    every at, pixel in pixels { suits(palette, indexes[at], pixel) }
  require spares_flat_areas(images, pixels, palette, indexes)
  require not is_animation or has_no_flicker(images, pixels, indexes)

  claim every number, image in images {
    (from, own) = (start_of(images, number), part_of(pixels, images, number))
    every at in 0..image.pixels.size {
      if is_in_flat_area(image.pixels, image.width, at) or is_in_flat_area(own, image.width, at) {
        is_nearest(palette, indexes[from + at], pixels[from + at])
      }
    }
  } by {
    prove part_of(pixels, images, number) == image.pixels
      or part_of(pixels, images, number) == without_faint(image.pixels)
    clearing_keeps_flat_areas(image.pixels, image.width)
  }

  claim if is_animation { has_no_flicker(images, pixels_of(images), indexes) }

  pictures_follow_in_turn(images)
}
