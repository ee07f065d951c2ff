// Writes the indexes of a set whose colors don't fit, picture by picture.

part proofs/dither_set

import ./area { clearing_keeps_flat_areas, flat_pixels_are_visible, is_in_flat_area }
import ./color { Color, is_nearest, keeps_match, serves_transparent, suits, without_faint }
import ./dither { dither }
import ./flat { find_flat_pixels }
import ./image { Image, part_of, pictures_follow_in_turn, pixels_of, start_of }
import ./reserved { ReservedColors }
import ./steady { are_fitting, is_given, is_steady, place_of, places_repeat, steady }

// `pixels` are the whole set's. They may have been cleared, so `images` only give the dimensions.
pub fn dither_set(
  images: [Image],
  is_animation: Bool,
  pixels: [Color],
  palette: [Color],
  reserved_count: Size,
  edit indexes: [u8],
) {
  proved require are_shapes_of(images, pixels)
    and indexes.size == pixels.size
    and not pixels.is_empty()
  proved require reserved_count <= palette.size
  proved require not is_animation or have_equal_pixel_counts(images)
  proved require palette.size <= 256 and palette.any(entry => entry.alpha != 0)
  proved require serves_transparent(palette, pixels)

  claim never panics
  claim every at, pixel in pixels { suits(palette, indexes[at], pixel) }
  claim spares_flat_areas(images, pixels, palette, indexes)
  claim if is_animation { has_no_flicker(images, pixels, indexes) }
  claim keeps_matches(images, is_animation, pixels, palette, reserved_count, indexes)
  claim every at, pixel in pixels {
    keeps_match(palette, reserved_count, indexes[at], pixel)
      or is_nearest(palette, indexes[at], pixel)
  }

  is_flat = find_flat_in_each(images, pixels)
  reserved = ReservedColors.new(palette, reserved_count)
  dither_each(images, pixels, is_flat, palette, reserved, edit indexes)
  spec dithered = copy indexes
  if is_animation {
    steady(pixels, is_flat, images[0].pixels.size, proof_only(palette), edit indexes)
    proof steady_frames_have_no_flicker(images, pixels, indexes)
    proof steady_frames_keep_matches(
      images, pixels, is_flat, palette, reserved_count, dithered, indexes,
    )
  }

  // The marked pixels have their nearest entries, and they're just those of the flat areas.
  proof marks_spare_flat_areas(images, pixels, is_flat, palette, indexes)
}

// Returns whether each pixel is in a flat area of its own picture.
fn find_flat_in_each(images: [Image], pixels: [Color]) -> List<Bool> {
  proved require are_shapes_of(images, pixels)

  claim never panics
  claim result.size == pixels.size
  claim marks_flat_areas(images, images.size, pixels, result)

  var is_flat = List<Bool>()
  for number, image in images {
    invariant is_flat.size == start_of(images, number)

    if image.pixels.is_empty() { continue }

    from = is_flat.size
    is_flat.append(find_flat_pixels(pixels[from..from + image.pixels.size], image.width))
  }

  is_flat
}

fn dither_each(
  images: [Image],
  pixels: [Color],
  is_flat: [Bool],
  palette: [Color],
  reserved: ReservedColors,
  edit indexes: [u8],
) {
  proved require are_shapes_of(images, pixels)
  proved require is_flat.size == pixels.size and indexes.size == pixels.size
  proved require palette.size <= 256 and palette.any(entry => entry.alpha != 0)
  proved require serves_transparent(palette, pixels) and reserved.palette == palette

  claim never panics
  claim are_fitting(pixels, is_flat, palette, indexes)
  claim every at, pixel in pixels {
    is_flat[at] or keeps_match(palette, reserved.colors.size, indexes[at], pixel)
  }

  var from = 0
  for number, image in images {
    invariant from == start_of(images, number)
    invariant every at in 0..from { suits(palette, indexes[at], pixels[at]) }
    invariant every at in 0..from {
      if is_flat[at] and pixels[at].alpha != 0 { is_nearest(palette, indexes[at], pixels[at]) }
    }

    invariant every at in 0..from {
      is_flat[at] or keeps_match(palette, reserved.colors.size, indexes[at], pixels[at])
    }

    // A picture with no pixels may have any width, even 0 or one that no row could have.
    if image.pixels.is_empty() { continue }

    to = from + image.pixels.size
    dither(
      pixels[from..to],
      is_flat[from..to],
      image.width,
      palette,
      reserved,
      edit indexes[from..to],
    )
    from = to
  }
}

// Whether the pictures' dimensions are true, and account for all of `pixels`.
pub spec fn are_shapes_of(images: [Image], pixels: [Color]) -> Bool {
  pixels.size == pixels_of(images).size and every image in images {
    image.width >= 0 and image.height >= 0 and image.width * image.height == image.pixels.size
  }
}

pub spec fn have_equal_pixel_counts(images: [Image]) -> Bool {
  every image in images { image.pixels.size == images[0].pixels.size }
}

// Whether each pixel that's in a flat area of its own picture has its nearest entry.
pub spec fn spares_flat_areas(
  images: [Image],
  pixels: [Color],
  palette: [Color],
  indexes: [u8],
) -> Bool {
  opaque

  pixels.size == pixels_of(images).size
    and indexes.size == pixels.size
    and every number, image in images {
      from = start_of(images, number)
      every at in 0..image.pixels.size {
        if is_in_flat_area(part_of(pixels, images, number), image.width, at) {
          is_nearest(palette, indexes[from + at], pixels[from + at])
        }
      }
    }
}

// Whether each pixel has the reserved color that it matches, unless a flat area decides its index.
pub spec fn keeps_matches(
  images: [Image],
  is_animation: Bool,
  pixels: [Color],
  palette: [Color],
  reserved_count: Int,
  indexes: [u8],
) -> Bool {
  opaque

  pixels.size == pixels_of(images).size
    and indexes.size == pixels.size
    and every number, image in images {
      from = start_of(images, number)
      every at in 0..image.pixels.size {
        keeps_match(palette, reserved_count, indexes[from + at], pixels[from + at])
          or is_in_flat_area(part_of(pixels, images, number), image.width, at)
          or (is_animation and is_flat_in_a_frame(images, pixels, at, pixels[from + at]))
      }
    }
}

// Whether some frame has a flat area of `color` at `place`.
spec fn is_flat_in_a_frame(images: [Image], pixels: [Color], place: Int, color: Color) -> Bool {
  opaque

  pixels.size == pixels_of(images).size and any number in 0..images.size {
    pixels.get(start_of(images, number) + place) == color
      and is_in_flat_area(part_of(pixels, images, number), images[number].width, place)
  }
}

// Whether a place that has the same color in two frames has the same index in both.
pub spec fn has_no_flicker(images: [Image], pixels: [Color], indexes: [u8]) -> Bool {
  opaque

  pixels.size == pixels_of(images).size
    and indexes.size == pixels.size
    and have_equal_pixel_counts(images)
    and every a in 0..images.size {
      every b in 0..images.size {
        every place in 0..images[0].pixels.size {
          (one, other) = (start_of(images, a) + place, start_of(images, b) + place)
          if pixels[one] == pixels[other] { indexes[one] == indexes[other] }
        }
      }
    }
}
