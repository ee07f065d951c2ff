// Reduces a full-color image, or a set of them, to a small palette and an index for each pixel.
//
// This is the library's interface, and its claims are the library's promises. They use the terms of
// sizes.stet, color.stet and area.stet.

import ./area { flat_pixels_are_visible, is_in_flat_area }
import ./color {
  Color, has_opaque, is_nearest, keeps_match, matches_any, own_color_is_kept, suits, transparent,
}
import ./dither_set {
  dither_set, exact_indexes_are_good, has_no_flicker, holds_before_clearing, keeps_matches,
}
import ./exact { write_exact }
import ./faint { as_seen, how_faint_pixels_are_seen, should_clear_faint }
import ./image {
  Image, count_pixels, have_equal_dimensions, join_pixels, part_of, pixels_of, start_of,
}
import ./plan { count_new_colors, plan_for, share_slots }
import ./sizes { adds_transparent, are_as_many, exact_size, fixed_size, least_size, new_colors }

// An index is one byte.
export const max_size = 256

pub type Problem =
  // The width times the height isn't the number of pixels, or one of them is negative.
  | bad_dimensions
  // There isn't exactly one index for each pixel.
  | bad_index_count
  // The palette's size isn't from 1 to 256.
  | bad_size
  // The palette can't hold the reserved colors, a transparent entry if the image needs one, and at
  // least one visible entry if it needs one.
  | no_room
  // An animation's frames don't all have one width and one height.
  | unequal_frames

// Picks a palette of at most `size` colors, and writes each pixel's slot in it to `indexes`. The
// palette begins with `reserved`. After a failure, `indexes` is as it was. It needs memory of its
// own: if it overlaps the pixels or `reserved`, the call aborts the process, while
// `palette_try_quantize` gives a status and writes to none of them.
//
// If the colors don't fit, pixels with an alpha from 1 to 7 count as transparent, so long as
// there's room for a transparent entry.
//
// A pixel that would be dithered gets a reserved color instead, if that's within 1 of it in each
// channel. An opaque pixel still stays opaque. Such a pixel's own color is only picked if there's a
// slot to spare.
export fn quantize(image: Image, size: Int, reserved: [Color], edit indexes: [u8]) -> List<Color>
    fails Problem {
  // The picture that's reduced, which may have its faint pixels cleared.
  spec seen = as_seen(image.pixels, size, reserved)

  // **No crash.** So the other claims are about every call that has enough memory.
  claim never panics
  claim terminates

  // **Refusal.**
  claim succeeds
    == (image.width >= 0
      and image.height >= 0
      and image.width * image.height == image.pixels.size
      and indexes.size == image.pixels.size
      and 1 <= size <= 256
      and least_size(image.pixels, reserved) <= size)
  claim if fails { indexes == old indexes }

  // **Exact.**
  claim if succeeds and exact_size(image.pixels, reserved) <= size {
    every at, pixel in image.pixels {
      if pixel.alpha != 0 { result[indexes[at]] == pixel }
    }
  }

  claim if succeeds and exact_size(seen, reserved) <= size {
    every at, pixel in seen {
      if pixel.alpha != 0 { result[indexes[at]] == pixel }
    }
  }

  // **Faint.** If the colors don't fit and there's room for a transparent entry, just the pixels
  // that can't be seen get it, and no slot is spent on them.
  claim if succeeds
      and exact_size(image.pixels, reserved) > size
      and (reserved.any(entry => entry.alpha == 0) or size > max(reserved.size, 1)) {
    (every at, pixel in image.pixels { (result[indexes[at]].alpha == 0) == (pixel.alpha < 8) })
      and every entry in result[reserved.size..] { not 1 <= entry.alpha <= 7 }
  }

  // **Reserved.**
  claim if succeeds { reserved.is_prefix_of(result) and result.size <= size }

  // **From the image.** Past the reserved colors and any transparent entry, each slot has a
  // different one of the image's own colors. No slot is left empty while a color goes without.
  claim if succeeds { result.size == min(size, exact_size(seen, reserved)) }
  claim if succeeds and adds_transparent(seen, reserved) { result[reserved.size] == transparent }

  claim if succeeds {
    picked = result[fixed_size(seen, reserved)..]
    picked.all_distinct(entry => entry) and every entry in picked {
      entry.alpha != 0 and seen.has(entry) and not reserved.has(entry)
    }
  }

  // **Matches last.** No slot goes to a color that matches a reserved one, while a color that
  // matches none has no entry.
  claim if succeeds and result[reserved.size..].any(entry => matches_any(reserved, entry)) {
    every pixel in seen {
      pixel.alpha == 0 or matches_any(reserved, pixel) or result.has(pixel)
    }
  }

  // **Real entries** and **Transparent.**
  claim if succeeds {
    every at, pixel in seen { suits(result, indexes[at], pixel) }
  }

  // **Opaque.** An opaque pixel stays so if there's a slot to pick, or an opaque reserved color.
  claim if succeeds and (fixed_size(seen, reserved) < size or has_opaque(reserved)) {
    every at, pixel in seen {
      if pixel.alpha == 255 { result[indexes[at]].alpha == 255 }
    }
  }

  // **No influence.** The palette is worked out from the visible pixels, and from whether a
  // transparent entry has to be added. So if one is reserved, transparent pixels change nothing.
  claim if succeeds {
    result
      == plan_for(
        seen.filter(pixel => pixel.alpha != 0),
        adds_transparent(seen, reserved),
        size,
        reserved,
      ).palette
  }

  // **Flat.** Each pixel of a flat area gets its nearest entry, so the area has no speckles.
  // That holds for the areas that were flat before any pixel was cleared, and for those after.
  claim if succeeds {
    every at, pixel in seen {
      if is_in_flat_area(image.pixels, image.width, at) or is_in_flat_area(seen, image.width, at) {
        is_nearest(result, indexes[at], pixel)
      }
    }
  }

  claim if succeeds {
    every a, pixel in image.pixels {
      every b, other in image.pixels {
        if is_in_flat_area(image.pixels, image.width, a)
            and is_in_flat_area(image.pixels, image.width, b)
            and pixel == other {
          indexes[a] == indexes[b]
        }
      }
    }
  }

  // **Matches.** Dithering never takes a pixel off the reserved color that it matches.
  claim if succeeds and exact_size(seen, reserved) > size {
    every at, pixel in seen {
      is_in_flat_area(seen, image.width, at)
        or keeps_match(result, reserved.size, indexes[at], pixel)
    }
  }

  // What's drawn in a reserved color comes back in it, however thin or thick it is.
  claim if succeeds {
    every at, pixel in seen {
      if pixel.alpha != 0 and reserved.has(pixel) { reserved.get(indexes[at]) == pixel }
    }
  }

  prove pixels_of([image]) == image.pixels
  prove part_of(seen, [image], 0) == seen and start_of([image], 0) == 0
  proof flat_pixels_are_visible(image.pixels, image.width)
  quantize_set([image], false, size, reserved, edit indexes)
}

// Picks one palette for all of `images`, which is the one that `quantize` would give a picture that
// had all their pixels. Each picture is dithered by itself. `indexes` gets the first picture's
// indexes, then the second's, and so on, so its size is the number of pixels in the whole set.
//
// If `is_animation`, the pictures are frames, and need one width and one height. Those that have
// the same color at the same place all get one index there. It's the one from the first of them in
// which that pixel is flat, or else from the first of them.
//
// After a failure, `indexes` is as it was. If it overlaps `images`, any of their pixels or
// `reserved`, the call aborts the process, while `palette_try_quantize_set` gives a status and
// writes to none of them.
export fn quantize_set(
  images: [Image],
  is_animation: Bool,
  size: Int,
  reserved: [Color],
  edit indexes: [u8],
) -> List<Color> fails Problem {
  spec all = pixels_of(images)
  spec seen = as_seen(all, size, reserved)

  // Up to **Flat**, these say of all the set's pixels what `quantize` claims of one picture's.
  // **No crash.**
  claim never panics
  claim terminates

  // **Refusal.**
  claim succeeds
    == ((every image in images {
      image.width >= 0 and image.height >= 0 and image.width * image.height == image.pixels.size
    })
      and indexes.size == all.size
      and (not is_animation or every image in images {
        image.width == images[0].width and image.height == images[0].height
      })
      and 1 <= size <= 256
      and least_size(all, reserved) <= size)
  claim if fails { indexes == old indexes }

  // **Exact.**
  claim if succeeds and exact_size(all, reserved) <= size {
    every at, pixel in all {
      if pixel.alpha != 0 { result[indexes[at]] == pixel }
    }
  }

  claim if succeeds and exact_size(seen, reserved) <= size {
    every at, pixel in seen {
      if pixel.alpha != 0 { result[indexes[at]] == pixel }
    }
  }

  // **Faint.**
  claim if succeeds
      and exact_size(all, reserved) > size
      and (reserved.any(entry => entry.alpha == 0) or size > max(reserved.size, 1)) {
    (every at, pixel in all { (result[indexes[at]].alpha == 0) == (pixel.alpha < 8) })
      and every entry in result[reserved.size..] { not 1 <= entry.alpha <= 7 }
  }

  // **Reserved.**
  claim if succeeds { reserved.is_prefix_of(result) and result.size <= size }

  // **From the image.**
  claim if succeeds { result.size == min(size, exact_size(seen, reserved)) }
  claim if succeeds and adds_transparent(seen, reserved) { result[reserved.size] == transparent }

  claim if succeeds {
    picked = result[fixed_size(seen, reserved)..]
    picked.all_distinct(entry => entry) and every entry in picked {
      entry.alpha != 0 and seen.has(entry) and not reserved.has(entry)
    }
  }

  // **Matches last.**
  claim if succeeds and result[reserved.size..].any(entry => matches_any(reserved, entry)) {
    every pixel in seen {
      pixel.alpha == 0 or matches_any(reserved, pixel) or result.has(pixel)
    }
  }

  // **Real entries** and **Transparent.**
  claim if succeeds {
    every at, pixel in seen { suits(result, indexes[at], pixel) }
  }

  // **Opaque.**
  claim if succeeds and (fixed_size(seen, reserved) < size or has_opaque(reserved)) {
    every at, pixel in seen {
      if pixel.alpha == 255 { result[indexes[at]].alpha == 255 }
    }
  }

  // **No influence** and **One palette.** `quantize` claims this same palette for these pixels.
  claim if succeeds {
    result
      == plan_for(
        seen.filter(pixel => pixel.alpha != 0),
        adds_transparent(seen, reserved),
        size,
        reserved,
      ).palette
  }

  // **Flat.** Each pixel that's in a flat area of its own picture gets its nearest entry.
  claim if succeeds {
    every number, image in images {
      (from, own) = (start_of(images, number), part_of(seen, images, number))
      every at in 0..image.pixels.size {
        if is_in_flat_area(image.pixels, image.width, at) or is_in_flat_area(own, image.width, at) {
          is_nearest(result, indexes[from + at], seen[from + at])
        }
      }
    }
  }

  // **No flicker.** A place that has the same color in two frames has the same index in both.
  claim if succeeds and is_animation { has_no_flicker(images, all, indexes) }

  // **Matches.**
  claim if succeeds and exact_size(seen, reserved) > size {
    keeps_matches(images, is_animation, seen, result, reserved.size, indexes)
  }

  // What's drawn in a reserved color comes back in it, whatever the other frames have there.
  claim if succeeds {
    every at, pixel in seen {
      if pixel.alpha != 0 and reserved.has(pixel) { reserved.get(indexes[at]) == pixel }
    }
  }

  if not images.all(image => image.has_true_dimensions()) { fail :bad_dimensions }
  if count_pixels(images) != indexes.size { fail :bad_index_count }
  if is_animation and not have_equal_dimensions(images) { fail :unequal_frames }
  if not 1 <= size <= max_size { fail :bad_size }

  // A single picture's pixels needn't be copied.
  given: [Color] = if images.size == 1 { images[0].pixels } else { join_pixels(images) }
  pixels: [Color] = if should_clear_faint(given, size, reserved) {
    given.map(pixel => pixel.cleared_if_faint())
  } else {
    given
  }

  visible = pixels.filter(pixel => pixel.is_visible())
  has_transparent = pixels.any(pixel => not pixel.is_visible())
  has_visible = not visible.is_empty()

  proof how_faint_pixels_are_seen(given, size, reserved)
  prove has_visible == pixels.any(pixel => pixel.alpha != 0)

  // Clearing makes no difference to whether there's room.
  prove (least_size(pixels, reserved) <= size) == (least_size(all, reserved) <= size)

  slots = share_slots(size, reserved, has_transparent, has_visible) else fail :no_room
  plan = plan_for(visible, slots.needs_transparent_entry, size, reserved)

  // What the plan is, in the claims' terms.
  prove least_size(all, reserved) <= size and pixels == seen
  prove slots.needs_transparent_entry == adds_transparent(seen, reserved)
  proof are_as_many(new_colors(pixels, reserved), count_new_colors(visible, reserved).keys())
  prove plan.is_exact == (exact_size(seen, reserved) <= size)
  prove every entry in plan.palette[fixed_size(seen, reserved)..] {
    entry.alpha != 0 and seen.has(entry) and not reserved.has(entry)
  }

  if plan.is_exact {
    write_exact(pixels, plan.palette, edit indexes)
    proof exact_indexes_are_good(images, is_animation, pixels, plan.palette, indexes)
  } else {
    dither_set(images, is_animation, pixels, plan.palette, reserved.size, edit indexes)
  }

  proof own_color_is_kept(pixels, plan.palette, reserved, indexes)
  proof holds_before_clearing(images, is_animation, pixels, plan.palette, indexes)
  plan.palette
}
