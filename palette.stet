// Reduces a full-color image, or a set of them, to a small palette and an index for each pixel.

import ./area { clearing_keeps_flat_areas, is_in_flat_area, flat_pixels_are_visible }
import ./color {
  Color, has_opaque, is_nearest, keeps_match, matches_any, own_color_is_kept, serves_transparent,
  suits, transparent, without_faint,
}
import ./dither_set {
  dither_set, exact_indexes_are_good, has_no_flicker, holds_before_clearing, keeps_matches,
}
import ./groups { are_pixel_counts }
import ./image {
  Image, count_pixels, have_equal_dimensions, join_pixels, part_of, pixels_of, start_of,
}
import ./pick { pick_colors }

// An index is one byte.
export const max_size = 256

pub type Problem =
  // The width times the height isn't the number of pixels, or one of them is negative.
  | bad_dimensions
  // There isn't exactly one index for each pixel.
  | bad_index_count
  // The palette's size isn't from 1 to 256.
  | bad_size
  // The palette can't hold the reserved colors, a transparent entry if the image needs one, and at
  // least one visible entry if it needs one.
  | no_room
  // An animation's frames don't all have one width and one height.
  | unequal_frames

// Picks a palette of at most `size` colors, and writes each pixel's slot in it to `indexes`. The
// palette begins with `reserved`. After a failure, `indexes` is as it was. It needs memory of its
// own: if it overlaps the pixels or `reserved`, the call aborts the process, while
// `palette_try_quantize` gives a status and writes to none of them.
//
// If the colors don't fit, pixels with an alpha from 1 to 7 count as transparent, so long as
// there's room for a transparent entry.
//
// A pixel that would be dithered gets a reserved color instead, if that's within 1 of it in each
// channel. An opaque pixel still stays opaque. Such a pixel's own color is only picked if there's a
// slot to spare.
export fn quantize(image: Image, size: Int, reserved: [Color], edit indexes: [u8]) -> List<Color>
    fails Problem {
  // The picture that's reduced, which may have its faint pixels cleared.
  spec seen = as_seen(image.pixels, size, reserved)

  // **No crash.** So the other claims are about every call that has enough memory.
  claim never panics
  claim terminates

  // **Refusal.**
  claim succeeds
    == (image.width >= 0
      and image.height >= 0
      and image.width * image.height == image.pixels.size
      and indexes.size == image.pixels.size
      and 1 <= size <= 256
      and least_size(image.pixels, reserved) <= size)
  claim if fails { indexes == old indexes }

  // **Exact.**
  claim if succeeds and exact_size(image.pixels, reserved) <= size {
    every at, pixel in image.pixels {
      if pixel.alpha != 0 { result[indexes[at]] == pixel }
    }
  }

  claim if succeeds and exact_size(seen, reserved) <= size {
    every at, pixel in seen {
      if pixel.alpha != 0 { result[indexes[at]] == pixel }
    }
  }

  // **Faint.** If the colors don't fit and there's room for a transparent entry, just the pixels
  // that can't be seen get it, and no slot is spent on them.
  claim if succeeds
      and exact_size(image.pixels, reserved) > size
      and (reserved.any(entry => entry.alpha == 0) or size > max(reserved.size, 1)) {
    (every at, pixel in image.pixels { (result[indexes[at]].alpha == 0) == (pixel.alpha < 8) })
      and every entry in result[reserved.size..] { not 1 <= entry.alpha <= 7 }
  }

  // **Reserved.**
  claim if succeeds { reserved.is_prefix_of(result) and result.size <= size }

  // **From the image.** Past the reserved colors and any transparent entry, each slot has a
  // different one of the image's own colors. No slot is left empty while a color goes without.
  claim if succeeds { result.size == min(size, exact_size(seen, reserved)) }
  claim if succeeds and adds_transparent(seen, reserved) { result[reserved.size] == transparent }

  claim if succeeds {
    picked = result[fixed_size(seen, reserved)..]
    picked.all_distinct(entry => entry) and every entry in picked {
      entry.alpha != 0 and seen.has(entry) and not reserved.has(entry)
    }
  }

  // **Matches last.** No slot goes to a color that matches a reserved one, while a color that
  // matches none has no entry.
  claim if succeeds and result[reserved.size..].any(entry => matches_any(reserved, entry)) {
    every pixel in seen {
      pixel.alpha == 0 or matches_any(reserved, pixel) or result.has(pixel)
    }
  }

  // **Real entries** and **Transparent.**
  claim if succeeds {
    every at, pixel in seen { suits(result, indexes[at], pixel) }
  }

  // **Opaque.** An opaque pixel stays so if there's a slot to pick, or an opaque reserved color.
  claim if succeeds and (fixed_size(seen, reserved) < size or has_opaque(reserved)) {
    every at, pixel in seen {
      if pixel.alpha == 255 { result[indexes[at]].alpha == 255 }
    }
  }

  // **No influence.** The palette is worked out from the visible pixels, and from whether a
  // transparent entry has to be added. So if one is reserved, transparent pixels change nothing.
  claim if succeeds {
    result
      == plan_for(
        seen.filter(pixel => pixel.alpha != 0),
        adds_transparent(seen, reserved),
        size,
        reserved,
      ).palette
  }

  // **Flat.** Each pixel of a flat area gets its nearest entry, so the area has no speckles.
  // That holds for the areas that were flat before any pixel was cleared, and for those after.
  claim if succeeds {
    every at, pixel in seen {
      if is_in_flat_area(image.pixels, image.width, at) or is_in_flat_area(seen, image.width, at) {
        is_nearest(result, indexes[at], pixel)
      }
    }
  }

  claim if succeeds {
    every a, pixel in image.pixels {
      every b, other in image.pixels {
        if is_in_flat_area(image.pixels, image.width, a)
            and is_in_flat_area(image.pixels, image.width, b)
            and pixel == other {
          indexes[a] == indexes[b]
        }
      }
    }
  }

  // **Matches.** Dithering never takes a pixel off the reserved color that it matches.
  claim if succeeds and exact_size(seen, reserved) > size {
    every at, pixel in seen {
      is_in_flat_area(seen, image.width, at)
        or keeps_match(result, reserved.size, indexes[at], pixel)
    }
  }

  // What's drawn in a reserved color comes back in it, however thin or thick it is.
  claim if succeeds {
    every at, pixel in seen {
      if pixel.alpha != 0 and reserved.has(pixel) { reserved.get(indexes[at]) == pixel }
    }
  }

  prove pixels_of([image]) == image.pixels
  prove part_of(seen, [image], 0) == seen and start_of([image], 0) == 0
  proof flat_pixels_are_visible(image.pixels, image.width)
  quantize_set([image], false, size, reserved, edit indexes)
}

// Picks one palette for all of `images`, which is the one that `quantize` would give a picture that
// had all their pixels. Each picture is dithered by itself. `indexes` gets the first picture's
// indexes, then the second's, and so on, so its size is the number of pixels in the whole set.
//
// If `is_animation`, the pictures are frames, and need one width and one height. Those that have
// the same color at the same place all get one index there. It's the one from the first of them in
// which that pixel is flat, or else from the first of them.
//
// After a failure, `indexes` is as it was. If it overlaps `images`, any of their pixels or
// `reserved`, the call aborts the process, while `palette_try_quantize_set` gives a status and
// writes to none of them.
export fn quantize_set(
  images: [Image],
  is_animation: Bool,
  size: Int,
  reserved: [Color],
  edit indexes: [u8],
) -> List<Color> fails Problem {
  spec all = pixels_of(images)
  spec seen = as_seen(all, size, reserved)

  // Up to **Flat**, these say of all the set's pixels what `quantize` claims of one picture's.
  // **No crash.**
  claim never panics
  claim terminates

  // **Refusal.**
  claim succeeds
    == ((every image in images {
      image.width >= 0 and image.height >= 0 and image.width * image.height == image.pixels.size
    })
      and indexes.size == all.size
      and (not is_animation or every image in images {
        image.width == images[0].width and image.height == images[0].height
      })
      and 1 <= size <= 256
      and least_size(all, reserved) <= size)
  claim if fails { indexes == old indexes }

  // **Exact.**
  claim if succeeds and exact_size(all, reserved) <= size {
    every at, pixel in all {
      if pixel.alpha != 0 { result[indexes[at]] == pixel }
    }
  }

  claim if succeeds and exact_size(seen, reserved) <= size {
    every at, pixel in seen {
      if pixel.alpha != 0 { result[indexes[at]] == pixel }
    }
  }

  // **Faint.**
  claim if succeeds
      and exact_size(all, reserved) > size
      and (reserved.any(entry => entry.alpha == 0) or size > max(reserved.size, 1)) {
    (every at, pixel in all { (result[indexes[at]].alpha == 0) == (pixel.alpha < 8) })
      and every entry in result[reserved.size..] { not 1 <= entry.alpha <= 7 }
  }

  // **Reserved.**
  claim if succeeds { reserved.is_prefix_of(result) and result.size <= size }

  // **From the image.**
  claim if succeeds { result.size == min(size, exact_size(seen, reserved)) }
  claim if succeeds and adds_transparent(seen, reserved) { result[reserved.size] == transparent }

  claim if succeeds {
    picked = result[fixed_size(seen, reserved)..]
    picked.all_distinct(entry => entry) and every entry in picked {
      entry.alpha != 0 and seen.has(entry) and not reserved.has(entry)
    }
  }

  // **Matches last.**
  claim if succeeds and result[reserved.size..].any(entry => matches_any(reserved, entry)) {
    every pixel in seen {
      pixel.alpha == 0 or matches_any(reserved, pixel) or result.has(pixel)
    }
  }

  // **Real entries** and **Transparent.**
  claim if succeeds {
    every at, pixel in seen { suits(result, indexes[at], pixel) }
  }

  // **Opaque.**
  claim if succeeds and (fixed_size(seen, reserved) < size or has_opaque(reserved)) {
    every at, pixel in seen {
      if pixel.alpha == 255 { result[indexes[at]].alpha == 255 }
    }
  }

  // **No influence** and **One palette.** `quantize` claims this same palette for these pixels.
  claim if succeeds {
    result
      == plan_for(
        seen.filter(pixel => pixel.alpha != 0),
        adds_transparent(seen, reserved),
        size,
        reserved,
      ).palette
  }

  // **Flat.** Each pixel that's in a flat area of its own picture gets its nearest entry.
  claim if succeeds {
    every number, image in images {
      (from, own) = (start_of(images, number), part_of(seen, images, number))
      every at in 0..image.pixels.size {
        if is_in_flat_area(image.pixels, image.width, at) or is_in_flat_area(own, image.width, at) {
          is_nearest(result, indexes[from + at], seen[from + at])
        }
      }
    }
  }

  // **No flicker.** A place that has the same color in two frames has the same index in both.
  claim if succeeds and is_animation { has_no_flicker(images, all, indexes) }

  // **Matches.**
  claim if succeeds and exact_size(seen, reserved) > size {
    keeps_matches(images, is_animation, seen, result, reserved.size, indexes)
  }

  // What's drawn in a reserved color comes back in it, whatever the other frames have there.
  claim if succeeds {
    every at, pixel in seen {
      if pixel.alpha != 0 and reserved.has(pixel) { reserved.get(indexes[at]) == pixel }
    }
  }

  if not images.all(image => image.has_true_dimensions()) { fail :bad_dimensions }
  if count_pixels(images) != indexes.size { fail :bad_index_count }
  if is_animation and not have_equal_dimensions(images) { fail :unequal_frames }
  if not 1 <= size <= max_size { fail :bad_size }

  // A single picture's pixels needn't be copied.
  given: [Color] = if images.size == 1 { images[0].pixels } else { join_pixels(images) }
  prove given == all
  pixels: [Color] = if should_clear_faint(given, size, reserved) {
    given.map(pixel => pixel.cleared_if_faint())
  } else {
    given
  }

  proof how_faint_pixels_are_seen(given, size, reserved)
  prove if least_size(given, reserved) <= size { pixels == seen }
  visible = pixels.filter(pixel => pixel.is_visible())
  has_transparent = pixels.any(pixel => not pixel.is_visible())
  has_visible = not visible.is_empty()
  prove (least_size(pixels, reserved) <= size) == (least_size(all, reserved) <= size)
  prove has_visible == pixels.any(pixel => pixel.alpha != 0)
  slots = share_slots(size, reserved, has_transparent, has_visible) else fail :no_room
  prove least_size(all, reserved) <= size and pixels == seen
  prove slots.needs_transparent_entry == adds_transparent(seen, reserved)
  plan = plan_for(visible, slots.needs_transparent_entry, size, reserved)

  proof are_as_many(new_colors(pixels, reserved), count_new_colors(visible, reserved).keys())
  prove plan.is_exact == (exact_size(seen, reserved) <= size)
  prove if exact_size(all, reserved) <= size { plan.is_exact and pixels == all }
  prove every entry in plan.palette[fixed_size(seen, reserved)..] {
    entry.alpha != 0 and seen.has(entry) and not reserved.has(entry)
  }

  prove every entry in plan.palette[reserved.size..] { entry.alpha == 0 or seen.has(entry) }

  if plan.is_exact {
    write_exact(pixels, plan.palette, edit indexes)
    proof exact_indexes_are_good(images, is_animation, pixels, plan.palette, indexes)
  } else {
    dither_set(images, is_animation, pixels, plan.palette, reserved.size, edit indexes)
  }

  proof own_color_is_kept(pixels, plan.palette, reserved, indexes)
  proof holds_before_clearing(images, is_animation, pixels, plan.palette, indexes)
  plan.palette
}

// Faint pixels count as transparent, unless the colors fit or that would get the request refused.
spec fn as_seen(pixels: [Color], size: Int, reserved: [Color]) -> [Color] {
  cleared = without_faint(pixels)
  stays = exact_size(pixels, reserved) <= size or least_size(cleared, reserved) > size
  if stays { pixels } else { cleared }
}

// What clearing does, and that it's done wherever there's a slot for a transparent entry.
proof fn how_faint_pixels_are_seen(pixels: [Color], size: Int, reserved: [Color]) {
  spec cleared = without_faint(pixels)

  claim cleared == pixels.map(pixel => pixel.cleared_if_faint())
  claim pixels.any(pixel => 1 <= pixel.alpha <= 7) or cleared == pixels
  claim every pixel in cleared { not 1 <= pixel.alpha <= 7 }
  claim every at, pixel in pixels { (cleared[at].alpha == 0) == (pixel.alpha < 8) }
  claim if least_size(pixels, reserved) <= size < exact_size(pixels, reserved)
      and (reserved.any(entry => entry.alpha == 0) or size > max(reserved.size, 1)) {
    as_seen(pixels, size, reserved) == cleared
  }
}

// The size of the smallest palette that has the reserved colors, and an entry for every pixel
// that's transparent if the pixel is, and visible if it isn't.
spec fn least_size(pixels: [Color], reserved: [Color]) -> Int {
  adds_visible =
    pixels.any(pixel => pixel.alpha != 0) and not reserved.any(entry => entry.alpha != 0)
  fixed_size(pixels, reserved) + Int(adds_visible)
}

// The size of the smallest palette that has the reserved colors, and every pixel's own.
spec fn exact_size(pixels: [Color], reserved: [Color]) -> Int {
  fixed_size(pixels, reserved) + new_colors(pixels, reserved).size
}

// The number of entries that aren't picked.
spec fn fixed_size(pixels: [Color], reserved: [Color]) -> Int {
  reserved.size + Int(adds_transparent(pixels, reserved))
}

spec fn adds_transparent(pixels: [Color], reserved: [Color]) -> Bool {
  pixels.any(pixel => pixel.alpha == 0) and not reserved.any(entry => entry.alpha == 0)
}

// The claims' own account of which colors need a slot. Keep it apart from `count_new_colors`.
spec fn new_colors(pixels: [Color], reserved: [Color]) -> [Color] {
  opaque

  claim result.all_distinct(color => color)
  claim every color: Color {
    result.has(color) == (color.alpha != 0 and pixels.has(color) and not reserved.has(color))
  }

  last = pixels.last() else return []
  earlier = new_colors(pixels[..pixels.size - 1], reserved)
  if last.alpha == 0 or reserved.has(last) or earlier.has(last) {
    earlier
  } else {
    earlier + [last]
  }
}

// Two lists of the same colors, with no repeats, are equally long.
proof fn are_as_many(a: [Color], b: [Color]) {
  require a.all_distinct(color => color), b.all_distinct(color => color)
  require every color: Color { a.has(color) == b.has(color) }

  claim a.size == b.size

  pigeonhole(a, color => color, b)
  pigeonhole(b, color => color, a)
}

// Whether the picture has faint pixels and doesn't fit, and has room both with and without them.
fn should_clear_faint(pixels: [Color], size: Size, reserved: [Color]) -> Bool {
  claim never panics
  claim result
    == (pixels.any(pixel => 1 <= pixel.alpha <= 7)
      and least_size(pixels, reserved) <= size
      and least_size(without_faint(pixels), reserved) <= size
      and size < exact_size(pixels, reserved))

  if not pixels.any(pixel => pixel.is_faint()) { return false }

  has_transparent = pixels.any(pixel => not pixel.is_visible())
  keeps_visible = pixels.any(pixel => pixel.is_visible() and not pixel.is_faint())
  as_given = share_slots(size, reserved, has_transparent, has_visible: true) else return false
  share_slots(size, reserved, has_transparent: true, has_visible: keeps_visible) is not none
    and not new_colors_fit(pixels, as_given.room, reserved)
}

// Stops at the first color too many, since a photo may have millions.
fn new_colors_fit(pixels: [Color], room: Size, reserved: [Color]) -> Bool {
  claim never panics
  claim result == (new_colors(pixels, reserved).size <= room)

  var known = Set.of(reserved), found = List<Color>()
  for at, pixel in pixels {
    invariant found.size <= room and found.all_distinct(color => color)
    invariant every color: Color {
      known.has(color) == (reserved.has(color) or found.has(color))
    }

    invariant every color: Color {
      found.has(color) == (color.alpha != 0 and pixels[..at].has(color) and not reserved.has(color))
    }

    // A picture that fits is mostly runs of one color, which need only one lookup.
    if at > 0 and pixel == pixels[at - 1] { continue }
    if pixel.is_visible() and known.add(pixel) { found.push(pixel) }
    if found.size > room {
      proof pigeonhole(found, color => color, new_colors(pixels, reserved))
      return false
    }
  }

  proof are_as_many(found, new_colors(pixels, reserved))
  true
}

// What becomes of the slots that aren't reserved. `room` is how many are left for picked colors.
data Slots { needs_transparent_entry: Bool, room: Size }

// Transparent pixels need a transparent entry, and visible ones a visible entry. Each of those
// takes a slot unless one is reserved. Returns none if there aren't enough.
fn share_slots(size: Size, reserved: [Color], has_transparent: Bool, has_visible: Bool) -> Slots? {
  needs_transparent_entry = has_transparent and reserved.all(entry => entry.is_visible())
  needs_visible_entry = has_visible and not reserved.any(entry => entry.is_visible())
  room = size - reserved.size - Int(needs_transparent_entry)
  if room < Int(needs_visible_entry) { return none }

  Slots { needs_transparent_entry, room }
}

// A palette, and whether it has every visible pixel's own color.
data Plan { palette: List<Color>, is_exact: Bool }

// Plans the palette for a request that `share_slots` has found room for.
fn plan_for(
  visible: [Color],
  needs_transparent_entry: Bool,
  size: Size,
  reserved: [Color],
) -> Plan {
  spec fixed_count = reserved.size + Int(needs_transparent_entry)
  spec wanted = count_new_colors(visible, reserved)

  proved require size <= max_size and every pixel in visible { pixel.alpha != 0 }
  proved require size
    >= fixed_count + Int(not visible.is_empty() and not reserved.any(entry => entry.alpha != 0))

  claim result.palette.size == min(size, fixed_count + wanted.size)
  claim result.is_exact == (fixed_count + wanted.size <= size)
  claim reserved.is_prefix_of(result.palette)
  claim not needs_transparent_entry or result.palette[reserved.size] == transparent
  claim result.palette[fixed_count..].all_distinct(entry => entry)
  claim every entry in result.palette[fixed_count..] { wanted.has(entry) }

  claim if not result.is_exact {
    not visible.is_empty() and result.palette.any(entry => entry.alpha != 0)
  }

  claim if result.is_exact {
    every pixel in visible { result.palette.has(pixel) }
  }

  claim if result.palette[fixed_count..].any(entry => matches_any(reserved, entry)) {
    every pixel in visible { matches_any(reserved, pixel) or result.palette.has(pixel) }
  }

  claim if fixed_count < size and has_opaque(visible) { has_opaque(result.palette) }

  var fixed = copy reserved
  if needs_transparent_entry { fixed.push(transparent) }

  room = size - fixed.size
  counts = count_new_colors(visible, reserved)
  is_exact = counts.size <= room
  picked = if is_exact { counts.keys() } else { pick_colors(counts, room, reserved) }
  Plan { palette: fixed + picked, is_exact }
}

// Counts the pixels of each color that isn't reserved.
fn count_new_colors(pixels: [Color], reserved: [Color]) -> Map<Color, Int> {
  claim every color: Color {
    result.has(color) == (pixels.has(color) and not reserved.has(color))
  }

  claim every color, count in result { count == pixels.count_of(color) }
  claim are_pixel_counts(result) and result.keys().all_distinct(color => color)

  var counts = Map<Color, Int>()
  for at, pixel in pixels {
    invariant every color: Color { (counts.get(color) else 0) == pixels[..at].count_of(color) }
    invariant every _, count in counts { 1 <= count <= at }
    invariant counts.entry_list().sum(entry => entry.value) == at

    counts.increment(pixel)
  }

  counts.retain((color, _) => not reserved.has(color))
  counts
}

// Writes the indexes for a palette that has every visible pixel's own color.
fn write_exact(pixels: [Color], palette: [Color], edit indexes: [u8]) {
  require indexes.size == pixels.size, palette.size <= max_size
  proved require serves_transparent(palette, pixels)
  proved require every pixel in pixels { pixel.alpha == 0 or palette.has(pixel) }

  claim never panics
  claim every at, pixel in pixels {
    indexes[at] < palette.size and palette[indexes[at]].normalized() == pixel.normalized()
  }

  claim every at, pixel in pixels { pixel.alpha == 0 or palette[indexes[at]] == pixel }
  claim every at, pixel in pixels { is_nearest(palette, indexes[at], pixel) }

  // Going backward lets the first of two equal entries win.
  var slots = Map<Color, u8>()
  for slot, entry in reverse palette {
    invariant every color, found in slots {
      found < palette.size and palette[found].normalized() == color
    }

    invariant every later in slot..palette.size {
      slots.get(palette[later].normalized()) is some(found) and found <= later
    }

    slots[entry.normalized()] = u8(slot)
  }

  for at, pixel in pixels { indexes[at] = slots[pixel.normalized()] }
}
