// Lays out a palette: the reserved colors, a transparent entry if one is needed, and then the
// image's own colors. Those are all of them if they fit, and pick.stet's choice if they don't.

import ./color { Color, has_opaque, matches_any, transparent }
import ./groups { are_pixel_counts }
import ./pick { pick_colors }

// What becomes of the slots that aren't reserved. `room` is how many are left for picked colors.
pub data Slots { needs_transparent_entry: Bool, room: Size }

// Transparent pixels need a transparent entry, and visible ones a visible entry. Each of those
// takes a slot unless one is reserved. Returns none if there aren't enough.
pub fn share_slots(
  size: Size,
  reserved: [Color],
  has_transparent: Bool,
  has_visible: Bool,
) -> Slots? {
  needs_transparent_entry = has_transparent and reserved.all(entry => entry.is_visible())
  needs_visible_entry = has_visible and not reserved.any(entry => entry.is_visible())
  room = size - reserved.size - Int(needs_transparent_entry)
  if room < Int(needs_visible_entry) { return none }

  Slots { needs_transparent_entry, room }
}

// A palette, and whether it has every visible pixel's own color.
pub data Plan { palette: List<Color>, is_exact: Bool }

// Plans the palette for a request that `share_slots` has found room for.
pub fn plan_for(
  visible: [Color],
  needs_transparent_entry: Bool,
  size: Size,
  reserved: [Color],
) -> Plan {
  spec fixed_count = reserved.size + Int(needs_transparent_entry)
  spec wanted = count_new_colors(visible, reserved)

  proved require size <= 256 and every pixel in visible { pixel.alpha != 0 }
  proved require size
    >= fixed_count + Int(not visible.is_empty() and not reserved.any(entry => entry.alpha != 0))

  claim result.palette.size == min(size, fixed_count + wanted.size)
  claim result.is_exact == (fixed_count + wanted.size <= size)
  claim reserved.is_prefix_of(result.palette)
  claim not needs_transparent_entry or result.palette[reserved.size] == transparent
  claim result.palette[fixed_count..].all_distinct(entry => entry)
  claim every entry in result.palette[fixed_count..] { wanted.has(entry) }

  claim if not result.is_exact {
    not visible.is_empty() and result.palette.any(entry => entry.alpha != 0)
  }

  claim if result.is_exact {
    every pixel in visible { result.palette.has(pixel) }
  }

  claim if result.palette[fixed_count..].any(entry => matches_any(reserved, entry)) {
    every pixel in visible { matches_any(reserved, pixel) or result.palette.has(pixel) }
  }

  claim if fixed_count < size and has_opaque(visible) { has_opaque(result.palette) }

  var fixed = copy reserved
  if needs_transparent_entry { fixed.push(transparent) }

  room = size - fixed.size
  counts = count_new_colors(visible, reserved)
  is_exact = counts.size <= room
  picked = if is_exact { counts.keys() } else { pick_colors(counts, room, reserved) }
  Plan { palette: fixed + picked, is_exact }
}

// Counts the pixels of each color that isn't reserved.
pub fn count_new_colors(pixels: [Color], reserved: [Color]) -> Map<Color, Int> {
  claim every color: Color {
    result.has(color) == (pixels.has(color) and not reserved.has(color))
  }

  claim every color, count in result { count == pixels.count_of(color) }
  claim are_pixel_counts(result) and result.keys().all_distinct(color => color)

  var counts = Map<Color, Int>()
  for at, pixel in pixels {
    invariant every color: Color { (counts.get(color) else 0) == pixels[..at].count_of(color) }
    invariant every _, count in counts { 1 <= count <= at }
    invariant counts.entry_list().sum(entry => entry.value) == at

    counts.increment(pixel)
  }

  counts.retain((color, _) => not reserved.has(color))
  counts
}
