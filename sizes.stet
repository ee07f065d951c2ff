// How large a palette has to be, in the terms of palette.stet's claims. None of this is built, and
// it stands apart from plan.stet, which it checks.

import ./color { Color }

// The size of the smallest palette that has the reserved colors, and an entry for every pixel
// that's transparent if the pixel is, and visible if it isn't.
pub spec fn least_size(pixels: [Color], reserved: [Color]) -> Int {
  adds_visible =
    pixels.any(pixel => pixel.alpha != 0) and not reserved.any(entry => entry.alpha != 0)
  fixed_size(pixels, reserved) + Int(adds_visible)
}

// The size of the smallest palette that has the reserved colors, and every pixel's own.
pub spec fn exact_size(pixels: [Color], reserved: [Color]) -> Int {
  fixed_size(pixels, reserved) + new_colors(pixels, reserved).size
}

// The number of entries that aren't picked.
pub spec fn fixed_size(pixels: [Color], reserved: [Color]) -> Int {
  reserved.size + Int(adds_transparent(pixels, reserved))
}

pub spec fn adds_transparent(pixels: [Color], reserved: [Color]) -> Bool {
  pixels.any(pixel => pixel.alpha == 0) and not reserved.any(entry => entry.alpha == 0)
}

// The claims' own account of which colors need a slot. Keep it apart from `count_new_colors`.
pub spec fn new_colors(pixels: [Color], reserved: [Color]) -> [Color] {
  opaque

  claim result.all_distinct(color => color)
  claim every color: Color {
    result.has(color) == (color.alpha != 0 and pixels.has(color) and not reserved.has(color))
  }

  last = pixels.last() else return []
  earlier = new_colors(pixels[..pixels.size - 1], reserved)
  if last.alpha == 0 or reserved.has(last) or earlier.has(last) {
    earlier
  } else {
    earlier + [last]
  }
}

// Two lists of the same colors, with no repeats, are equally long.
pub proof fn are_as_many(a: [Color], b: [Color]) {
  require a.all_distinct(color => color), b.all_distinct(color => color)
  require every color: Color { a.has(color) == b.has(color) }

  claim a.size == b.size

  pigeonhole(a, color => color, b)
  pigeonhole(b, color => color, a)
}
