// Writes the indexes of an image whose colors fit, and so needs no dithering.

import ./color { Color, is_nearest, serves_transparent }

// The palette has to have every visible pixel's own color.
pub fn write_exact(pixels: [Color], palette: [Color], edit indexes: [u8]) {
  require indexes.size == pixels.size, palette.size <= 256
  proved require serves_transparent(palette, pixels)
  proved require every pixel in pixels { pixel.alpha == 0 or palette.has(pixel) }

  claim never panics
  claim every at, pixel in pixels {
    indexes[at] < palette.size and palette[indexes[at]].normalized() == pixel.normalized()
  }

  claim every at, pixel in pixels { pixel.alpha == 0 or palette[indexes[at]] == pixel }
  claim every at, pixel in pixels { is_nearest(palette, indexes[at], pixel) }

  // Going backward lets the first of two equal entries win.
  var slots = Map<Color, u8>()
  for slot, entry in reverse palette {
    invariant every color, found in slots {
      found < palette.size and palette[found].normalized() == color
    }

    invariant every later in slot..palette.size {
      slots.get(palette[later].normalized()) is some(found) and found <= later
    }

    slots[entry.normalized()] = u8(slot)
  }

  for at, pixel in pixels { indexes[at] = slots[pixel.normalized()] }
}
