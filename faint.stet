// Decides whether an image's faint pixels are cleared, so that they count as transparent.

import ./color { Color, without_faint }
import ./plan { share_slots }
import ./sizes { are_as_many, exact_size, least_size, new_colors }

// Whether the picture has faint pixels and doesn't fit, and has room both with and without them.
pub fn should_clear_faint(pixels: [Color], size: Size, reserved: [Color]) -> Bool {
  claim never panics
  claim result
    == (pixels.any(pixel => 1 <= pixel.alpha <= 7)
      and least_size(pixels, reserved) <= size
      and least_size(without_faint(pixels), reserved) <= size
      and size < exact_size(pixels, reserved))

  if not pixels.any(pixel => pixel.is_faint()) { return false }

  has_transparent = pixels.any(pixel => not pixel.is_visible())
  keeps_visible = pixels.any(pixel => pixel.is_visible() and not pixel.is_faint())
  as_given = share_slots(size, reserved, has_transparent, has_visible: true) else return false
  share_slots(size, reserved, has_transparent: true, has_visible: keeps_visible) is not none
    and not new_colors_fit(pixels, as_given.room, reserved)
}

// Stops at the first color too many, since a photo may have millions.
fn new_colors_fit(pixels: [Color], room: Size, reserved: [Color]) -> Bool {
  claim never panics
  claim result == (new_colors(pixels, reserved).size <= room)

  var known = Set.of(reserved), found = List<Color>()
  for at, pixel in pixels {
    invariant found.size <= room and found.all_distinct(color => color)
    invariant every color: Color {
      known.has(color) == (reserved.has(color) or found.has(color))
    }

    invariant every color: Color {
      found.has(color) == (color.alpha != 0 and pixels[..at].has(color) and not reserved.has(color))
    }

    // A picture that fits is mostly runs of one color, which need only one lookup.
    if at > 0 and pixel == pixels[at - 1] { continue }
    if pixel.is_visible() and known.add(pixel) { found.push(pixel) }
    if found.size > room {
      proof pigeonhole(found, color => color, new_colors(pixels, reserved))
      return false
    }
  }

  proof are_as_many(found, new_colors(pixels, reserved))
  true
}

// Faint pixels count as transparent, unless the colors fit or that would get the request refused.
pub spec fn as_seen(pixels: [Color], size: Int, reserved: [Color]) -> [Color] {
  cleared = without_faint(pixels)
  stays = exact_size(pixels, reserved) <= size or least_size(cleared, reserved) > size
  if stays { pixels } else { cleared }
}

// What clearing does, and that it's done wherever there's a slot for a transparent entry.
pub proof fn how_faint_pixels_are_seen(pixels: [Color], size: Int, reserved: [Color]) {
  spec cleared = without_faint(pixels)

  claim cleared == pixels.map(pixel => pixel.cleared_if_faint())
  claim pixels.any(pixel => 1 <= pixel.alpha <= 7) or cleared == pixels
  claim every pixel in cleared { not 1 <= pixel.alpha <= 7 }
  claim every at, pixel in pixels { (cleared[at].alpha == 0) == (pixel.alpha < 8) }
  claim if least_size(pixels, reserved) <= size < exact_size(pixels, reserved)
      and (reserved.any(entry => entry.alpha == 0) or size > max(reserved.size, 1)) {
    as_seen(pixels, size, reserved) == cleared
  }
}
