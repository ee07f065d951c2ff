// A slow and plain version of matching, from the words of the rule.

import random
import ./color { Color, distance }
import ./samples { rgba }

pub fn plain_match(palette: [Color], reserved_count: Size, pixel: Color) -> u8? {
  if pixel.alpha == 0 { return none }

  stays_opaque = pixel.alpha == 255 and palette.any(entry => entry.alpha == 255)
  least_alpha = if stays_opaque { 255 } else { 1 }
  matched = List.filled_by(reserved_count, slot => u8(slot)).filter(slot => {
    entry = palette[slot]
    entry.alpha >= least_alpha
      and [0, 1, 2, 3].all(c => (Int(entry.point()[c]) - pixel.point()[c]).abs() <= 1)
  })

  matched.min_by(slot => distance(palette[slot].point(), pixel.point()))
}

// Moves each channel by up to two levels, so that the result often matches `color`, but needn't.
pub fn nudged(color: Color, edit rng: random.Rng) -> Color {
  levels =
    color.point().map(level => (Int(level) + rng.between(-1, 1) + rng.between(-1, 1)).clamp(0, 255))
  rgba(levels[0], levels[1], levels[2], levels[3])
}
