// Keeps an animation from flickering, once each of its frames has been dithered.

import ./color { Color }

// Gives one index to the frames that have the same color at the same place. It's the one from the
// first of them that's flat there, since a flat area has to keep its own, or else from the first.
pub fn steady(pixels: [Color], is_flat: [Bool], frame_size: Size, edit indexes: [u8]) {
  require is_flat.size == pixels.size, indexes.size == pixels.size

  // Going place by place keeps this to one entry for each frame, at most.
  var chosen = Map<Color, u8>()
  for place in 0..frame_size {
    chosen.clear()
    for at in place..pixels.size by frame_size {
      if is_flat[at] { _ = chosen.get_or_insert(pixels[at], indexes[at]) }
    }

    for at in place..pixels.size by frame_size {
      indexes[at] = chosen.get_or_insert(pixels[at], indexes[at])
    }
  }
}
