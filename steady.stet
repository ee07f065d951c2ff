// Keeps an animation from flickering, once each of its frames has been dithered.

import ./color { Color, is_nearest, suits }

// Gives one index to the frames that have the same color at the same place. It's the one from the
// first of them that's flat there, since a flat area has to keep its own, or else from the first.
pub fn steady(
  pixels: [Color],
  is_flat: [Bool],
  frame_size: Size,
  palette: ProofOnly<List<Color>>,
  edit indexes: [u8],
) {
  require is_flat.size == pixels.size, indexes.size == pixels.size
  proved require are_fitting(pixels, is_flat, palette, indexes)

  claim never panics
  claim are_fitting(pixels, is_flat, palette, indexes)
  claim every place in 0..frame_size { is_steady(pixels, frame_size, place, indexes) }
  claim every at, pixel in pixels {
    is_given(pixels, frame_size, old indexes, place_of(at, frame_size), pixel, indexes[at])
  }

  // Going place by place keeps this to one entry for each frame, at most.
  var chosen = Map<Color, u8>()
  for place in 0..frame_size {
    invariant are_fitting(pixels, is_flat, palette, indexes)

    // An index is only ever copied between pixels of one color and place.
    invariant every at, pixel in pixels {
      is_given(pixels, frame_size, old indexes, place_of(at, frame_size), pixel, indexes[at])
    }

    // A place that's done isn't written again.
    invariant every done in 0..place { is_steady(pixels, frame_size, done, indexes) }

    proof places_repeat(frame_size, place)

    // The frames that are flat here choose first.
    chosen.clear()
    for at in place..pixels.size by frame_size {
      invariant place_of(at, frame_size) == place

      // Each choice is an index that some frame had for that color here.
      invariant every color, index in chosen {
        is_given(pixels, frame_size, old indexes, place, color, index)
      }

      invariant every color, index in chosen {
        suits(palette, index, color) and (color.alpha == 0 or is_nearest(palette, index, color))
      }

      invariant every other in 0..min(at, pixels.size) {
        if place_of(other, frame_size) == place and is_flat[other] { chosen.has(pixels[other]) }
      }

      proof places_repeat(frame_size, at)
      if is_flat[at] { _ = chosen.get_or_insert(pixels[at], indexes[at]) }
    }

    // Any other color keeps the index from the first frame that has it here.
    spec before = copy indexes
    for at in place..pixels.size by frame_size {
      invariant place_of(at, frame_size) == place
      invariant are_fitting(pixels, is_flat, palette, indexes)
      invariant every color, index in chosen { suits(palette, index, color) }
      invariant every color, index in chosen {
        is_given(pixels, frame_size, old indexes, place, color, index)
      }

      invariant every other in 0..pixels.size {
        if place_of(other, frame_size) == place and is_flat[other] and pixels[other].alpha != 0 {
          chosen.get(pixels[other]) is some(index) and is_nearest(palette, index, pixels[other])
        }
      }

      invariant every other in 0..pixels.size {
        if place_of(other, frame_size) != place { indexes[other] == before[other] }
      }

      invariant every other in 0..min(at, pixels.size) {
        if place_of(other, frame_size) == place { chosen.get(pixels[other]) == indexes[other] }
      }

      proof places_repeat(frame_size, at)
      indexes[at] = chosen.get_or_insert(pixels[at], indexes[at])
    }
  }
}

// Whether each pixel has an entry that it may have, and each flat one has its nearest.
pub spec fn are_fitting(pixels: [Color], is_flat: [Bool], palette: [Color], indexes: [u8]) -> Bool {
  is_flat.size == pixels.size and indexes.size == pixels.size and every at, pixel in pixels {
    suits(palette, indexes[at], pixel)
      and (not is_flat[at] or pixel.alpha == 0 or is_nearest(palette, indexes[at], pixel))
  }
}

// Whether the frames that have the same color at `place` have the same index there.
pub spec fn is_steady(pixels: [Color], frame_size: Int, place: Int, indexes: [u8]) -> Bool {
  indexes.size == pixels.size and every a in 0..pixels.size {
    every b in 0..pixels.size {
      if place_of(a, frame_size) == place
          and place_of(b, frame_size) == place
          and pixels[a] == pixels[b] {
        indexes[a] == indexes[b]
      }
    }
  }
}

// Whether some frame has `color` at `place`, and `index` for it.
pub spec fn is_given(
  pixels: [Color],
  frame_size: Int,
  indexes: [u8],
  place: Int,
  color: Color,
  index: u8,
) -> Bool {
  opaque

  indexes.size == pixels.size and any at in 0..pixels.size {
    place_of(at, frame_size) == place and pixels[at] == color and indexes[at] == index
  }
}

// Where in its frame the pixel at `at` is.
pub spec fn place_of(at: Int, frame_size: Int) -> Int {
  opaque

  if frame_size > 0 { at % frame_size } else { 0 }
}

pub proof fn places_repeat(frame_size: Int, at: Int) {
  require frame_size > 0, at >= 0

  claim at >= frame_size or place_of(at, frame_size) == at
  claim place_of(at + frame_size, frame_size) == place_of(at, frame_size)
  claim every other in max(0, at - frame_size + 1)..at + frame_size {
    other == at or place_of(other, frame_size) != place_of(at, frame_size)
  }
}
