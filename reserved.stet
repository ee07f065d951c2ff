// Finds the reserved color that a pixel matches, which is one within a level of it in each channel.
//
// Every dithered pixel is looked up, so it can't be compared with each reserved color. A table has
// the colors that are near each level of each channel, and a match has to be in all four sets.

import masks
import ./color { Color, distance, has_opaque, is_match, keeps_match, matches_any, rank }

// A band is as many slots as a mask has bits.
const band_size = 64

// For each channel and level, a mask of the band's colors that are within one of that level.
type Band { near: [[u64; 256]; 4] = [[0; 256]; 4] }

fn Band.add(edit self, bit: masks.Lane64, color: Color) {
  claim every channel in 0..4 {
    every level in 0..256 {
      is_near = -1 <= color.point()[channel] - level <= 1
      @near[channel][level]
        == (old @near)[channel][level] | (if is_near { u64(1) <<% bit } else { 0 })
    }
  }

  for channel, own in color.point() {
    for level in max(Int(own) - 1, 0)..min(Int(own) + 2, 256) {
      @near[channel][level] |= u64(1) <<% bit
    }
  }
}

// Returns a mask of the colors that are near `pixel` in every channel.
fn Band.colors_near(self, pixel: Color) -> u64 {
  @near[0][pixel.red] & @near[1][pixel.green] & @near[2][pixel.blue] & @near[3][pixel.alpha]
}

// A palette's reserved colors, ready to be matched.
pub type ReservedColors {
  pub readonly palette: ProofOnly<List<Color>>,
  pub readonly colors: List<Color>,
  bands: List<Band>,
  has_opaque_entry: Bool,
}
  claim @palette.size <= 256 and @colors.is_prefix_of(@palette)
  claim @has_opaque_entry == has_opaque(@palette)
  claim @bands.size * band_size >= @colors.size
  claim every number, band in @bands { band.holds(@colors, number * band_size, @colors.size) }

// Whether the band, which begins at slot `from`, has its colors below slot `to`, but for repeats.
spec fn Band.holds(self, colors: [Color], from: Int, to: Int) -> Bool {
  every channel in 0..4 {
    every level in 0..256 {
      every bit in 0..band_size {
        slot = from + bit
        has_bit(@near[channel][level], bit)
          == (slot < to
            and is_first(colors, slot)
            and -1 <= colors[slot].point()[channel] - level <= 1)
      }
    }
  }
}

spec fn is_first(colors: [Color], slot: Int) -> Bool {
  opaque

  0 <= slot < colors.size and not colors[..slot].has(colors[slot])
}

// A repeat has an earlier slot that stands for it.
proof fn has_a_first(colors: [Color], slot: Int) {
  require 0 <= slot < colors.size

  claim colors.find(colors[slot]) is some(first) and first <= slot and is_first(colors, first)
  claim is_first(colors, slot) == not colors[..slot].has(colors[slot])
}

// The palette's first `count` entries are the reserved ones.
pub fn ReservedColors.new(palette: [Color], count: Size) -> ReservedColors {
  require count <= palette.size <= 256

  claim never panics
  claim result.palette == palette and result.colors.size == count

  colors = palette[..count]
  var bands = List.filled(count.ceil_div(band_size), Band {})
  for slot, color in colors {
    invariant every number, each in bands { each.holds(colors, number * band_size, slot) }

    // A repeat can't win, and a palette that's padded with black would make each black pixel slow.
    is_repeat = bands.any(band => band.colors_near(color) != 0) and colors[..slot].has(color)
    proof has_a_first(colors, slot)
    spec first = colors.find(color) else slot
    prove first == slot or has_bit(bands[first / band_size].colors_near(color), first % band_size)
    if not is_repeat { bands[slot / band_size].add(slot % band_size, color) }
  }

  ReservedColors {
    palette: proof_only(palette),
    colors,
    bands,
    has_opaque_entry: palette.any(entry => entry.is_opaque()),
  }
}

// Returns the slot of the nearest color that `pixel` matches and may have, or the first that ties.
pub fn ReservedColors.match_for(self, pixel: Color) -> u8? {
  claim never panics
  claim terminates
  claim match result {
    some(slot) => is_match(@palette, @colors.size, slot, pixel)
      and keeps_match(@palette, @colors.size, slot, pixel)
    none => every slot in 0..@colors.size { not is_match(@palette, @colors.size, slot, pixel) }
  }

  var best: u8? = none, least = Int.max_value()
  for number, band in @bands {
    invariant @is_best_below(number * band_size, best, least, pixel)

    var left = band.colors_near(pixel)
    spec near = left
    spec var done = 0
    prove every bit in 0..band_size {
      at = number * band_size + bit
      (if has_bit(near, bit) { at < @colors.size })
        and (has_bit(near, bit) and @allows(@colors[at], pixel))
          == (is_first(@colors, at) and is_match(@palette, @colors.size, at, pixel))
    }

    while left != 0 {
      invariant 0 <= done <= band_size
      invariant every bit in 0..band_size {
        has_bit(left, bit) == (bit >= done and has_bit(near, bit))
      }

      invariant @is_best_below(number * band_size + done, best, least, pixel)
      decreases band_size - done

      spec done = masks.first_set_bit(left) + 1
      slot = number * band_size + masks.first_set_bit(left)
      left = masks.clear_first_set_bit(left)
      gap = distance(@colors[slot].point(), pixel.point())
      if gap < least and @allows(@colors[slot], pixel) {
        if gap == 0 { return u8(slot) }
        (best, least) = (u8(slot), gap)
      }
    }
  }

  // The table has no repeats, but each ranks behind the first slot with its color.
  prove every slot in 0..@colors.size {
    if is_match(@palette, @colors.size, slot, pixel) {
      best is some(found) and least * 256 + found <= rank(@palette[slot], slot, pixel.point())
    }
  } by {
    has_a_first(@colors, slot)
  }

  best
}

// Whether `color` will match once colors are picked, which gives an opaque one an opaque entry.
pub fn ReservedColors.has_match_for(self, color: Color) -> Bool {
  claim never panics
  claim result == matches_any(@colors, color)

  @match_for(color) is not none and (@has_opaque_entry or not color.is_opaque())
}

// Whether `best` is the best match below slot `to`, and `least` is its distance.
spec fn ReservedColors.is_best_below(self, to: Int, best: u8?, least: Int, pixel: Color) -> Bool {
  match best {
    some(slot) => slot < to
      and is_match(@palette, @colors.size, slot, pixel)
      and least == distance(@palette[slot].point(), pixel.point())
      and every other in 0..to {
        if is_first(@colors, other) and is_match(@palette, @colors.size, other, pixel) {
          least * 256 + slot <= rank(@palette[other], other, pixel.point())
        }
      }
    none => least == Int.max_value() and every other in 0..to {
      not (is_first(@colors, other) and is_match(@palette, @colors.size, other, pixel))
    }
  }
}

// One level of alpha is enough to make a transparent pixel show, or an opaque one see-through.
fn ReservedColors.allows(self, color: Color, pixel: Color) -> Bool {
  pixel.is_visible()
    and color.is_visible()
    and (color.is_opaque() or not pixel.is_opaque() or not @has_opaque_entry)
}
