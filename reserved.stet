// Finds the reserved color that a pixel matches, which is one within a level of it in each channel.
//
// Every dithered pixel is looked up, so it can't be compared with each reserved color. A table has
// the colors that are near each level of each channel, and a match has to be in all four sets.

import masks
import ./color { Color, distance }

// A band is as many slots as a mask has bits.
const band_size = 64

// For each channel and level, a mask of the band's colors that are within one of that level.
type Band { near: [[u64; 256]; 4] = [[0; 256]; 4] }

fn Band.add(edit self, bit: masks.Lane64, color: Color) {
  for channel, own in color.point() {
    for level in max(Int(own) - 1, 0)..min(Int(own) + 2, 256) {
      @near[channel][level] |= u64(1) <<% bit
    }
  }
}

// Returns a mask of the colors that are near `pixel` in every channel.
fn Band.colors_near(self, pixel: Color) -> u64 {
  @near[0][pixel.red] & @near[1][pixel.green] & @near[2][pixel.blue] & @near[3][pixel.alpha]
}

// A palette's reserved colors, ready to be matched.
pub type ReservedColors { colors: List<Color>, bands: List<Band>, has_opaque_entry: Bool }

// The palette's first `count` entries are the reserved ones.
pub fn ReservedColors.new(palette: [Color], count: Size) -> ReservedColors {
  require count <= palette.size <= 256

  colors = palette[..count]
  var bands = List.filled(count.ceil_div(band_size), Band {})
  for slot, color in colors {
    // A repeat can't win, and a palette that's padded with black would make each black pixel slow.
    edit band = bands[slot / band_size]
    is_repeat = band.colors_near(color) != 0 and colors[..slot].has(color)
    if not is_repeat { band.add(slot % band_size, color) }
  }

  ReservedColors { colors, bands, has_opaque_entry: palette.any(entry => entry.is_opaque()) }
}

// Returns the slot of the nearest color that `pixel` matches and may have, or the first that ties.
pub fn ReservedColors.match_for(self, pixel: Color) -> u8? {
  var best: u8? = none, least = Int.max_value()
  for number, band in @bands {
    var left = band.colors_near(pixel)
    while left != 0 {
      slot = number * band_size + masks.first_set_bit(left)
      left = masks.clear_first_set_bit(left)
      gap = distance(@colors[slot].point(), pixel.point())
      if gap < least and @allows(@colors[slot], pixel) {
        if gap == 0 { return u8(slot) }
        (best, least) = (u8(slot), gap)
      }
    }
  }

  best
}

// One level of alpha is enough to make a transparent pixel show, or an opaque one see-through.
fn ReservedColors.allows(self, color: Color, pixel: Color) -> Bool {
  pixel.is_visible()
    and color.is_visible()
    and (color.is_opaque() or not pixel.is_opaque() or not @has_opaque_entry)
}
