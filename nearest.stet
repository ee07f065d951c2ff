// Finds the palette entry that's nearest to a color. This is the library's hot loop.
//
// The distance from an entry e to a target t is e·e - 2 e·t + t·t. The last term is the same for
// all entries and the first is known beforehand, so a search takes one dot product for each entry.

import ./color { Color, Point, distance, is_nearest, rank, suits, transparent, weights }

const lanes = 8

// A channel's level times its weight.
type Weighted = i16 where 0 <= it < 1 << 12

// An entry's e·e, above the eight bits of its slot. So the least key also says whose it is.
type Key = i32 where 0 <= it < 1 << 29

// Eight entries, which are measured at once. Their channels are interleaved in pairs, since one
// instruction can multiply such pairs and add them.
type Block {
  red_green: [Weighted; 2 * lanes] = [0; 2 * lanes],
  blue_alpha: [Weighted; 2 * lanes] = [0; 2 * lanes],
  keys: [Key; lanes] = [0; lanes],
}

// Whether a lane holds `entry`, which is at `slot`.
spec fn Block.holds(self, lane: Int, entry: Color, slot: Int) -> Bool {
  0 <= lane < lanes
    and @keys[lane] == rank(entry, slot, [0; 4])
    and @red_green[2 * lane] == entry.red * weights[0]
    and @red_green[2 * lane + 1] == entry.green * weights[1]
    and @blue_alpha[2 * lane] == entry.blue * weights[2]
    and @blue_alpha[2 * lane + 1] == entry.alpha * weights[3]
}

// Some of a palette's entries, ready to be searched.
type Choices { blocks: List<Block>, palette: ProofOnly<List<Color>>, slots: ProofOnly<List<u8>> }
  claim not @slots.is_empty() and every slot in @slots { slot < @palette.size }
  claim @blocks.size == (@slots.size + lanes - 1) / lanes
  claim every at, block in @blocks {
    every lane in 0..lanes {
      slot = @slots[min(at * lanes + lane, @slots.size - 1)]
      block.holds(lane, @palette[slot], slot)
    }
  }

// `slots` says which of the palette's entries may be chosen.
fn Choices.new(palette: [Color], slots: [u8]) -> Choices {
  require not slots.is_empty(), every slot in slots { slot < palette.size }

  claim result.palette == palette and result.slots == slots

  var blocks = List<Block>()
  for first in 0..slots.size by lanes { blocks.push(Block.new(palette, slots[first..])) }
  Choices { blocks, palette: proof_only(palette), slots: proof_only(slots) }
}

// Holds the first eight of `slots`. Spare lanes repeat an entry, which can't change an answer.
fn Block.new(palette: [Color], slots: [u8]) -> Block {
  require not slots.is_empty(), every slot in slots { slot < palette.size }

  claim every lane in 0..lanes {
    slot = slots[min(lane, slots.size - 1)]
    result.holds(lane, palette[slot], slot)
  }

  var block = Block {}
  for lane in 0..lanes {
    slot = slots[min(lane, slots.size - 1)]
    point = palette[slot].point()
    block.keys[lane] = i32(distance(point, [0; 4]) * 256 + slot)
    block.red_green[2 * lane] = i16(point[0]) * weights[0]
    block.red_green[2 * lane + 1] = i16(point[1]) * weights[1]
    block.blue_alpha[2 * lane] = i16(point[2]) * weights[2]
    block.blue_alpha[2 * lane + 1] = i16(point[3]) * weights[3]
  }

  block
}

// Returns the slot of the nearest entry, or the lowest of those that tie.
simd fn Choices.nearest(self, target: Point) -> u8 {
  claim @slots.has(result)
  claim every slot in @slots {
    rank(@palette[result], result, target) <= rank(@palette[slot], slot, target)
  }

  red_green = repeated(target[0], target[1])
  blue_alpha = repeated(target[2], target[3])
  var best = [i32.max_value(); lanes]
  for at, block in @blocks {
    invariant every k in 0..lanes {
      if at == 0 { best[k] == i32.max_value() } else { @is_score(best[k], target) }
    }

    invariant every i in 0..min(at * lanes, @slots.size) {
      best[i % lanes] <= score(@palette[@slots[i]], @slots[i], target)
    }

    spec before = best
    for lane in 0..lanes {
      invariant every k in 0..lane {
        slot = @slots[min(at * lanes + k, @slots.size - 1)]
        best[k] == min(before[k], score(@palette[slot], slot, target))
      }

      product = pair_product(block.red_green, red_green, lane)
        + pair_product(block.blue_alpha, blue_alpha, lane)
      spec slot = @slots[min(at * lanes + lane, @slots.size - 1)]
      prove block.holds(lane, @palette[slot], slot)
      prove block.keys[lane] - 2 * 256 * product == score(@palette[slot], slot, target)
      best[lane] = min(best[lane], block.keys[lane] - 2 * 256 * product)
    }
  }

  var least = best[0]
  for lane in 0..lanes { least = min(least, best[lane]) }

  prove @is_score(least, target)
  prove every k in 0..lanes { least <= best[k] }
  u8.wrap(least)
}

// An entry's rank without t·t, which is what the search compares.
spec fn score(entry: Color, slot: Int, target: Point) -> Int {
  claim (result - slot) % 256 == 0

  rank(entry, slot, target) - 256 * distance(target, [0; 4])
}

// Whether `found` is the score of the slot that its low eight bits name.
spec fn Choices.is_score(self, found: Int, target: Point) -> Bool {
  slot = u8.wrap(found)
  @slots.has(slot) and slot < @palette.size and found == score(@palette[slot], slot, target)
}

type Level = i16 where 0 <= it <= 255

inline fn repeated(first: u8, second: u8) -> [Level; 2 * lanes] {
  var row: [Level; 2 * lanes] = [0; 2 * lanes]
  for at in 0..2 * lanes {
    row[at] = if at % 2 == 0 { first } else { second }
  }

  row
}

inline fn pair_product(a: [Weighted; 2 * lanes], b: [Level; 2 * lanes], lane: Int) -> i32 {
  require 0 <= lane < lanes

  i32(a[2 * lane]) * i32(b[2 * lane]) + i32(a[2 * lane + 1]) * i32(b[2 * lane + 1])
}

// Chooses entries for pixels. It keeps transparent and visible ones apart, and gives an opaque
// pixel an opaque entry if there is one.
pub type Matcher {
  pub readonly palette: ProofOnly<List<Color>>,
  for_opaque: Choices,
  for_translucent: Choices,
  transparent_slot: u8?,
}
  claim @palette.size <= 256
    and @for_opaque.palette == @palette
    and @for_translucent.palette == @palette
  claim every slot: u8 {
    @for_opaque.slots.has(slot) == suits(@palette, slot, an_opaque_color)
  }
  claim every slot: u8 {
    @for_translucent.slots.has(slot) == suits(@palette, slot, a_translucent_color)
  }
  claim match @transparent_slot {
    some(slot) => suits(@palette, slot, transparent)
    none => every entry in @palette { entry.alpha != 0 }
  }

const an_opaque_color = Color { ..transparent, alpha: 255 }
const a_translucent_color = Color { ..transparent, alpha: 1 }

pub fn Matcher.new(palette: [Color]) -> Matcher {
  require palette.size <= 256, palette.any(entry => entry.is_visible())

  claim result.palette == palette

  slots = List.filled_by(palette.size, slot => u8(slot))
  visible = slots.filter(slot => palette[slot].is_visible())
  opaque = slots.filter(slot => palette[slot].is_opaque())
  Matcher {
    palette: proof_only(palette),
    for_opaque: Choices.new(palette, if opaque.is_empty() { visible } else { opaque }),
    for_translucent: Choices.new(palette, visible),
    transparent_slot: slots.first_where(slot => not palette[slot].is_visible()),
  }
}

// Returns the slot that's nearest to `target`, of those that `pixel` may have.
pub fn Matcher.slot_for(self, pixel: Color, target: Point) -> u8 {
  proved require pixel.alpha != 0 or @palette.any(entry => entry.alpha == 0)

  claim never panics
  claim suits(@palette, result, pixel)
  claim if pixel.alpha != 0 and target == pixel.point() { is_nearest(@palette, result, pixel) }

  if pixel.is_opaque() { return @for_opaque.nearest(target) }
  if pixel.is_visible() { return @for_translucent.nearest(target) }
  @transparent_slot else panic("the palette has an entry for transparent pixels")
}
