// Groups of an image's colors, and how one is split in two.

part proofs/groups

import ./color { Color, Point, distance, is_opaque_point, weights }

// No list is longer than this, so no image has more pixels.
pub const max_pixels = 1 << 48

type PixelCount = Int where 1 <= it <= max_pixels

// An error is a sum of pixels' distances from some color. No distance reaches 1 << 22, so no error
// reaches this. It's past 64 bits, which is why errors are kept in an i128.
pub const error_limit = i128(max_pixels) << 22

// One channel's part of an error.
type Spread = i128 where 0 <= it < error_limit / 4

// One of the image's colors.
pub data Swatch { point: Point, pixels: PixelCount }

pub fn Swatch.color(self) -> Color {
  Color { red: @point[0], green: @point[1], blue: @point[2], alpha: @point[3] }
}

pub fn Swatch.is_opaque(self) -> Bool { is_opaque_point(@point) }

pub spec fn pixels_in(swatches: [Swatch]) -> Int {
  claim result >= swatches.size

  swatches.sum(swatch => swatch.pixels)
}

// Whether these could be the numbers of pixels that an image has of each color.
pub spec fn are_pixel_counts(counts: Map<Color, Int>) -> Bool {
  (every _, pixels in counts { pixels >= 1 })
    and counts.entry_list().sum(entry => entry.value) <= max_pixels
}

pub fn swatches_of(counts: Map<Color, Int>) -> List<Swatch> {
  proved require are_pixel_counts(counts)

  claim never panics
  claim result.size == counts.size and pixels_in(result) <= max_pixels
  claim every at, swatch in result { swatch.color() == counts.key_at(at) }

  var swatches = List<Swatch>()
  for color, pixels in counts {
    invariant pixels_in(swatches) == counts.entry_list()[..swatches.size].sum(entry => entry.value)

    swatches.push(Swatch { point: color.point(), pixels })
  }

  swatches
}

// The swatches in `from..to`, which would share one palette entry.
pub data Group {
  from: Size,
  to: Size,
  pixels: PixelCount,
  opaque_pixels: Int where 0 <= it <= max_pixels,
  // The mean of its pixels.
  center: Point,
  // For each channel, the sum of its pixels' weighted squared distances from the center.
  spreads: [Spread; 4],
}

pub spec fn Group.members(self, swatches: [Swatch]) -> [Swatch] {
  require @from <= @to <= swatches.size

  swatches[@from..@to]
}

// Whether the group's center and spreads are true enough of its members for a split to work.
pub spec fn Group.describes(self, swatches: [Swatch]) -> Bool {
  if not @from < @to <= swatches.size { return false }

  members = @members(swatches)
  @has_opaque() == members.any(swatch => swatch.is_opaque()) and every channel in 0..4 {
    is_amid(members, channel, @center[channel])
      and (@spreads[channel] == 0)
        == members.all(swatch => swatch.point[channel] == @center[channel])
  }
}

// Whether each group describes swatches of its own.
pub spec fn are_sound(groups: [Group], swatches: [Swatch]) -> Bool {
  pixels_in(swatches) <= max_pixels
    and (every group in groups { group.describes(swatches) })
    and every j in 0..groups.size {
      every i in 0..j {
        groups[i].to <= groups[j].from or groups[j].to <= groups[i].from
      }
    }
}

spec fn is_amid(swatches: [Swatch], channel: Int, level: Int) -> Bool {
  require 0 <= channel < 4

  swatches.any(swatch => swatch.point[channel] <= level)
    and swatches.any(swatch => swatch.point[channel] >= level)
}

pub fn Group.of(swatches: [Swatch], from: Size, to: Size) -> Group {
  require from < to <= swatches.size
  proved require pixels_in(swatches) <= max_pixels

  claim never panics
  claim result.from == from and result.to == to and result.describes(swatches)

  members = swatches[from..to]
  prove pixels_in(members) <= max_pixels
  var pixels = 0, opaque_pixels = 0, sums = [0; 4], squares = [u64(0); 4]
  for at, swatch in members {
    invariant pixels == pixels_in(members[..at])
    invariant 0 <= opaque_pixels <= pixels
    invariant (opaque_pixels > 0) == members[..at].any(each => each.is_opaque())
    invariant every c in 0..4 {
      sums[c] == level_sum(members[..at], c) and squares[c] == square_sum(members[..at], c)
    }

    invariant every c in 0..4 {
      0 <= sums[c] <= 255 * pixels and squares[c] <= 255 * 255 * pixels
    }

    prove pixels + swatch.pixels == pixels_in(members[..at + 1]) <= max_pixels
    pixels += swatch.pixels
    opaque_pixels += if swatch.is_opaque() { swatch.pixels } else { 0 }
    for channel, level in swatch.point {
      sums[channel] += swatch.pixels * level
      squares[channel] += u64(swatch.pixels * level) * level
    }
  }

  var center: Point = [0; 4], spreads: [Spread; 4] = [0; 4]
  for channel, sum in sums {
    invariant every c in 0..channel {
      is_amid(members, c, center[c])
        and (spreads[c] == 0) == members.all(swatch => swatch.point[c] == center[c])
    }

    level = (sum + pixels / 2) / pixels
    proof mean_is_amid(members, channel)
    proof scatter_is_a_sum_of_squares(members, channel, level)
    center[channel] = u8(level)
    spreads[channel] =
      (i128(squares[channel]) - i128(2 * sum - pixels * level) * level) * weights[channel]
  }

  Group { from, to, pixels, opaque_pixels, center, spreads }
}

// How varied the group is. It's 0 only if it has one color.
pub fn Group.spread(self) -> i128 {
  claim 0 <= result < error_limit

  @spreads.sum()
}

pub fn Group.has_opaque(self) -> Bool { @opaque_pixels > 0 }

// How much further the group's pixels are from `point` than from its center.
pub fn Group.loss_at(self, point: Point) -> i128 {
  claim 0 <= result < error_limit

  i128(@pixels) * distance(point, @center)
}

// Cuts the group across its most varied channel. This only reorders the group's own swatches, so
// the whole is still as good a group as its halves.
pub fn Group.split(self, edit swatches: [Swatch]) -> (Group, Group) {
  require @spread() > 0
  proved require @describes(swatches) and pixels_in(swatches) <= max_pixels

  claim never panics
  claim result.0.from == @from and result.0.to == result.1.from and result.1.to == @to
  claim result.0.describes(swatches) and result.1.describes(swatches) and @describes(swatches)
  claim is_permutation(swatches, old swatches)
  claim swatches[..@from] == (old swatches)[..@from] and swatches[@to..] == (old swatches)[@to..]

  channel = @spreads.find_max_by(spread => spread) else panic("there are four channels")
  cut = best_cut(swatches[@from..@to], channel)
  var middle = @from
  for at in @from..@to {
    invariant @from <= middle <= at and is_permutation(swatches, old swatches)
    invariant every i in @from..at { (swatches[i].point[channel] <= cut) == (i < middle) }

    // Swapping every swatch avoids a branch that can't be predicted.
    is_low = swatches[at].point[channel] <= cut
    swatches.swap(middle, at)
    middle += Int(is_low)
  }

  prove swatches[@from..@to].any(swatch => swatch.point[channel] <= cut)
  prove swatches[@from..@to].any(swatch => swatch.point[channel] > cut)

  // So neither half is empty.
  prove @from < middle < @to
  (Group.of(swatches, @from, middle), Group.of(swatches, middle, @to))
}

// Returns the highest level of the low half, for the cut that leaves the least spread in `channel`.
// That's the one whose halves' means are furthest apart, for their sizes (Otsu's method).
fn best_cut(swatches: [Swatch], channel: Int) -> Int {
  proved require 0 <= channel < 4 and pixels_in(swatches) <= max_pixels
  proved require swatches.any(a => swatches.any(b => a.point[channel] != b.point[channel]))

  claim never panics
  claim swatches.any(swatch => swatch.point[channel] <= result)
  claim swatches.any(swatch => swatch.point[channel] > result)

  var histogram = [0; 256]
  for at, swatch in swatches {
    invariant histogram.sum() == pixels_in(swatches[..at])
    invariant every level, count in histogram {
      0 <= count <= pixels_in(swatches[..at])
        and (count > 0) == swatches[..at].any(each => each.point[channel] == level)
    }

    histogram[swatch.point[channel]] += swatch.pixels
  }

  var pixels = 0, sum = 0
  for level, count in histogram {
    invariant pixels == histogram[..level].sum() and 0 <= sum <= 255 * pixels

    prove pixels + count == histogram[..level + 1].sum() <= histogram.sum()
    pixels += count
    sum += count * level
  }

  var low_pixels = 0, low_sum = 0, best = 0, best_gain = 0.0
  for level, count in histogram {
    invariant low_pixels == histogram[..level].sum() and 0 <= low_sum <= 255 * low_pixels
    invariant (low_pixels > 0) == swatches.any(swatch => swatch.point[channel] < level)
    invariant if low_pixels > 0 {
      swatches.any(swatch => swatch.point[channel] <= best)
        and swatches.any(swatch => swatch.point[channel] > best)
    }

    prove low_pixels + count + histogram[level + 1..].sum() == pixels
    prove histogram[level + 1..].sum() >= 0
    prove every swatch in swatches {
      if swatch.point[channel] > level {
        histogram[level + 1..][swatch.point[channel] - level - 1] > 0
      }
    }

    low_pixels += count
    low_sum += count * level
    if count == 0 or low_pixels == pixels { continue }

    high_pixels = pixels - low_pixels
    gap = F64(sum - low_sum) / F64(high_pixels) - F64(low_sum) / F64(low_pixels)
    gain = gap * gap * F64(low_pixels) * F64(high_pixels)

    // The first cut is always taken, so that neither half is empty however the gains are rounded.
    if low_pixels == count or gain > best_gain { (best, best_gain) = (level, gain) }
  }

  best
}

// Returns the member that's nearest to the group's center, or the nearest opaque one.
pub fn Group.representative(self, swatches: [Swatch], must_be_opaque: Bool = false) -> Swatch {
  proved require @describes(swatches) and (@has_opaque() or not must_be_opaque)

  claim never panics
  claim @members(swatches).has(result)
  claim if must_be_opaque { result.is_opaque() }

  nearest = swatches[@from..@to].min_by(swatch => {
    is_ruled_out = must_be_opaque and not swatch.is_opaque()
    (is_ruled_out, distance(swatch.point, @center))
  })

  nearest else panic("a group isn't empty")
}
