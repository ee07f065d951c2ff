// Groups of an image's colors, and how one is split in two.

import ./color { Color, Point, alpha_channel, distance, weights }

// One of the image's colors. `id` is its position in the counts that it came from.
pub data Swatch { id: u32, point: Point, pixels: Int }

pub fn swatches_of(counts: Map<Color, Int>) -> List<Swatch> {
  var swatches = List<Swatch>()
  for color, pixels in counts {
    swatches.push(Swatch { id: u32(swatches.size), point: color.point(), pixels })
  }

  swatches
}

// The swatches in `from..to`, which would share one palette entry.
pub data Group {
  from: Size,
  to: Size,
  pixels: Int,
  // The mean of its pixels. If any of them is opaque, so is the center, as its entry has to be.
  center: Point,
  // For each channel, the sum of its pixels' weighted squared distances from the center.
  spreads: [Int; 4],
}

pub fn Group.of(swatches: [Swatch], from: Size, to: Size) -> Group {
  require from < to <= swatches.size

  var pixels = 0, sums = [0; 4], squares = [0; 4], has_opaque = false
  for swatch in swatches[from..to] {
    pixels += swatch.pixels
    has_opaque |= swatch.point[alpha_channel] == 255
    for channel, level in swatch.point {
      sums[channel] += swatch.pixels * level
      squares[channel] += swatch.pixels * level * level
    }
  }

  var center: Point = [0; 4], spreads = [0; 4]
  for channel, sum in sums {
    level = if channel == alpha_channel and has_opaque { 255 } else { (sum + pixels / 2) / pixels }
    center[channel] = u8(level)
    spreads[channel] = (squares[channel] - (2 * sum - pixels * level) * level) * weights[channel]
  }

  Group { from, to, pixels, center, spreads }
}

// How varied the group is. It's 0 only if it has one color.
pub fn Group.spread(self) -> Int { @spreads.sum() }

pub fn Group.is_opaque(self) -> Bool { @center[alpha_channel] == 255 }

// Cuts the group across its most varied channel. This only reorders the group's own swatches, so
// the whole is still as good a group as its halves.
pub fn Group.split(self, edit swatches: [Swatch]) -> (Group, Group) {
  require @spread() > 0

  channel = @spreads.find_max_by(spread => spread) else panic("there are four channels")
  cut = best_cut(swatches[@from..@to], channel)
  var middle = @from
  for at in @from..@to {
    // Swapping every swatch avoids a branch that can't be predicted.
    is_low = swatches[at].point[channel] <= cut
    swatches.swap(middle, at)
    middle += Int(is_low)
  }

  (Group.of(swatches, @from, middle), Group.of(swatches, middle, @to))
}

// Returns the highest level of the low half, for the cut that leaves the least spread in `channel`.
// That's the one whose halves' means are furthest apart, for their sizes (Otsu's method).
fn best_cut(swatches: [Swatch], channel: Int) -> Int {
  var histogram = [0; 256]
  for swatch in swatches { histogram[swatch.point[channel]] += swatch.pixels }

  var pixels = 0, sum = 0
  for level, count in histogram {
    pixels += count
    sum += count * level
  }

  var low_pixels = 0, low_sum = 0, best = 0, best_gain = 0.0
  for level, count in histogram {
    low_pixels += count
    low_sum += count * level
    if count == 0 or low_pixels == pixels { continue }

    high_pixels = pixels - low_pixels
    gap = F64(sum - low_sum) / F64(high_pixels) - F64(low_sum) / F64(low_pixels)
    gain = gap * gap * F64(low_pixels) * F64(high_pixels)
    if gain > best_gain { (best, best_gain) = (level, gain) }
  }

  best
}

// Returns the member that stands for the group, which is the one nearest to its center. An opaque
// group gets an opaque one.
pub fn Group.representative(self, swatches: [Swatch]) -> Swatch {
  nearest = swatches[@from..@to].min_by(swatch => {
    is_ruled_out = @is_opaque() and swatch.point[alpha_channel] != 255
    (is_ruled_out, distance(swatch.point, @center))
  })

  nearest else panic("a group isn't empty")
}
