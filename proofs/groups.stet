// The sums and lemmas behind the claims on groups.

part of groups

spec fn level_sum(swatches: [Swatch], channel: Int) -> Int {
  require 0 <= channel < 4

  swatches.sum(swatch => swatch.pixels * swatch.point[channel])
}

spec fn square_sum(swatches: [Swatch], channel: Int) -> Int {
  require 0 <= channel < 4

  swatches.sum(swatch => swatch.pixels * swatch.point[channel] * swatch.point[channel])
}

// The sum of the pixels' squared distances from `level`, worked out as `Group.of` does it.
spec fn scatter(swatches: [Swatch], channel: Int, level: Int) -> Int {
  require 0 <= channel < 4

  square_sum(swatches, channel)
    - (2 * level_sum(swatches, channel) - pixels_in(swatches) * level) * level
}

proof fn scatter_is_a_sum_of_squares(swatches: [Swatch], channel: Int, level: Int) {
  require 0 <= channel < 4, 0 <= level <= 255

  claim 0 <= scatter(swatches, channel, level) <= 255 * 255 * pixels_in(swatches)
  claim (scatter(swatches, channel, level) == 0)
    == swatches.all(swatch => swatch.point[channel] == level)

  if swatches.last() is some(last) {
    rest = swatches[..swatches.size - 1]
    scatter_is_a_sum_of_squares(rest, channel, level)
    gap = last.point[channel] - level
    prove scatter(swatches, channel, level)
      == scatter(rest, channel, level) + last.pixels * (gap * gap)
    prove 0 <= gap * gap <= 255 * 255 and (gap * gap == 0) == (gap == 0)
  }
}

// If every level is from `low` to `high`, so is their mean.
proof fn mean_is_between(swatches: [Swatch], channel: Int, low: Int, high: Int) {
  require 0 <= channel < 4

  claim if swatches.all(swatch => low <= swatch.point[channel]) {
    low * pixels_in(swatches) <= level_sum(swatches, channel)
  }

  claim if swatches.all(swatch => swatch.point[channel] <= high) {
    level_sum(swatches, channel) <= high * pixels_in(swatches)
  }

  if not swatches.is_empty() {
    mean_is_between(swatches[..swatches.size - 1], channel, low, high)
  }
}

proof fn mean_is_amid(swatches: [Swatch], channel: Int) {
  require 0 <= channel < 4, pixels_in(swatches) > 0

  spec mean = (level_sum(swatches, channel) + pixels_in(swatches) / 2) / pixels_in(swatches)

  claim is_amid(swatches, channel, mean)

  mean_is_between(swatches, channel, mean + 1, mean - 1)
}
