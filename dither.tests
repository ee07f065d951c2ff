import random
import ./color { distance, transparent }
import ./plain_match { nudged, plain_match }
import ./samples { black, gray, hidden_pink, random_color, rgba, white }

fn dithered(pixels: [Color], width: Size, palette: [Color]) -> List<u8> {
  var indexes = List.filled(pixels.size, u8(0))
  reserved = ReservedColors.new(palette, 0)
  dither(pixels, List.filled(pixels.size, false), width, palette, reserved, edit indexes)
  indexes
}

// The method as textbooks give it, where each pixel pushes its error to those that come after it.
// The palette needs a transparent entry and an opaque one.
fn plain_dithered(
  pixels: [Color],
  is_flat: [Bool],
  width: Size,
  palette: [Color],
  reserved_count: Size,
) -> List<u8> {
  var indexes = List.filled(pixels.size, u8(0)), owed = List.filled(pixels.size, [0; 4])
  for turn in 0..pixels.size {
    y = turn / width
    step = if y % 2 == 0 { 1 } else { -1 }
    x = if step == 1 { turn % width } else { width - 1 - turn % width }
    at = y * width + x
    pixel = pixels[at]
    if pixel.alpha == 0 {
      indexes[at] = u8(palette.find_where(entry => entry.alpha == 0) else panic("no entry"))
      continue
    }

    if not is_flat[at] and plain_match(palette, reserved_count, pixel) is some(matched) {
      indexes[at] = matched
      continue
    }

    if is_flat[at] { owed[at] = [0; 4] }
    var target = pixel.point()
    for c in 0..4 {
      target[c] = u8(((owed[at][c] + 8).floor_div(16) + target[c]).clamp(0, 255))
    }

    least_alpha = if pixel.alpha == 255 { 255 } else { 1 }
    slot = palette.find_min_by(
      entry => (entry.alpha < least_alpha, distance(entry.point(), target))
    ) else panic("no entry")
    indexes[at] = u8(slot)
    if is_flat[at] { continue }

    for (across, down, share) in [(step, 0, 7), (-step, 1, 3), (0, 1, 5), (step, 1, 1)] {
      to = at + down * width + across
      if not 0 <= x + across < width or to >= pixels.size { continue }
      if (pixels[to].alpha == 255) != (pixel.alpha == 255) { continue }
      for c in 0..4 {
        owed[to][c] += share * (Int(target[c]) - palette[slot].point()[c])
      }
    }
  }

  indexes
}

fn any_kind_of_color(edit rng: random.Rng) -> Color {
  color = random_color(edit rng)
  Color { ..color, alpha: [0, color.alpha, color.alpha, 255, 255, 255][rng.below(6)] }
}

test "dithering agrees with the plain version" (seed: u32) {
  var rng = random.new(seed)
  width = rng.between(1, 9)
  pixels = List.filled_by(width * rng.between(1, 6), _ => any_kind_of_color(edit rng))
  palette = List.filled_by(rng.below(12), _ => any_kind_of_color(edit rng)) + [transparent, white]
  is_flat = pixels.map(_ => rng.chance(0.1))
  var indexes = List.filled(pixels.size, u8(0))
  dither(pixels, is_flat, width, palette, ReservedColors.new(palette, 0), edit indexes)
  expect indexes == plain_dithered(pixels, is_flat, width, palette, 0)
}

test "it agrees where pixels are near to entries, both reserved and picked" (seed: u32) {
  var rng = random.new(seed)
  width = rng.between(1, 9)
  palette = List.filled_by(rng.below(12), _ => any_kind_of_color(edit rng)) + [transparent, white]
  pixels = List.filled_by(width * rng.between(1, 6), _ => {
    entry = palette[rng.below(palette.size)]
    [entry, nudged(entry, edit rng), any_kind_of_color(edit rng)][rng.below(3)]
  })

  is_flat = pixels.map(_ => rng.chance(0.1))
  count = rng.between(0, palette.size)
  var indexes = List.filled(pixels.size, u8(0))
  dither(pixels, is_flat, width, palette, ReservedColors.new(palette, count), edit indexes)
  expect indexes == plain_dithered(pixels, is_flat, width, palette, count)
}

test "a mix of two entries averages to the color between them" {
  level = each(70, 85, 100, 128, 150)
  palette = [gray(60), gray(160)]
  indexes = dithered(List.filled(64 * 64, gray(level)), 64, palette)
  expect (indexes.sum(index => Int(palette[index].red)) - level * 64 * 64).abs() < 64 * 64
}

test "an error doesn't cross a transparent pixel" {
  palette = [black, white, transparent]
  expect dithered([gray(120), gray(120)], 2, palette) == [0, 1]
  expect dithered([gray(120), hidden_pink, gray(120)], each(1, 3), palette) == [0, 2, 0]
}

test "a soft edge doesn't speckle the opaque pixels beside it" {
  expect dithered([rgba(150, 150, 150, 100), gray(140)], 2, [black, white]) == [1, 1]
}

test "a color beyond the palette's reach doesn't smear into what follows" {
  pixels = List.filled(100, white) + List.filled(3, gray(50))
  expect dithered(pixels, 103, [gray(50), gray(200)])[100..] == [0, 0, 0]
}
