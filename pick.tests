import random
import ./calls { Indexed, reduce, reduce_set, row }
import ./plain_pick { plain_picks }
import ./requests { Request }
import ./samples { black, distant_colors, gray, grays, green, random_color, red, rgb, rgba, white }

const chart_colors = [black, white, gray(128)]
const dark_green = rgb(0, 160, 0)

// Returns the counts of a picture that has one pixel of each gray.
fn gray_counts(levels: [Int]) -> Map<Color, Int> { Map.of(levels, level => (gray(level), 1)) }

// Returns a chart of 320x240. Its border, background and grid are `off` levels from `chart_colors`.
fn chart(off: Int) -> List<Color> {
  List.filled_by(320 * 240, at => {
    (x, y) = (at % 320, at / 320)
    if x == 0 or x == 319 or y == 0 or y == 239 { return gray(off) }
    if 11 <= y < 21 and 11 <= x < 21 { return red }
    if 11 <= y < 21 and 31 <= x < 41 { return dark_green }
    if x % 20 == 10 or y % 20 == 10 { return gray(128 + off) }
    gray(255 - off)
  })
}

// Compares the picks at a size that's too small for the request's colors.
fn expect_plain_picks(request: Request, edit rng: random.Rng) {
  reserved = request.reserved
  colors = Set.of(request.pixels.filter(pixel => pixel.alpha > 0 and not reserved.has(pixel)))
  if colors.size < 2 { return }

  tight = request.with_room(rng.between(1, colors.size - 1))
  seen = tight.as_seen()
  if seen.fitting_size() <= seen.size { return }

  room = seen.size - seen.with_room(0).size
  allowed = plain_picks(seen.pixels, room, reserved) else return
  palette = tight.reduced().palette
  expect palette.size == tight.size
  expect allowed.has(palette.last_items(room))
}

// ---- Splitting ----

test "each cluster gets the color in its middle" {
  counts = gray_counts([9, 10, 11, 119, 120, 121, 239, 240, 241])
  expect Set.of(pick_colors(counts, 3, [])) == Set.of([gray(10), gray(120), gray(240)])
}

test "the most varied group is split, and not the one with the most colors" {
  counts = gray_counts([0, 1, 2, 3, 4, 200, 250])
  expect Set.of(pick_colors(counts, 3, [])) == Set.of([gray(2), gray(200), gray(250)])
}

test "many pixels make a group more varied" {
  var counts = gray_counts([200, 210, 220])
  counts[gray(0)] = 1000
  counts[gray(4)] = 1000
  expect Set.of(pick_colors(counts, 3, [])) == Set.of([gray(0), gray(4), gray(210)])
}

test "no color is picked twice to fill the room" {
  counts = Map.of([1, 2, 3], level => (rgba(level, 0, 0, 1), 1))
  expect pick_colors(counts, 5, []).size == 3
}

test "nothing is picked if there's no room" {
  expect pick_colors(gray_counts([1, 2]), 0, []).is_empty()
}

test "the color that most pixels have is picked over the one in the middle" {
  common = each(gray(0), gray(200))
  pixels = [gray(0), gray(100), gray(200)] + List.filled(20, common)
  expect reduce(pixels, 1, 1, []).palette == [common]
}

// ---- Matches and trades ----

test "no slot is spent on colors that are nearly reserved" {
  counts = gray_counts([1, 2, 100, 150, 253, 254])
  expect Set.of(pick_colors(counts, 2, [black, white])) == Set.of([gray(100), gray(150)])
}

test "a group keeps its slot if a split would gain only as much as it loses" {
  // Splitting 100 from 120 gains 1,800, which is also what a gap of 30 in blue costs.
  counts = gray_counts([10, 100, 120])
  expect pick_colors(counts, 2, [rgba(10, 10, 40, 255)]).has(gray(10))
  expect not pick_colors(counts, 2, [rgba(10, 10, 39, 255)]).has(gray(10))
}

test "a reserved color that's like nothing in the image changes nothing" {
  counts = gray_counts([9, 10, 11, 119, 120, 121, 239, 240, 241])
  expect pick_colors(counts, 3, [red]) == pick_colors(counts, 3, [])
}

test "a reserved color doesn't stand in for opaque ones unless it's opaque" {
  dark = each(1, 2)
  counts = gray_counts([dark, 100, 120])
  expect pick_colors(counts, 2, [rgba(0, 0, 0, 254)]).has(gray(dark))
  expect not pick_colors(counts, 2, [black]).has(gray(dark))
}

test "a transparent color doesn't stand in for faint ones" {
  var counts = gray_counts([100, 120])
  counts[rgba(0, 0, 0, 1)] = 1
  expect pick_colors(counts, 2, [rgba(0, 0, 0, 0)]).has(rgba(0, 0, 0, 1))
}

test "near copies of two reserved colors give up the slot that they share" {
  // Parting the bright color from them doesn't pay until they're parted from each other too.
  (purple, pink, bright) = (rgb(176, 72, 186), rgb(228, 42, 95), rgb(245, 146, 177))
  counts =
    Map.of_pairs([(rgb(174, 70, 188), 1400), (rgb(230, 40, 97), 1400), (bright, 465), (green, 465)])
  expect Set.of(pick_colors(counts, 2, [purple, pink])) == Set.of([bright, green])
}

test "one opaque pixel doesn't keep a slot for a near copy of a color that isn't opaque" {
  counts =
    Map.of_pairs([(rgba(253, 253, 253, 254), 5000), (gray(250), 1), (red, 100), (green, 100)])
  expect Set.of(pick_colors(counts, 2, [rgba(255, 255, 255, 254)])) == Set.of([red, green])
}

test "an opaque color is picked even if its group gave up its slot" {
  (clear_red, clear_green) = (rgba(255, 0, 0, 200), rgba(0, 255, 0, 200))
  counts =
    Map.of_pairs([(clear_red, 100), (clear_green, 50), (gray(2), 1), (rgba(2, 2, 2, 254), 99)])
  expect Set.of(pick_colors(counts, 2, [rgba(0, 0, 0, 254)])) == Set.of([clear_red, gray(2)])
}

test "every reserved color frees the slot of the colors that are nearly its own" {
  reserved = List.filled_by(each(1, 2, 3, 8, 9), at => gray(at * 30))
  off: u8 = each(1, 2)
  nearly_reserved = reserved.map(entry => Color { ..entry, blue: entry.blue + off })
  others = List.filled_by(reserved.size + 1, at => rgba(255, at * 5, 0, 255))
  palette = reduce(nearly_reserved + others, 1, reserved.size + others.size, reserved).palette
  expect Set.of(palette) == Set.of(reserved + others)
}

test "reserved colors go on freeing slots, up to the most that a palette allows" {
  reserved =
    List.filled_by(each(10, 33, 127), at => rgb(at / 25 * 30, at / 5 % 5 * 60, at % 5 * 60))
  off: u8 = each(1, 2)
  nearly_reserved = reserved.map(entry => Color { ..entry, blue: entry.blue + off })

  // A split has to gain more than the 8 that a color loses if it's two levels off.
  others =
    List.filled_by(reserved.size + 1, at => rgb(255, at * 2, if off == 2 { at % 2 * 4 } else { 0 }))
  palette = reduce(nearly_reserved + others, 1, reserved.size + others.size, reserved).palette
  expect Set.of(palette) == Set.of(reserved + others)
}

test "a chart's free slots go to its bright colors, and not to near copies of reserved ones" {
  pixels = chart(each(1, 2))
  out = reduce(pixels, 320, 5, chart_colors)
  expect Set.of(out.palette[3..]) == Set.of([red, dark_green])
  for at, after in out.pixels() {
    if pixels[at] == red or pixels[at] == dark_green { expect after == pixels[at] }
  }
}

test "colors that match reserved ones get only the slots that are spare" {
  pixels = grays([1, 254, 254, 129, 129, 129, 129]) + [red]
  expect reduce(pixels, 8, 4, chart_colors)
    == Indexed { palette: chart_colors + [red], indexes: [0, 1, 1, 2, 2, 2, 2, 3] }

  picked = reduce(pixels, 8, 5, chart_colors).palette[3..]
  expect picked.has(red) and picked.any(entry => grays([1, 254, 129]).has(entry))
  expect reduce(pixels, 8, 7, chart_colors).indexes == [3, 4, 4, 5, 5, 5, 5, 6]
}

test "each bright color gets a slot, whatever near copies the reserved colors have" (seed: u32) {
  var rng = random.new(seed)
  (reserved_count, bright_count) = (rng.between(1, 5), rng.between(1, 6))
  colors = distant_colors(reserved_count + bright_count, edit rng)
  (reserved, bright) = (colors[..reserved_count], colors[reserved_count..])

  // The copies have more pixels, but lose far less in a reserved color than a bright one would.
  off = each(1, 2, 3)
  var pictures = bright.map(color => List.filled(rng.between(10, 30), color))
  for color in reserved.repeat(rng.between(1, 4)) {
    levels = color.point().map(level => (Int(level) + rng.between(-off, off)).clamp(0, 255))
    pictures.push(List.filled(rng.between(1, 300), rgb(levels[0], levels[1], levels[2])))
  }

  palette = reduce_set(pictures.map(pixels => row(pixels)), colors.size, reserved).palette
  expect Set.of(palette) == Set.of(colors)
}

// ---- The plain version ----

test "the picked colors agree with the plain version" (seed: u32) {
  var rng = random.new(seed)
  request = Request.random(seed)

  // Reserved colors only stand in for a group if they're near it.
  nearby = List.filled_by(rng.below(7), _ => {
    pixel = request.pixels[rng.below(request.pixels.size)]
    Color { ..pixel, green: pixel.green ^ u8(rng.below(each(2, 16))) }
  })

  expect_plain_picks(Request { ..request, reserved: request.reserved + nearby }, edit rng)
}

test "the picked colors agree with the plain version, where a color has several alphas" (
  seed: u32,
) {
  var rng = random.new(seed), pixels = List<Color>()
  for _ in 0..rng.between(2, 4) {
    color = random_color(edit rng)
    for alpha in [255, rng.between(241, 254), 240, 239, rng.between(160, 238)] {
      count = rng.below([1, 4, 30][rng.below(3)])
      pixels.append(List.filled(count, Color { ..color, alpha: u8(alpha) }))
    }
  }

  reserved = [black, white][..rng.below(3)]
  expect_plain_picks(Request { pixels, width: 1, size: 0, reserved }, edit rng)
}
