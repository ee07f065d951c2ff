import random
import ./calls { IndexedSet, picture, reduce, reduce_set, row }
import ./color { transparent }
import ./plain_match { nudged, plain_match }
import ./samples { black, gray, grays, haze, random_color, red, rgb, rgba, white }

fn match_among(reserved: [Color], pixel: Color) -> u8? {
  ReservedColors.new(reserved, reserved.size).match_for(pixel)
}

// Returns the indexes of one row, in a palette of just the reserved colors.
fn row_indexes(pixels: [Color], reserved: [Color]) -> List<u8> {
  reduce(pixels, pixels.size, reserved.size, reserved).indexes
}

// ---- The table ----

test "matching agrees with the plain version, for any number of reserved colors" (seed: u32) {
  var rng = random.new(seed)
  stock = [black, white, transparent, random_color(edit rng)]
  palette = List.filled_by(rng.between(1, each(8, 256)), _ => nudged(stock[rng.below(4)], edit rng))
  count = rng.between(0, palette.size)
  reserved = ReservedColors.new(palette, count)
  for color in stock.repeat(4) {
    pixel = nudged(color, edit rng)
    expect reserved.match_for(pixel) == plain_match(palette, count, pixel)
  }
}

test "each of 256 reserved colors matches itself" {
  reserved = ReservedColors.new(List.filled_by(256, level => gray(level)), 256)
  for level in 0..256 { expect reserved.match_for(gray(level)) == u8(level) }
}

test "a tie goes to the first slot, however far off the other is" {
  reserved = [white, gray(129)] + List.filled(each(0, 62, 253), white) + [gray(127)]
  expect match_among(reserved, gray(128)) == 1
}

test "levels don't wrap around" {
  expect match_among([black], white) is none
  expect match_among([white], black) is none
}

test "nothing transparent matches or is matched" {
  expect match_among([rgba(0, 0, 0, 1), transparent], transparent) is none
  expect match_among([transparent], rgba(0, 0, 0, 1)) is none
}

// ---- Matches in a picture ----

test "a thin line keeps its reserved color" {
  expect row_indexes(grays([60, 128, 128]), grays([0, 128, 160])) == [0, 1, 1]
}

test "a pixel that's one level off a reserved color gets it" {
  pixel = each(gray(129), gray(127), rgb(129, 127, 129))
  expect row_indexes([gray(60), pixel], grays([0, 128, 160])) == [0, 1]
}

test "a pixel that's two levels off a reserved color is dithered" {
  pixel = each(gray(130), gray(126), rgb(128, 128, 130))
  expect row_indexes([gray(60), pixel], grays([0, 128, 160])) == [0, 2]
}

test "a pixel that matches passes on no error, neither another's nor its own" {
  expect reduce(grays([100, 0, 120]), each(3, 1), 2, [black, white]).indexes == [0, 0, 0]
  expect row_indexes(grays([60, 129, 145]), grays([0, 128, 160])) == [0, 1, 2]

  // 144 is halfway between two entries, so the least error from the 129s would tip it.
  expect reduce(grays([129, 129, 144, 129]), 2, 2, grays([128, 160])).indexes == [0, 0, 0, 0]
}

test "a pixel gets the nearest color that it matches, and the first of any that tie" {
  pixels = grays([60, 128])
  expect row_indexes(pixels, grays([0, 129, 128, 160, 128])) == [0, 2]
  expect row_indexes(pixels, grays([0, 129, 127, 160])) == [0, 1]
  expect row_indexes(pixels, [black, rgb(128, 128, 130), gray(129), gray(160)]) == [0, 2]
}

test "alpha has to be within one level too" {
  reserved = [rgba(0, 0, 0, 128), rgba(128, 128, 128, 128), rgba(160, 160, 160, 128)]
  expect row_indexes([rgba(60, 60, 60, 128), rgba(128, 128, 128, 129)], reserved) == [0, 1]
  expect row_indexes([rgba(60, 60, 60, 128), rgba(128, 128, 128, 130)], reserved) == [0, 2]
}

test "pixels match in a set and in an animation" {
  (first, second, reserved) = (grays([60, 129, 140]), grays([0, 60, 140]), grays([0, 128, 160]))
  frames = [row(first), row(second)]
  expect reduce_set(frames, 3, reserved).indexes == [[0, 1, 1], [0, 0, 2]]
  expect reduce_set(frames, 3, reserved, is_animation: true).indexes == [[0, 1, 1], [0, 0, 1]]
}

test "a picked color isn't matched" {
  out = reduce(grays([60] + List.filled(20, 128)), 21, 3, grays([0, 160]))
  expect out.palette == grays([0, 160, 128])
  expect out.indexes[1] == 1
}

// ---- What comes before a match ----

test "a picture that fits comes back exactly, though it matches a reserved color" {
  expect reduce(grays([60, 129]), 2, 3, [gray(128)]).pixels() == grays([60, 129])
  expect reduce([gray(129), haze, transparent], 3, 3, [gray(128)]).pixels()
    == [gray(129), transparent, transparent]
}

test "an opaque pixel only matches a color of alpha 254 if no entry is opaque" {
  nearly_opaque = rgba(128, 128, 128, 254)
  expect row_indexes([gray(128)], [nearly_opaque, white]) == [1]
  expect row_indexes(grays([60, 128]), [black, nearly_opaque, gray(129), gray(160)]) == [0, 2]
  expect reduce(grays([60, 60, 128]), 3, 2, [nearly_opaque]).indexes == [1, 1, 1]

  reserved = [rgba(0, 0, 0, 254), nearly_opaque, rgba(160, 160, 160, 254)]
  expect row_indexes(grays([60, 128]), reserved) == [0, 1]
}

test "a transparent or cleared pixel stays transparent, though it's near a reserved color" {
  pixel = rgba(255, 255, 255, each(0, 1, 2))
  expect row_indexes([red, pixel], [black, haze, transparent]) == [0, 2]
}

test "a flat area keeps its nearest entry, and gives it to a line at its place in an animation" {
  (lines, block) = (grays([129, 129, 127, 129]), grays([129, 129, 129, 129]))
  frames = [picture(lines, 2), picture(block, 2)]
  expect reduce_set(frames, 2, [gray(128)])
    == IndexedSet { palette: grays([128, 129]), indexes: [[0, 0, 0, 0], [1, 1, 1, 1]] }
  expect reduce_set(frames, 2, [gray(128)], is_animation: true).indexes
    == [[1, 1, 0, 1], [1, 1, 1, 1]]
}
