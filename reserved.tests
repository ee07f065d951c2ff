import random
import ./color { transparent }
import ./plain_match { nudged, plain_match }
import ./samples { black, gray, random_color, rgba, white }

fn match_among(reserved: [Color], pixel: Color) -> u8? {
  ReservedColors.new(reserved, reserved.size).match_for(pixel)
}

test "matching agrees with the plain version, for any number of reserved colors" (seed: u32) {
  var rng = random.new(seed)
  stock = [black, white, transparent, random_color(edit rng)]
  palette = List.filled_by(rng.between(1, each(8, 256)), _ => nudged(stock[rng.below(4)], edit rng))
  count = rng.between(0, palette.size)
  reserved = ReservedColors.new(palette, count)
  for color in stock.repeat(4) {
    pixel = nudged(color, edit rng)
    expect reserved.match_for(pixel) == plain_match(palette, count, pixel)
  }
}

test "each of 256 reserved colors matches itself" {
  reserved = ReservedColors.new(List.filled_by(256, level => gray(level)), 256)
  for level in 0..256 { expect reserved.match_for(gray(level)) == u8(level) }
}

test "a tie goes to the first slot, however far off the other is" {
  reserved = [white, gray(129)] + List.filled(each(0, 62, 253), white) + [gray(127)]
  expect match_among(reserved, gray(128)) == 1
}

test "levels don't wrap around" {
  expect match_among([black], white) is none
  expect match_among([white], black) is none
}

test "nothing transparent matches or is matched" {
  expect match_among([rgba(0, 0, 0, 1), transparent], transparent) is none
  expect match_among([transparent], rgba(0, 0, 0, 1)) is none
}
