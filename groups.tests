import ./samples { gray, rgb, rgba }

fn whole(swatches: [Swatch]) -> Group { Group.of(swatches, 0, swatches.size) }

test "a center is the mean of the pixels, and not of the colors" {
  group = whole(swatches_of(Map.of_pairs([(gray(0), 3), (gray(100), 1)])))
  expect group.center == gray(25).point()
  expect group.spread() == 9 * (3 * 25 * 25 + 75 * 75)
}

test "a spread is the sum of the pixels' distances from the center" (first: Color, rest: [Color]) {
  var counts = Map.of_pairs([(first, 5)])
  for color in rest { counts.increment(color) }
  swatches = swatches_of(counts)
  group = whole(swatches)
  expect group.spread() == swatches.sum(each => each.pixels * distance(each.point, group.center))
}

test "a split cuts the most varied channel at its gap, and not at its mean or its median" {
  colors = [rgb(9, 0, 10), rgb(0, 0, 250), rgb(9, 0, 20), rgb(0, 0, 0), rgb(0, 0, 70)]
  var swatches = swatches_of(Map.of(colors, color => (color, 1)))
  (low, high) = whole(swatches).split(edit swatches)
  expect (low.pixels, high.pixels) == (4, 1)
  expect high.center == rgb(0, 0, 250).point()
}

test "a split loses no color, and leaves some on each side" (first: Color, rest: [Color]) {
  var swatches = swatches_of(Map.of([first] + rest, color => (color, 1)))
  group = whole(swatches)
  if group.spread() == 0 { return }

  (low, high) = group.split(edit swatches)
  expect (low.from, low.to, high.to) == (0, high.from, swatches.size)
  expect 0 < low.to < swatches.size
  expect Set.of(swatches.map(each => each.color())) == Set.of([first] + rest)
}

test "the member nearest the center stands for a group" {
  swatches = swatches_of(Map.of_pairs([(gray(0), 1), (gray(90), 1), (gray(120), 1)]))
  expect whole(swatches).representative(swatches).color() == gray(90)
}

test "one opaque pixel stands for a group only if an opaque one has to" {
  swatches = swatches_of(Map.of_pairs([(rgba(0, 0, 0, 254), 99), (gray(200), 1)]))
  expect whole(swatches).representative(swatches).color() == rgba(0, 0, 0, 254)
  expect whole(swatches).representative(swatches, must_be_opaque: true).color() == gray(200)
}

test "the sums hold for the most pixels that an image can have" {
  half = max_pixels / 2
  var swatches = swatches_of(Map.of_pairs([(rgba(0, 0, 0, 1), half), (gray(255), half)]))
  group = whole(swatches)
  expect group.spread() == i128(half) * (9 * (128 * 128 + 127 * 127) + 9 * 2 * 127 * 127)

  (low, high) = group.split(edit swatches)
  expect (low.center, high.center) == (rgba(0, 0, 0, 1).point(), gray(255).point())
}
