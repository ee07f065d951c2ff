import ./samples { black, gray, green, red, rgb, rgba, white }

// Returns the counts of a picture that has one pixel of each gray.
fn gray_counts(levels: [Int]) -> Map<Color, Int> { Map.of(levels, level => (gray(level), 1)) }

test "each cluster gets the color in its middle" {
  counts = gray_counts([9, 10, 11, 119, 120, 121, 239, 240, 241])
  expect Set.of(pick_colors(counts, 3, [])) == Set.of([gray(10), gray(120), gray(240)])
}

test "the most varied group is split, and not the one with the most colors" {
  counts = gray_counts([0, 1, 2, 3, 4, 200, 250])
  expect Set.of(pick_colors(counts, 3, [])) == Set.of([gray(2), gray(200), gray(250)])
}

test "many pixels make a group more varied" {
  var counts = gray_counts([200, 210, 220])
  counts[gray(0)] = 1000
  counts[gray(4)] = 1000
  expect Set.of(pick_colors(counts, 3, [])) == Set.of([gray(0), gray(4), gray(210)])
}

test "no color is picked twice to fill the room" {
  counts = Map.of([1, 2, 3], level => (rgba(level, 0, 0, 1), 1))
  expect pick_colors(counts, 5, []).size == 3
}

test "nothing is picked if there's no room" {
  expect pick_colors(gray_counts([1, 2]), 0, []).is_empty()
}

test "no slot is spent on colors that are nearly reserved" {
  counts = gray_counts([1, 2, 100, 150, 253, 254])
  expect Set.of(pick_colors(counts, 2, [black, white])) == Set.of([gray(100), gray(150)])
}

test "a group keeps its slot if a split would gain only as much as it loses" {
  // Splitting 100 from 120 gains 1,800, which is also what a gap of 30 in blue costs.
  counts = gray_counts([10, 100, 120])
  expect pick_colors(counts, 2, [rgba(10, 10, 40, 255)]).has(gray(10))
  expect not pick_colors(counts, 2, [rgba(10, 10, 39, 255)]).has(gray(10))
}

test "a reserved color that's like nothing in the image changes nothing" {
  counts = gray_counts([9, 10, 11, 119, 120, 121, 239, 240, 241])
  expect pick_colors(counts, 3, [red]) == pick_colors(counts, 3, [])
}

test "a reserved color doesn't stand in for opaque ones unless it's opaque" {
  dark = each(1, 2)
  counts = gray_counts([dark, 100, 120])
  expect pick_colors(counts, 2, [rgba(0, 0, 0, 254)]).has(gray(dark))
  expect not pick_colors(counts, 2, [black]).has(gray(dark))
}

test "a transparent color doesn't stand in for faint ones" {
  var counts = gray_counts([100, 120])
  counts[rgba(0, 0, 0, 1)] = 1
  expect pick_colors(counts, 2, [rgba(0, 0, 0, 0)]).has(rgba(0, 0, 0, 1))
}

test "near copies of two reserved colors give up the slot that they share" {
  // Parting the bright color from them doesn't pay until they're parted from each other too.
  (purple, pink, bright) = (rgb(176, 72, 186), rgb(228, 42, 95), rgb(245, 146, 177))
  counts =
    Map.of_pairs([(rgb(174, 70, 188), 1400), (rgb(230, 40, 97), 1400), (bright, 465), (green, 465)])
  expect Set.of(pick_colors(counts, 2, [purple, pink])) == Set.of([bright, green])
}

test "one opaque pixel doesn't keep a slot for a near copy of a color that isn't opaque" {
  counts =
    Map.of_pairs([(rgba(253, 253, 253, 254), 5000), (gray(250), 1), (red, 100), (green, 100)])
  expect Set.of(pick_colors(counts, 2, [rgba(255, 255, 255, 254)])) == Set.of([red, green])
}

test "an opaque color is picked even if its group gave up its slot" {
  (clear_red, clear_green) = (rgba(255, 0, 0, 200), rgba(0, 255, 0, 200))
  counts =
    Map.of_pairs([(clear_red, 100), (clear_green, 50), (gray(2), 1), (rgba(2, 2, 2, 254), 99)])
  expect Set.of(pick_colors(counts, 2, [rgba(0, 0, 0, 254)])) == Set.of([clear_red, gray(2)])
}
