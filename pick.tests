import ./samples { black, gray, red, rgba, white }

fn grays(levels: [Int]) -> Map<Color, Int> { Map.of(levels, level => (gray(level), 1)) }

test "each cluster gets the color in its middle" {
  counts = grays([9, 10, 11, 119, 120, 121, 239, 240, 241])
  expect Set.of(pick_colors(counts, 3, [])) == Set.of([gray(10), gray(120), gray(240)])
}

test "the most varied group is split, and not the one with the most colors" {
  counts = grays([0, 1, 2, 3, 4, 200, 250])
  expect Set.of(pick_colors(counts, 3, [])) == Set.of([gray(2), gray(200), gray(250)])
}

test "many pixels make a group more varied" {
  var counts = grays([200, 210, 220])
  counts[gray(0)] = 1000
  counts[gray(4)] = 1000
  expect Set.of(pick_colors(counts, 3, [])) == Set.of([gray(0), gray(4), gray(210)])
}

test "no color is picked twice to fill the room" {
  counts = Map.of([1, 2, 3], level => (rgba(level, 0, 0, 1), 1))
  expect pick_colors(counts, 5, []).size == 3
}

test "nothing is picked if there's no room" { expect pick_colors(grays([1, 2]), 0, []).is_empty() }

test "no slot is spent on colors that are nearly reserved" {
  counts = grays([1, 2, 100, 150, 253, 254])
  expect Set.of(pick_colors(counts, 2, [black, white])) == Set.of([gray(100), gray(150)])
}

test "a group keeps its slot if a split would gain only as much as it loses" {
  // Splitting 100 from 120 gains 1,800, which is also what a gap of 30 in blue costs.
  counts = grays([10, 100, 120])
  expect pick_colors(counts, 2, [rgba(10, 10, 40, 255)]).has(gray(10))
  expect not pick_colors(counts, 2, [rgba(10, 10, 39, 255)]).has(gray(10))
}

test "a reserved color that's like nothing in the image changes nothing" {
  counts = grays([9, 10, 11, 119, 120, 121, 239, 240, 241])
  expect pick_colors(counts, 3, [red]) == pick_colors(counts, 3, [])
}

test "a reserved color doesn't stand in for opaque ones unless it's opaque" {
  counts = grays([1, 100, 120])
  expect pick_colors(counts, 2, [rgba(0, 0, 0, 254)]).has(gray(1))
  expect not pick_colors(counts, 2, [black]).has(gray(1))
}

test "a transparent color doesn't stand in for faint ones" {
  var counts = grays([100, 120])
  counts[rgba(0, 0, 0, 1)] = 1
  expect pick_colors(counts, 2, [rgba(0, 0, 0, 0)]).has(rgba(0, 0, 0, 1))
}
