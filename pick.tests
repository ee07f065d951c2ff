import ./samples { gray, rgba }

fn grays(levels: [Int]) -> Map<Color, Int> { Map.of(levels, level => (gray(level), 1)) }

test "each cluster gets the color in its middle" {
  counts = grays([9, 10, 11, 119, 120, 121, 239, 240, 241])
  expect Set.of(pick_colors(counts, 3)) == Set.of([gray(10), gray(120), gray(240)])
}

test "the most varied group is split, and not the one with the most colors" {
  counts = grays([0, 1, 2, 3, 4, 200, 250])
  expect Set.of(pick_colors(counts, 3)) == Set.of([gray(2), gray(200), gray(250)])
}

test "many pixels make a group more varied" {
  var counts = grays([200, 210, 220])
  counts[gray(0)] = 1000
  counts[gray(4)] = 1000
  expect Set.of(pick_colors(counts, 3)) == Set.of([gray(0), gray(4), gray(210)])
}

test "colors that look the same get one slot" {
  counts = Map.of([1, 2, 3], level => (rgba(level, 0, 0, 1), 1))
  expect pick_colors(counts, 2).size == 1
}

test "nothing is picked if there's no room" { expect pick_colors(grays([1, 2]), 0).is_empty() }
