import random
import ./calls { reduce }
import ./samples { black, gray, random_color, rgba, white }

fn plain_nearest(palette: [Color], slots: [u8], target: Point) -> u8? {
  slots.sorted().min_by(slot => distance(palette[slot].point(), target))
}

test "the search agrees with a plain one, for any number of entries" (seed: u32, last: u8) {
  var rng = random.new(seed)
  palette = List.filled_by(256, _ => random_color(edit rng))
  slots = rng.sample(List.filled_by(256, slot => u8(slot)), Int(last) + 1)
  choices = Choices.new(palette, slots)
  for _ in 0..8 {
    target = random_color(edit rng).point()
    expect choices.nearest(target) == plain_nearest(palette, slots, target)
  }
}

test "the search agrees with a plain one at the ends of the range" (a: Color, b: Color) {
  palette = [a, b, white, black]
  target = [each(u8(0), 255), each(u8(0), 255), each(u8(0), 255), each(u8(0), 255)]
  slots: List<u8> = [0, 1, 2, 3]
  expect Choices.new(palette, slots).nearest(target) == plain_nearest(palette, slots, target)
}

test "a tie goes to the lowest slot" {
  choices = Choices.new([white, gray(20), gray(10), gray(20)], [3, 2, 1])
  expect choices.nearest(gray(15).point()) == 1
}

// ---- Which entries a pixel may have ----

test "with no room to pick, pixels get the nearest reserved color" {
  out = reduce([gray(5), gray(250)], 2, 2, [white, black])
  expect out.palette == [white, black]
  expect out.indexes == [1, 0]
}

test "a soft edge keeps its hue, even if it has to become opaque" {
  expect reduce([rgba(255, 255, 255, each(1, 60, 200))], 1, 2, [black, white]).indexes == [1]
}

test "an opaque pixel passes over a nearer entry that isn't opaque" {
  expect reduce([black], 1, 2, [rgba(0, 0, 0, 254), white]).indexes == [1]
}

test "an opaque pixel gets a faint entry, and not a transparent one, if there's nothing else" {
  expect reduce([black], 1, 2, [transparent, rgba(255, 255, 255, 1)]).indexes == [1]
}
