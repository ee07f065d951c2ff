import random
import ./calls { IndexedSet, reduce, reduce_set, row }
import ./color { transparent }
import ./requests { Request }
import ./samples { blue, haze, random_color, red, rgba, white }

// ---- Colors that fit ----

test "faint colors that look alike still come back exactly" {
  pixels = [rgba(10, 0, 0, 1), rgba(11, 0, 0, 1), rgba(10, 0, 0, 2)]
  expect reduce(pixels, 3, 3, []).pixels() == pixels
}

test "a faint pixel is kept if the colors fit" {
  out = reduce([red, red, blue, blue, haze, transparent], 6, 4, [])
  expect out.palette == [transparent, red, blue, haze]
  expect out.indexes == [1, 1, 2, 2, 3, 0]
}

// ---- Colors that don't fit ----

test "a faint pixel takes no slot from one that can be seen" {
  out = reduce([red, red, blue, blue, haze, transparent], 6, 3, [])
  expect out.palette == [transparent, red, blue]
  expect out.indexes == [1, 1, 2, 2, 0, 0]
}

test "a pixel counts in full from alpha 8 up" {
  out = reduce([red, rgba(255, 255, 255, 8), rgba(0, 0, 0, 7), rgba(0, 0, 0, 6)], 4, 3, [])
  expect out.palette == [transparent, red, rgba(255, 255, 255, 8)]
  expect out.indexes == [1, 2, 0, 0]
}

test "the dimmest pixel that isn't faint doesn't become transparent" {
  expect reduce([rgba(0, 0, 0, 8)], 1, 2, [transparent, white]).indexes == [1]
  expect reduce([rgba(0, 0, 0, each(1, 7))], 1, 2, [transparent, white]).indexes == [0]
}

test "a faint pixel doesn't come back solid if there's a transparent entry" {
  expect reduce([red, blue, haze, transparent], 4, 3, [red, blue]).indexes == [0, 1, 2, 2]
}

test "a haze around a sprite that doesn't fit changes nothing" (seed: u32) {
  var rng = random.new(seed)
  sprite =
    List.filled_by(64, _ => Color { ..random_color(edit rng), alpha: u8(rng.between(8, 255)) })
  noise = List.filled_by(64, _ => Color { ..random_color(edit rng), alpha: u8(rng.between(1, 7)) })
  size = rng.between(2, 32)
  expect reduce(noise + sprite + noise, 8, size, [])
    == reduce(noise.map(_ => transparent) + sprite + noise.map(_ => transparent), 8, size, [])
}

test "an image that doesn't fit gets the answer that it would with its faint pixels cleared" (
  seed: u32,
) {
  drawn = Request.random(seed)
  request = Request {
    ..drawn,
    size: max(1, each(drawn.size, drawn.fitting_size() - 1, drawn.reserved.size + each(0..3))),
  }

  expect (request.answer() is not none) == request.has_enough_slots()
  expect request.answer() == request.as_seen().answer()
}

test "whether faint pixels are cleared is decided for the whole set" {
  (first, second) = ([red, haze], [blue, transparent])
  expect reduce_set([row(first)], 3, []).palette == [red, haze]
  expect reduce_set([row(first), row(second)], 3, [])
    == IndexedSet { palette: [transparent, red, blue], indexes: [[1, 0], [2, 0]] }
  expect reduce_set([row(first), row(second)], 4, [])
    == IndexedSet { palette: [transparent, red, haze, blue], indexes: [[1, 2], [3, 0]] }
}

// ---- No room ----

test "faint pixels stay visible if there's no room for a transparent entry" {
  expect reduce([red, blue, haze], 3, 2, [red, blue]).indexes == [0, 1, 0]
  expect reduce([red, haze], 2, 1, []).pixels() == [red, red]
}

test "a request isn't let off for its visible pixels being faint" {
  expect reduce([haze, transparent], 2, 1, []) fails :no_room
  expect reduce([haze], 1, 1, [transparent]) fails :no_room
}
