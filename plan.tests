import ./calls { reduce }
import ./image { Image }
import ./palette { quantize }
import ./requests { Request }
import ./samples { black, blue, hidden_pink, red, rgba }

test "an empty image gets just the reserved colors" {
  var indexes = List<u8>()
  image = Image { pixels: [], width: each(0, Int.max_value()), height: 0 }
  expect quantize(image, 4, [red], edit indexes) == [red]
}

test "every entry is reserved, transparent or a different one of the image's colors" (seed: u32) {
  request = Request.random(seed)
  palette = request.reduced().palette
  expect palette.size <= request.size
  expect palette.starts_with(request.reserved)
  for entry in palette[request.reserved.size..] {
    expect entry == transparent or (entry.alpha > 0 and request.pixels.has(entry))
    expect palette.count(other => other == entry) == 1
  }
}

test "colors that fit follow in the order that they first appear" (seed: u32) {
  request = Request.random(seed)
  var expected = List<Color>()
  for pixel in request.pixels {
    if pixel.alpha > 0 and not request.reserved.has(pixel) { _ = expected.push_unique(pixel) }
  }

  expect Request { ..request, size: 256 }.reduced().palette.ends_with(expected)
}

// ---- The transparent entry ----

test "transparent pixels share one entry, right after the reserved ones" {
  out = reduce([red, hidden_pink, rgba(1, 2, 3, 0)], 3, 3, [black])
  expect out.palette == [black, transparent, red]
  expect out.indexes == [2, 1, 1]
}

test "a reserved transparent color serves the transparent pixels" {
  out = reduce([red, transparent], 2, 3, [black, hidden_pink])
  expect out.palette == [black, hidden_pink, red]
  expect out.indexes == [2, 1]
}

test "of two reserved transparent colors, the first serves whether or not the image fits" {
  size = each(3, 4)
  out = reduce([red, transparent, blue], 3, size, [hidden_pink, transparent])
  expect out.indexes[1] == 0
}

test "what's hidden under transparent pixels changes nothing" (seed: u32) {
  request = Request.random(seed)
  repainted = request.pixels.map(pixel => if pixel.alpha == 0 { hidden_pink } else { pixel })
  expect Request { ..request, pixels: repainted }.reduced() == request.reduced()
}

test "more transparent pixels don't change the palette" (seed: u32) {
  request = Request.random(seed)
  margin = List.filled(request.width, hidden_pink)
  narrow = Request { ..request, pixels: request.pixels + margin }
  wide = Request { ..request, pixels: margin.repeat(50) + request.pixels }
  expect wide.reduced().palette == narrow.reduced().palette
}

test "with a transparent color reserved, even the first transparent pixel changes nothing" (
  seed: u32,
) {
  request = Request.random(seed)
  visible = request.pixels.filter(pixel => pixel.alpha > 0)
  reserved = request.reserved + [rgba(1, 2, 3, 0)]
  size = reserved.size + each(1, 2, 5, 30)
  expect reduce(request.pixels + [hidden_pink], 1, size, reserved).palette
    == reduce(visible, 1, size, reserved).palette
}

test "with none reserved, the first transparent pixel costs a slot and nothing more" (seed: u32) {
  request = Request.random(seed)
  reserved = request.reserved.filter(entry => entry.alpha > 0)
  size = reserved.size + each(1, 2, 5, 30)
  with_transparent = Request {
    pixels: request.pixels + [hidden_pink],
    width: 1,
    size: size + 1,
    reserved,
  }

  visible = with_transparent.as_seen().pixels.filter(pixel => pixel.alpha > 0)
  var expected = reduce(visible, 1, size, reserved).palette
  expected.insert(reserved.size, transparent)
  expect with_transparent.reduced().palette == expected
}
