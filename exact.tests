import ./calls { reduce }
import ./requests { Request }
import ./samples { black, blue, gray, green, red, white }

test "colors that fit come back exactly, after the reserved ones" {
  out = reduce([red, blue, white, red], 2, 4, [black, white])
  expect out.palette == [black, white, red, blue]
  expect out.indexes == [2, 3, 1, 2]
}

test "a full palette of 256 colors comes back exactly" {
  pixels = List.filled_by(256, level => gray(level))
  expect reduce(pixels, 16, 256, []).pixels() == pixels
}

test "a color that's reserved twice keeps both slots, and pixels use the first" {
  out = reduce([red], 1, 8, [red, green, red])
  expect out.palette == [red, green, red]
  expect out.indexes == [0]
}

test "an image is exact in a palette of just the size that it needs" (seed: u32) {
  request = Request.random(seed)
  out = Request { ..request, size: request.fitting_size() }.reduced()
  for at, after in out.pixels() { expect after.normalized() == request.pixels[at].normalized() }
}
