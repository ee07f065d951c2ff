import random
import ./calls { reduce_set, row }
import ./requests { Request }
import ./samples { black, mid, white }

// Cuts a request's pixels into pictures of any shape, some of them empty.
fn Request.cut_up(self, seed: u32) -> List<Image> {
  var rng = random.new(seed), images = List<Image>(), from = 0
  while from < @pixels.size {
    width = rng.between(1, 4)
    height = min(rng.below(5), (@pixels.size - from) / width)
    images.push(Image { pixels: @pixels[from..from + width * height], width, height })
    from += width * height
  }

  images
}

// Dithering and finding flat areas have plain versions of their own. This checks what they're
// given.
test "an image that doesn't fit is dithered by its own rows, everywhere but its flat areas" (
  seed: u32,
) {
  request = Request.random(seed).with_room(each(1, 3))
  out = request.reduced()
  seen = request.as_seen().pixels
  if seen.all(pixel => pixel.alpha == 0 or out.palette.has(pixel)) { return }

  var expected = List.filled(request.pixels.size, u8(0))
  is_flat = find_flat_pixels(seen, request.width)
  reserved = ReservedColors.new(out.palette, request.reserved.size)
  dither(seen, is_flat, request.width, out.palette, reserved, edit expected)
  expect out.indexes == expected
}

test "no error or flat area crosses from one picture to the next" {
  expect reduce_set([row([mid]), row([mid])], 2, [black, white]).indexes == [[0], [0]]
  expect reduce_set([row([mid, mid]), row([mid, mid])], 2, [black, white]).indexes
    == [[0, 1], [0, 1]]
}

test "a picture with no pixels changes nothing in a set, whatever its width" {
  (width, height) = each((0, 0), (0, Int.max_value()), (Int.max_value(), 0))
  empty = Image { pixels: [], width, height }
  expect reduce_set([empty, row([mid, mid]), empty], 2, [black, white]).indexes == [[], [0, 1], []]
}

test "a set gets the palette of one picture with all its pixels, and each is dithered by itself" (
  seed: u32,
) {
  request = Request.random(seed).with_runs(each(1, 7)).with_room(each(0, 1, 3, 30))
  images = request.cut_up(seed)
  whole = request.answer() else {
    expect reduce_set(images, request.size, request.reserved) fails :no_room | :bad_size
    return
  }

  out = reduce_set(images, request.size, request.reserved)
  expect out.palette == whole.palette

  seen = request.as_seen().pixels
  fits = seen.all(pixel => pixel.alpha == 0 or out.palette.has(pixel))
  reserved = ReservedColors.new(out.palette, request.reserved.size)
  var from = 0
  for at, image in images {
    to = from + image.pixels.size
    var expected = copy whole.indexes[from..to]
    if not fits {
      is_flat = find_flat_pixels(seen[from..to], image.width)
      dither(seen[from..to], is_flat, image.width, out.palette, reserved, edit expected)
    }

    expect out.indexes[at] == expected
    from = to
  }
}
