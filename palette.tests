import random
import ./calls { picture, reduce, reduce_set, row }
import ./dither { dither }
import ./flat { find_flat_pixels }
import ./requests { Request }
import ./reserved { ReservedColors }
import ./samples { black, blue, green, haze, mid, random_color, red, white }

test "dimensions have to match the pixels" {
  (width, height) = each((3, 1), (-1, -2), (0, 2), (Int.max_value(), Int.max_value()))
  var indexes: List<u8> = [7, 7]
  expect quantize(
    Image { pixels: [red, blue], width, height },
    4,
    [],
    edit indexes,
  ) fails :bad_dimensions
  expect indexes == [7, 7]
}

test "there has to be one index for each pixel" {
  var indexes = List.filled(each(1, 3), u8(7))
  expect quantize(
    Image { pixels: [red, blue], width: 2, height: 1 },
    4,
    [],
    edit indexes,
  ) fails :bad_index_count
}

test "a size has to fit an index" {
  expect reduce([red], 1, each(Int.min_value(), 0, 257), []) fails :bad_size
}

test "a palette that can't hold what it has to is refused" {
  expect reduce([red], 1, 1, [red, blue]) fails :no_room
  expect reduce([transparent], 1, 2, [red, blue]) fails :no_room
  expect reduce([red, transparent], 2, 1, []) fails :no_room
  expect reduce([red], 1, 1, [transparent]) fails :no_room
  expect reduce([transparent], 1, 1, []).palette == [transparent]
}

test "pixels stay transparent, visible or opaque" (seed: u32) {
  request = Request.random(seed)
  seen = request.as_seen()
  for at, after in request.reduced().pixels() {
    expect (after.alpha == 0) == (seen.pixels[at].alpha == 0)
    if request.pixels[at].alpha == 255 { expect after.alpha == 255 }
  }
}

test "opaque pixels stay opaque with one slot to pick, or none beside an opaque color" (seed: u32) {
  room = each(0, 1)
  request = Request.random(seed).with_room(room)
  seen = request.as_seen()
  has_visible_entry = room > 0 or request.reserved.any(entry => entry.alpha > 0)
  if request.size == 0 {
    expect request.reduced() fails :bad_size
  } else if request.pixels.any(pixel => pixel.alpha > 0) and not has_visible_entry {
    expect request.reduced() fails :no_room
  } else {
    has_opaque_entry =
      seen.size > seen.with_room(0).size or request.reserved.any(entry => entry.alpha == 255)
    for at, after in request.reduced().pixels() {
      expect (after.alpha == 0) == (seen.pixels[at].alpha == 0)
      if request.pixels[at].alpha == 255 { expect (after.alpha == 255) == has_opaque_entry }
    }
  }
}

// Dithering and finding flat areas have plain versions of their own. This checks what they're
// given.
test "an image that doesn't fit is dithered by its own rows, everywhere but its flat areas" (
  seed: u32,
) {
  request = Request.random(seed).with_room(each(1, 3))
  out = request.reduced()
  seen = request.as_seen().pixels
  if seen.all(pixel => pixel.alpha == 0 or out.palette.has(pixel)) { return }

  var expected = List.filled(request.pixels.size, u8(0))
  is_flat = find_flat_pixels(seen, request.width)
  reserved = ReservedColors.new(out.palette, request.reserved.size)
  dither(seen, is_flat, request.width, out.palette, reserved, edit expected)
  expect out.indexes == expected
}

test "pictures of different shapes share one palette" {
  out = reduce_set([row([red, blue]), picture([blue, transparent, green], 1)], 5, [white])
  expect out.palette == [white, transparent, red, blue, green]
  expect out.indexes == [[2, 3], [3, 1, 4]]
}

test "an empty set or animation gets just the reserved colors" {
  expect reduce_set([], 5, [white], is_animation: each(false, true)).palette == [white]
}

test "no error or flat area crosses from one picture to the next" {
  expect reduce_set([row([mid]), row([mid])], 2, [black, white]).indexes == [[0], [0]]
  expect reduce_set([row([mid, mid]), row([mid, mid])], 2, [black, white]).indexes
    == [[0, 1], [0, 1]]
}

test "a picture with no pixels changes nothing in a set, whatever its width" {
  (width, height) = each((0, 0), (0, Int.max_value()), (Int.max_value(), 0))
  empty = Image { pixels: [], width, height }
  expect reduce_set([empty, row([mid, mid]), empty], 2, [black, white]).indexes == [[], [0, 1], []]
}

test "a set may have no room, though each of its pictures has" {
  expect reduce_set(
    [row([red]), row([transparent])],
    1,
    [],
    is_animation: each(false, true),
  ) fails :no_room
}

test "one picture's bad dimensions get the whole set refused" {
  expect reduce_set(
    [row([red, blue]), Image { pixels: [red, blue, red], width: 2, height: 2 }],
    4,
    [],
    is_animation: each(false, true),
  ) fails :bad_dimensions
}

test "a set needs one index for each pixel of every picture" {
  var indexes = List.filled(each(0, 1, 2, 4), u8(7))
  expect quantize_set(
    [row([red, blue]), row([red])],
    each(false, true),
    4,
    [],
    edit indexes,
  ) fails :bad_index_count
  expect indexes.all(index => index == 7)
}

// Cuts a request's pixels into pictures of any shape, some of them empty.
fn Request.cut_up(self, seed: u32) -> List<Image> {
  var rng = random.new(seed), images = List<Image>(), from = 0
  while from < @pixels.size {
    width = rng.between(1, 4)
    height = min(rng.below(5), (@pixels.size - from) / width)
    images.push(Image { pixels: @pixels[from..from + width * height], width, height })
    from += width * height
  }

  images
}

test "a set gets the palette of one picture with all its pixels, and each is dithered by itself" (
  seed: u32,
) {
  request = Request.random(seed).with_runs(each(1, 7)).with_room(each(0, 1, 3, 30))
  images = request.cut_up(seed)
  whole = request.answer() else {
    expect reduce_set(images, request.size, request.reserved) fails :no_room | :bad_size
    return
  }

  out = reduce_set(images, request.size, request.reserved)
  expect out.palette == whole.palette

  seen = request.as_seen().pixels
  fits = seen.all(pixel => pixel.alpha == 0 or out.palette.has(pixel))
  reserved = ReservedColors.new(out.palette, request.reserved.size)
  var from = 0
  for at, image in images {
    to = from + image.pixels.size
    var expected = copy whole.indexes[from..to]
    if not fits {
      is_flat = find_flat_pixels(seen[from..to], image.width)
      dither(seen[from..to], is_flat, image.width, out.palette, reserved, edit expected)
    }

    expect out.indexes[at] == expected
    from = to
  }
}

test "an uncovered background comes back as it was" {
  frames = [row([mid, mid, mid]), row([white, white, white]), row([black, mid, mid])]
  expect reduce_set(frames, 2, [black, white]).indexes == [[0, 1, 0], [1, 1, 1], [0, 0, 1]]
  expect reduce_set(frames, 2, [black, white], is_animation: true).indexes
    == [[0, 1, 0], [1, 1, 1], [0, 1, 0]]
}

test "a frame in which a pixel is flat gives its index to an earlier one" {
  frames = [picture([mid, mid, mid, white], 2), picture([mid, mid, mid, mid], 2)]
  expect reduce_set(frames, 2, [black, white]).indexes == [[0, 1, 0, 1], [0, 0, 0, 0]]
  expect reduce_set(frames, 2, [black, white], is_animation: true).indexes
    == [[0, 0, 0, 1], [0, 0, 0, 0]]
}

test "frames need one width and one height, and not just as many pixels" {
  frames = [row([red, blue]), picture([red, blue], 1)]
  expect reduce_set(frames, 2, [], is_animation: true) fails :unequal_frames
  expect reduce_set(frames, 2, []).indexes == [[0, 1], [0, 1]]
}

test "frames with no pixels need one width and one height too" {
  empty = Image { pixels: [], width: 0, height: 0 }
  (width, height) = each((0, 1), (Int.max_value(), 0))
  other = Image { pixels: [], width, height }
  expect reduce_set([other, other], 2, [white], is_animation: true).palette == [white]
  expect reduce_set([empty, empty, other], 2, [white], is_animation: true) fails :unequal_frames
}

// Reduces two frames of red and blue, of which the first is one row and the second is as given.
fn two_frames(width: Int, height: Int, index_count: Int, size: Int) -> List<u8> {
  pixels = [red, blue]
  frames = [row(pixels), Image { pixels, width, height }]
  var indexes = List.filled(index_count, u8(7))
  _ = quantize_set(frames, true, size, [black, white], edit indexes)
  indexes
}

test "a request with several faults is refused for the first of them" {
  expect two_frames(width: 1, height: 3, index_count: 3, size: 0) fails :bad_dimensions
  expect two_frames(width: 1, height: 2, index_count: 3, size: 0) fails :bad_index_count
  expect two_frames(width: 1, height: 2, index_count: 4, size: 0) fails :unequal_frames
  expect two_frames(width: 2, height: 1, index_count: 4, size: 0) fails :bad_size
  expect two_frames(width: 2, height: 1, index_count: 4, size: 1) fails :no_room
  expect two_frames(width: 2, height: 1, index_count: 4, size: 4) == [2, 3, 2, 3]
}

test "an animation gets a set's answer, but for one index where a place keeps its color" (
  seed: u32,
) {
  var rng = random.new(seed)
  first = Request.random(seed).with_runs(each(1, 7, 20))

  // Each frame is an earlier one with some pixels changed, often to colors that others have there.
  var frames: List<List<Color>> = [first.pixels]
  stock = [mid, haze, first.pixels[0], random_color(edit rng)]
  for _ in 0..rng.below(6) {
    (earlier, share) = (copy frames[rng.below(frames.size)], rng.float())
    paint = stock[rng.below(stock.size)]
    frames.push(earlier.map(pixel => if rng.chance(share) { paint } else { pixel }))
  }

  whole = Request { ..first, pixels: frames.flat_map(frame => frame) }.with_room(each(1, 3, 30))
  images = frames.map(frame => picture(frame, first.width))
  set = reduce_set(images, whole.size, whole.reserved)
  animation = reduce_set(images, whole.size, whole.reserved, is_animation: true)
  expect animation.palette == set.palette

  seen = whole.as_seen().pixels
  is_flat = seen.chunks(first.pixels.size).map(frame => find_flat_pixels(frame, first.width))
  for number, frame in frames {
    for place, color in frame {
      alike =
        List.filled_by(frames.size, other => other).filter(other => frames[other][place] == color)
      source = alike.first_where(other => is_flat[other][place]) else alike[0]
      expect animation.indexes[number][place] == set.indexes[source][place]
    }
  }
}
