// What's refused, and what holds of every answer. Each other rule is tested beside its module.

import ./calls { picture, reduce, reduce_set, row }
import ./requests { Request }
import ./samples { black, blue, green, red, white }

// Reduces two frames of red and blue, of which the first is one row and the second is as given.
fn two_frames(width: Int, height: Int, index_count: Int, size: Int) -> List<u8> {
  pixels = [red, blue]
  frames = [row(pixels), Image { pixels, width, height }]
  var indexes = List.filled(index_count, u8(7))
  _ = quantize_set(frames, true, size, [black, white], edit indexes)
  indexes
}

// ---- Refusals ----

test "dimensions have to match the pixels" {
  (width, height) = each((3, 1), (-1, -2), (0, 2), (Int.max_value(), Int.max_value()))
  var indexes: List<u8> = [7, 7]
  expect quantize(
    Image { pixels: [red, blue], width, height },
    4,
    [],
    edit indexes,
  ) fails :bad_dimensions
  expect indexes == [7, 7]
}

test "one picture's bad dimensions get the whole set refused" {
  expect reduce_set(
    [row([red, blue]), Image { pixels: [red, blue, red], width: 2, height: 2 }],
    4,
    [],
    is_animation: each(false, true),
  ) fails :bad_dimensions
}

test "there has to be one index for each pixel" {
  var indexes = List.filled(each(1, 3), u8(7))
  expect quantize(
    Image { pixels: [red, blue], width: 2, height: 1 },
    4,
    [],
    edit indexes,
  ) fails :bad_index_count
}

test "a set needs one index for each pixel of every picture" {
  var indexes = List.filled(each(0, 1, 2, 4), u8(7))
  expect quantize_set(
    [row([red, blue]), row([red])],
    each(false, true),
    4,
    [],
    edit indexes,
  ) fails :bad_index_count
  expect indexes.all(index => index == 7)
}

test "frames need one width and one height, and not just as many pixels" {
  frames = [row([red, blue]), picture([red, blue], 1)]
  expect reduce_set(frames, 2, [], is_animation: true) fails :unequal_frames
  expect reduce_set(frames, 2, []).indexes == [[0, 1], [0, 1]]
}

test "frames with no pixels need one width and one height too" {
  empty = Image { pixels: [], width: 0, height: 0 }
  (width, height) = each((0, 1), (Int.max_value(), 0))
  other = Image { pixels: [], width, height }
  expect reduce_set([other, other], 2, [white], is_animation: true).palette == [white]
  expect reduce_set([empty, empty, other], 2, [white], is_animation: true) fails :unequal_frames
}

test "a size has to fit an index" {
  expect reduce([red], 1, each(Int.min_value(), 0, 257), []) fails :bad_size
}

test "a palette that can't hold what it has to is refused" {
  expect reduce([red], 1, 1, [red, blue]) fails :no_room
  expect reduce([transparent], 1, 2, [red, blue]) fails :no_room
  expect reduce([red, transparent], 2, 1, []) fails :no_room
  expect reduce([red], 1, 1, [transparent]) fails :no_room
  expect reduce([transparent], 1, 1, []).palette == [transparent]
}

test "a set may have no room, though each of its pictures has" {
  expect reduce_set(
    [row([red]), row([transparent])],
    1,
    [],
    is_animation: each(false, true),
  ) fails :no_room
}

test "a request with several faults is refused for the first of them" {
  expect two_frames(width: 1, height: 3, index_count: 3, size: 0) fails :bad_dimensions
  expect two_frames(width: 1, height: 2, index_count: 3, size: 0) fails :bad_index_count
  expect two_frames(width: 1, height: 2, index_count: 4, size: 0) fails :unequal_frames
  expect two_frames(width: 2, height: 1, index_count: 4, size: 0) fails :bad_size
  expect two_frames(width: 2, height: 1, index_count: 4, size: 1) fails :no_room
  expect two_frames(width: 2, height: 1, index_count: 4, size: 4) == [2, 3, 2, 3]
}

// ---- Answers ----

test "pictures of different shapes share one palette" {
  out = reduce_set([row([red, blue]), picture([blue, transparent, green], 1)], 5, [white])
  expect out.palette == [white, transparent, red, blue, green]
  expect out.indexes == [[2, 3], [3, 1, 4]]
}

test "an empty set or animation gets just the reserved colors" {
  expect reduce_set([], 5, [white], is_animation: each(false, true)).palette == [white]
}

test "pixels stay transparent, visible or opaque" (seed: u32) {
  request = Request.random(seed)
  seen = request.as_seen()
  for at, after in request.reduced().pixels() {
    expect (after.alpha == 0) == (seen.pixels[at].alpha == 0)
    if request.pixels[at].alpha == 255 { expect after.alpha == 255 }
  }
}

test "opaque pixels stay opaque with one slot to pick, or none beside an opaque color" (seed: u32) {
  room = each(0, 1)
  request = Request.random(seed).with_room(room)
  seen = request.as_seen()
  has_visible_entry = room > 0 or request.reserved.any(entry => entry.alpha > 0)
  if request.size == 0 {
    expect request.reduced() fails :bad_size
  } else if request.pixels.any(pixel => pixel.alpha > 0) and not has_visible_entry {
    expect request.reduced() fails :no_room
  } else {
    has_opaque_entry =
      seen.size > seen.with_room(0).size or request.reserved.any(entry => entry.alpha == 255)
    for at, after in request.reduced().pixels() {
      expect (after.alpha == 0) == (seen.pixels[at].alpha == 0)
      if request.pixels[at].alpha == 255 { expect (after.alpha == 255) == has_opaque_entry }
    }
  }
}
