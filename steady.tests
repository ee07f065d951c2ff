import random
import ./calls { picture, reduce_set, row }
import ./flat { find_flat_pixels }
import ./requests { Request }
import ./samples { black, haze, mid, random_color, white }

test "an uncovered background comes back as it was" {
  frames = [row([mid, mid, mid]), row([white, white, white]), row([black, mid, mid])]
  expect reduce_set(frames, 2, [black, white]).indexes == [[0, 1, 0], [1, 1, 1], [0, 0, 1]]
  expect reduce_set(frames, 2, [black, white], is_animation: true).indexes
    == [[0, 1, 0], [1, 1, 1], [0, 1, 0]]
}

test "a frame in which a pixel is flat gives its index to an earlier one" {
  frames = [picture([mid, mid, mid, white], 2), picture([mid, mid, mid, mid], 2)]
  expect reduce_set(frames, 2, [black, white]).indexes == [[0, 1, 0, 1], [0, 0, 0, 0]]
  expect reduce_set(frames, 2, [black, white], is_animation: true).indexes
    == [[0, 0, 0, 1], [0, 0, 0, 0]]
}

test "an animation gets a set's answer, but for one index where a place keeps its color" (
  seed: u32,
) {
  var rng = random.new(seed)
  first = Request.random(seed).with_runs(each(1, 7, 20))

  // Each frame is an earlier one with some pixels changed, often to colors that others have there.
  var frames: List<List<Color>> = [first.pixels]
  stock = [mid, haze, first.pixels[0], random_color(edit rng)]
  for _ in 0..rng.below(6) {
    (earlier, share) = (copy frames[rng.below(frames.size)], rng.float())
    paint = stock[rng.below(stock.size)]
    frames.push(earlier.map(pixel => if rng.chance(share) { paint } else { pixel }))
  }

  whole = Request { ..first, pixels: frames.flat_map(frame => frame) }.with_room(each(1, 3, 30))
  images = frames.map(frame => picture(frame, first.width))
  set = reduce_set(images, whole.size, whole.reserved)
  animation = reduce_set(images, whole.size, whole.reserved, is_animation: true)
  expect animation.palette == set.palette

  seen = whole.as_seen().pixels
  is_flat = seen.chunks(first.pixels.size).map(frame => find_flat_pixels(frame, first.width))
  for number, frame in frames {
    for place, color in frame {
      alike =
        List.filled_by(frames.size, other => other).filter(other => frames[other][place] == color)
      source = alike.first_where(other => is_flat[other][place]) else alike[0]
      expect animation.indexes[number][place] == set.indexes[source][place]
    }
  }
}
