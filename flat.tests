import random
import ./calls { reduce }
import ./samples { black, gray, random_color, rgb, rgba, white }

// Decides about one pixel by the rule's words, with a flood fill of its own.
fn plain_is_flat(pixels: [Color], width: Size, start: Size) -> Bool {
  color = pixels[start]
  var area: List<Int> = [start], done = 0, need = 0
  while done < area.size {
    at = area[done]
    done += 1
    for (across, down) in [(1, 0), (-1, 0), (0, 1), (0, -1)] {
      if not 0 <= at % width + across < width { continue }
      next = at + down * width + across
      other = pixels.get(next) else continue
      steps = [
        Int(color.red) - other.red,
        Int(color.green) - other.green,
        Int(color.blue) - other.blue,
        Int(color.alpha) - other.alpha,
      ]
      if other == color {
        _ = area.push_unique(next)
      } else if other.alpha > 0 and steps.all(step => -1 <= step <= 1) {
        need += 16
      } else if other.alpha > 0 and steps.all(step => -4 <= step <= 4) {
        need += 4
      }
    }
  }

  has_square = area.any(at => {
    at % width < width - 1 and [1, width, width + 1].all(offset => area.has(at + offset))
  })

  color.alpha > 0 and has_square and area.size >= need
}

// Returns whether the middle one of three upright bands is flat.
fn is_band_flat(band_width: Int, step: Int) -> Bool {
  row = List.filled_by(3 * band_width, x => gray(100 + x / band_width * step))
  find_flat_pixels(row.repeat(4), row.size)[band_width]
}

// Returns the indexes of a picture 40 wide, with a gray stripe for each level and two reserved
// grays.
fn striped_indexes(levels: [Int], height: Int, reserved: [Int]) -> List<u8> {
  pixels = levels.flat_map(level => List.filled(40 * height, gray(level)))
  reduce(pixels, 40, 2, reserved.map(level => gray(level))).indexes
}

// ---- Finding flat areas ----

test "finding flat areas agrees with the plain version" (seed: u32) {
  var rng = random.new(seed)
  stock = [
    gray(9),
    gray(10),
    gray(13),
    rgb(9, 11, 10),
    rgba(9, 9, 9, 254),
    rgb(14, 9, 9),
    rgb(9, 14, 9),
    rgb(9, 9, 14),
    rgba(9, 9, 9, 250),
    rgba(9, 9, 9, 251),
    rgba(9, 9, 9, 2),
    rgba(9, 9, 9, 0),
    white,
  ]
  (width, height) = (rng.between(1, 8), rng.between(1, 7))
  background = stock[rng.below(stock.size)]
  noise = rng.float()
  pixels = List.filled_by(width * height, _ => {
    if rng.chance(noise * noise) { stock[rng.below(stock.size)] } else { background }
  })

  expect find_flat_pixels(pixels, width)
    == List.filled_by(pixels.size, at => plain_is_flat(pixels, width, at))
}

test "a gradient's band isn't flat until it's 32 pixels wide" {
  expect not is_band_flat(each(1, 2, 31), 1)
  expect is_band_flat(32, 1)
}

test "a stripe that differs by 2, 3 or 4 is flat from 8 pixels wide" {
  step = each(2, 3, 4)
  expect not is_band_flat(each(1, 2, 7), step)
  expect is_band_flat(each(8, 31), step)
}

test "the needs of an area's borders add up" {
  width = each(19, 20)
  row = [gray(99)] + List.filled(width, gray(100)) + [gray(103)]
  expect find_flat_pixels(row.repeat(4), row.size)[1] == (width == 16 + 4)
}

test "a stripe with sharp borders is flat if it's two pixels wide" {
  expect is_band_flat(2, 5)
  expect not is_band_flat(1, 5)
}

test "an area is flat to the end of its thinnest part" {
  picture = "..#.#...." + "..#.#.##." + "......#.."
  pixels = picture.bytes.map(cell => if cell == '.' { white } else { black })
  expect find_flat_pixels(pixels, 9) == picture.bytes.map(cell => cell == '.')
}

test "a pixel that's the color of a flat area, but apart from it, isn't flat" {
  pixels = [white, white, black, white].repeat(2)
  expect find_flat_pixels(pixels, 4) == [true, true, false, false].repeat(2)
}

// ---- Sparing them from dithering ----

test "a flat patch is one color, while the gradient around it is dithered" {
  in_patch = List.filled_by(64 * 32, at => 20 <= at % 64 < 40 and 4 <= at / 64 < 12)
  pixels = List.filled_by(64 * 32, at => gray(if in_patch[at] { 140 } else { 96 + at % 64 / 4 }))
  out = reduce(pixels, 64, 2, [black, white])
  for at, index in out.indexes {
    if in_patch[at] { expect index == 1 }
  }

  // The gradient's mean level is 103.5, so 41% of it should be white.
  expect out.indexes[64 * 16..].count(index => index == 1) * 100 / (64 * 16) is 39..=41
}

test "a striped table has no speckles" {
  expect striped_indexes([248, 244, 248, 244, 248], 20, [0, 248]).count(index => index == 1)
    == 40 * 100
}

test "a stripe that differs by 4 is dithered until it's 8 pixels high" {
  expect striped_indexes([248, 244, 248], 7, [232, 248])[40 * 7..40 * 14].count(index => index == 0)
    == 67
  expect striped_indexes([248, 244, 248], 8, [232, 248]).count(index => index == 1) == 40 * 24
}

test "a stripe that differs by 1 is dithered until it's 32 pixels high" {
  expect striped_indexes([100, 101, 102], 31, [98, 106]).count(index => index == 1) == 477
  expect striped_indexes([100, 101, 102], 32, [98, 106]).count(index => index == 0) == 40 * 96
}

test "a gradient's band isn't dithered if it matches a reserved color" {
  expect striped_indexes([100, 101, 102], each(31, 32), [100, 104]).all(index => index == 0)
}

test "each row of a table beside a photo comes back as one color" (seed: u32) {
  var rng = random.new(seed)
  (table_width, width) = (rng.between(2, 12), 16)
  var pixels = List<Color>(), rows = List<(Int, Int)>(), levels = [200; 4]
  for _ in 0..rng.between(2, 5) {
    // A row is at least 8 pixels high, and differs from the last by at least 2 in some channel.
    changed = rng.below(4)
    for channel, edit level in levels {
      level += rng.between(if channel == changed { 2 } else { 0 }, 4) * [-1, 1][rng.below(2)]
    }

    from = pixels.size
    for at in 0..width * rng.between(8, 24) {
      in_table = rgba(levels[0], levels[1], levels[2], levels[3])
      in_photo = Color { ..random_color(edit rng), green: u8(rng.below(150)), alpha: 200 }
      pixels.push(if at % width < table_width { in_table } else { in_photo })
    }

    rows.push((from, pixels.size))
  }

  indexes = reduce(pixels, width, rng.between(2, 16), []).indexes
  for (from, to) in rows {
    for at in from..to {
      if at % width < table_width { expect indexes[at] == indexes[from] }
    }
  }
}
