// Writes each pixel's index, and passes its error on to its neighbors (Floyd and Steinberg's
// method).

import ./color { Color, Point, is_nearest, keeps_match, serves_transparent, suits }
import ./nearest { Matcher }
import ./reserved { ReservedColors }

// How far each channel of a pixel's entry fell short of what was wanted.
type Shortfall = i16 where -255 <= it <= 255
type Error = [Shortfall; 4]

// What a pixel leaves for its neighbors. Opaque and translucent pixels only take from their own
// kind, or the large errors along a sprite's soft edge would speckle its inside.
type Leftover { for_opaque: Error = [0; 4], for_translucent: Error = [0; 4] }

// A flat pixel gets its nearest entry, and any other that matches a reserved color gets that. Like
// a transparent one, they take no error and pass none on.
pub fn dither(
  pixels: [Color],
  is_flat: [Bool],
  width: Size,
  palette: [Color],
  reserved: ReservedColors,
  edit indexes: [u8],
) {
  require width > 0, pixels.size % width == 0
  require is_flat.size == pixels.size, indexes.size == pixels.size
  proved require palette.size <= 256 and palette.any(entry => entry.alpha != 0)
  proved require serves_transparent(palette, pixels) and reserved.palette == palette

  claim never panics
  claim every at, pixel in pixels { suits(palette, indexes[at], pixel) }
  claim every at, pixel in pixels {
    if is_flat[at] and pixel.alpha != 0 { is_nearest(palette, indexes[at], pixel) }
  }

  claim every at, pixel in pixels {
    is_flat[at] or keeps_match(palette, reserved.colors.size, indexes[at], pixel)
  }

  var ditherer = Ditherer.new(palette, width)
  for y in 0..pixels.size / width {
    // Rows go each way in turn, so that errors don't drift to one side.
    (from, to) = (y * width, (y + 1) * width)
    ditherer.write_row(
      pixels[from..to],
      is_flat[from..to],
      reserved,
      y % 2 == 0,
      edit indexes[from..to],
    )
  }
}

type Ditherer {
  matcher: Matcher,
  points: List<Point>,
  // Column x's leftover is at x + 1, so that there's an empty one beyond each edge.
  above: List<Leftover>,
  current: List<Leftover>,
}

fn Ditherer.new(palette: [Color], width: Size) -> Ditherer {
  Ditherer {
    matcher: Matcher.new(palette),
    points: palette.map(entry => entry.point()),
    above: List.filled(width + 2, Leftover {}),
    current: List.filled(width + 2, Leftover {}),
  }
}

fn Ditherer.write_row(
  edit self,
  pixels: [Color],
  is_flat: [Bool],
  reserved: ReservedColors,
  is_rightward: Bool,
  edit indexes: [u8],
) {
  require is_flat.size == pixels.size, indexes.size == pixels.size
  require @above.size == pixels.size + 2, @current.size == pixels.size + 2
  proved require @points.size == @matcher.palette.size
    and serves_transparent(@matcher.palette, pixels)
  proved require reserved.palette == @matcher.palette

  claim never panics
  claim every x, pixel in pixels { suits(@matcher.palette, indexes[x], pixel) }
  claim every x, pixel in pixels {
    if is_flat[x] and pixel.alpha != 0 { is_nearest(@matcher.palette, indexes[x], pixel) }
  }

  claim every x, pixel in pixels {
    is_flat[x] or keeps_match(reserved.palette, reserved.colors.size, indexes[x], pixel)
  }

  swap(edit @above, edit @current)
  step = if is_rightward { 1 } else { -1 }
  var previous = Leftover {}
  for done in 0..pixels.size {
    invariant every x in 0..pixels.size {
      is_done = if is_rightward { x < done } else { x >= pixels.size - done }
      if is_done { suits(@matcher.palette, indexes[x], pixels[x]) }
    }

    invariant every x in 0..pixels.size {
      is_done = if is_rightward { x < done } else { x >= pixels.size - done }
      if is_done and is_flat[x] and pixels[x].alpha != 0 {
        is_nearest(@matcher.palette, indexes[x], pixels[x])
      }
    }

    invariant every x in 0..pixels.size {
      is_done = if is_rightward { x < done } else { x >= pixels.size - done }
      if is_done and not is_flat[x] {
        keeps_match(reserved.palette, reserved.colors.size, indexes[x], pixels[x])
      }
    }

    x = if is_rightward { done } else { pixels.size - 1 - done }
    pixel = pixels[x]
    if is_flat[x] or not pixel.is_visible() {
      indexes[x] = @matcher.slot_for(pixel, pixel.point())
      previous = Leftover {}
    } else if reserved.match_for(pixel) is some(slot) {
      indexes[x] = slot
      previous = Leftover {}
    } else {
      target =
        target_for(pixel, previous, @above[x + 1 - step], @above[x + 1], @above[x + 1 + step])
      slot = @matcher.slot_for(pixel, target)
      indexes[x] = slot
      previous = Leftover.of(pixel, target, @points[slot])
    }

    @current[x + 1] = previous
  }
}

// Adds sixteenths of four neighbors' errors to a pixel. Three of them are in the row above.
inline fn target_for(
  pixel: Color,
  previous: Leftover,
  behind: Leftover,
  over: Leftover,
  ahead: Leftover,
) -> Point {
  var target = pixel.point()
  for channel in 0..4 {
    share = 7 * previous.error_for(pixel)[channel]
      + 3 * behind.error_for(pixel)[channel]
      + 5 * over.error_for(pixel)[channel]
      + ahead.error_for(pixel)[channel]

    // The clamp keeps the error from growing without end, where the palette can't reach a color.
    target[channel] = u8((i16(target[channel]) + ((share + 8) >> 4)).clamp(0, 255))
  }

  target
}

fn Leftover.of(pixel: Color, target: Point, entry: Point) -> Leftover {
  var error: Error = [0; 4]
  for channel in 0..4 { error[channel] = i16(target[channel]) - i16(entry[channel]) }
  if pixel.is_opaque() {
    Leftover { for_opaque: error }
  } else {
    Leftover { for_translucent: error }
  }
}

fn Leftover.error_for(self, pixel: Color) -> Error {
  if pixel.is_opaque() { @for_opaque } else { @for_translucent }
}
