// Says what a flat area is, for the claims. None of this is built, and it shares nothing with
// flat.stet, which finds them. A pixel is named by its position in `pixels`.

import ./color { Color, without_faint }

// Whether the pixel at `at` is in a flat area.
pub spec fn is_in_flat_area(pixels: [Color], width: Int, at: Int) -> Bool {
  opaque

  area = area_of(pixels, width, at)
  (any corner in 0..pixels.size {
    are_joined(pixels, width, at, corner) and is_square_corner(pixels, width, corner)
  }) and area.size >= area.sum(member => need_of(pixels, width, member))
}

pub spec fn area_of(pixels: [Color], width: Int, at: Int) -> [Int] {
  range_list(0, pixels.size).filter(other => are_joined(pixels, width, at, other))
}

// Two pixels are in one area if they can't be marked differently without cutting through it.
pub spec fn are_joined(pixels: [Color], width: Int, a: Int, b: Int) -> Bool {
  opaque

  0 <= a < pixels.size and 0 <= b < pixels.size and every marks: List<Bool> {
    if cuts_no_area(pixels, width, marks) { marks[a] == marks[b] }
  }
}

// Whether any two pixels of one color that share a side have the same mark.
pub spec fn cuts_no_area(pixels: [Color], width: Int, marks: [Bool]) -> Bool {
  marks.size == pixels.size
    and (every at in 0..pixels.size {
      if is_same_to_right(pixels, width, at) { marks[at] == marks[at + 1] }
    })
    and every at in 0..pixels.size {
      if is_same_below(pixels, width, at) { marks[at] == marks[at + width] }
    }
}

pub spec fn is_same_to_right(pixels: [Color], width: Int, at: Int) -> Bool {
  0 <= at < pixels.size - 1 and not starts_row(width, at + 1) and pixels[at] == pixels[at + 1]
}

pub spec fn is_same_below(pixels: [Color], width: Int, at: Int) -> Bool {
  0 <= at < at + width < pixels.size and pixels[at] == pixels[at + width]
}

pub spec fn starts_row(width: Int, at: Int) -> Bool {
  opaque

  width > 0 and at >= 0 and at % width == 0
}

// Whether `at` is the top left of a 2x2 square of one visible color.
pub spec fn is_square_corner(pixels: [Color], width: Int, at: Int) -> Bool {
  is_same_to_right(pixels, width, at)
    and is_same_below(pixels, width, at)
    and is_same_below(pixels, width, at + 1)
    and pixels[at].alpha != 0
}

// How many pixels an area needs, to be flat, for the four sides of the one at `at`.
pub spec fn need_of(pixels: [Color], width: Int, at: Int) -> Int {
  (if starts_row(width, at) { 0 } else { side_need(pixels, at, at - 1) })
    + (if starts_row(width, at + 1) { 0 } else { side_need(pixels, at, at + 1) })
    + side_need(pixels, at, at - width)
    + side_need(pixels, at, at + width)
}

// A side needs 16 pixels if the largest change in a channel is 1, and 4 if it's 2, 3 or 4. It needs
// none if the neighbor is transparent.
pub spec fn side_need(pixels: [Color], at: Int, neighbor: Int) -> Int {
  if not (0 <= at < pixels.size and 0 <= neighbor < pixels.size) { return 0 }

  (a, b) = (pixels[at], pixels[neighbor])
  if a == b or b.alpha == 0 { return 0 }
  if are_within(a, b, 1) { return 16 }
  if are_within(a, b, 4) { 4 } else { 0 }
}

spec fn are_within(a: Color, b: Color, step: Int) -> Bool {
  -step <= a.red - b.red <= step
    and -step <= a.green - b.green <= step
    and -step <= a.blue - b.blue <= step
    and -step <= a.alpha - b.alpha <= step
}

// An area has one color, and is the same area from each of its pixels.
pub proof fn joined_pixels_agree(pixels: [Color], width: Int, a: Int, b: Int) {
  require pixels.size <= 1 << 48, are_joined(pixels, width, a, b)

  claim pixels[a] == pixels[b]
  claim is_in_flat_area(pixels, width, a) == is_in_flat_area(pixels, width, b)

  marks = pixels.map(pixel => pixel == pixels[a])
  prove cuts_no_area(pixels, width, marks)
  prove every other in 0..pixels.size {
    are_joined(pixels, width, a, other) == are_joined(pixels, width, b, other)
  }

  prove area_of(pixels, width, a) == area_of(pixels, width, b)
}

pub proof fn flat_pixels_are_visible(pixels: [Color], width: Int) {
  require pixels.size <= 1 << 48

  claim every at, pixel in pixels {
    if is_in_flat_area(pixels, width, at) { pixel.alpha != 0 }
  } by {
    prove every corner in 0..pixels.size {
      if are_joined(pixels, width, at, corner) { pixels[corner] == pixel }
    } by {
      joined_pixels_agree(pixels, width, at, corner)
    }
  }
}

// Clearing faint pixels leaves any other area as it was, and its border needs no more than it did.
pub proof fn clearing_keeps_flat_areas(pixels: [Color], width: Int) {
  require pixels.size <= 1 << 48

  spec cleared = without_faint(pixels)

  claim every at, pixel in pixels {
    if is_in_flat_area(pixels, width, at) and pixel.alpha >= 8 {
      is_in_flat_area(cleared, width, at)
    }
  } by {
    clearing_keeps_flat_area(pixels, cleared, width, at)
  }
}

proof fn clearing_keeps_flat_area(pixels: [Color], cleared: [Color], width: Int, start: Int) {
  require pixels.size <= 1 << 48, cleared == without_faint(pixels), 0 <= start < pixels.size

  claim if is_in_flat_area(pixels, width, start) and pixels[start].alpha >= 8 {
    is_in_flat_area(cleared, width, start)
  }

  if pixels[start].alpha >= 8 {
    prove every at in 0..pixels.size {
      if are_joined(pixels, width, start, at) { pixels[at] == pixels[start] }
    } by {
      joined_pixels_agree(pixels, width, start, at)
    }

    marks = range_list(0, pixels.size).map(at => are_joined(pixels, width, start, at))
    prove every at in 0..pixels.size {
      (not is_same_to_right(cleared, width, at) or marks[at] == marks[at + 1])
        and (not is_same_below(cleared, width, at) or marks[at] == marks[at + width])
    } by {
      area_grows(pixels, width, start, at)
    }

    prove cuts_no_area(cleared, width, marks)
    prove every other: List<Bool> {
      if cuts_no_area(cleared, width, other) { cuts_no_area(pixels, width, other) }
    }

    prove every at in 0..pixels.size {
      are_joined(cleared, width, start, at) == are_joined(pixels, width, start, at)
    }

    area = area_of(pixels, width, start)
    prove area_of(cleared, width, start) == area
    sum_le(area, at => need_of(cleared, width, at), at => need_of(pixels, width, at))
    prove every at in 0..pixels.size {
      if are_joined(pixels, width, start, at) and is_square_corner(pixels, width, at) {
        is_square_corner(cleared, width, at)
      }
    }
  }
}

// An area takes in each neighbor of its color.
pub proof fn area_grows(pixels: [Color], width: Int, start: Int, at: Int) {
  claim if is_same_to_right(pixels, width, at) {
    are_joined(pixels, width, start, at) == are_joined(pixels, width, start, at + 1)
  }

  claim if is_same_below(pixels, width, at) {
    are_joined(pixels, width, start, at) == are_joined(pixels, width, start, at + width)
  }
}

// Where the rows around `row` start, in an image of `size` pixels.
pub proof fn rows_around(width: Int, size: Int, row: Int) {
  require starts_row(width, row), starts_row(width, size), row < size

  claim width > 0 and row >= 0 and row + width <= size and starts_row(width, row + width)
  claim row == 0 or (row >= width and starts_row(width, row - width))
  claim every at in row + 1..row + width { not starts_row(width, at) }
}
