// Finds the flat areas, which dithering spares.
//
// An area is all the pixels of one visible color that are joined by their sides. It's flat if it
// has a 2x2 square in it, unless it's a band of a gradient. Those are one color too, but they need
// dithering the most. A band is told by being narrow between colors that are nearly its own.

import ./color { Color }

// A border is gentle if no channel changes by more than this across it.
const max_gentle_step = 4

// A flat area has at least this many pixels for each pixel's side of gentle border. A band has that
// on both sides, so it's dithered until it's twice this wide.
const pixels_per_gentle_side = 16

// Returns whether each pixel is in a flat area.
pub fn find_flat_pixels(pixels: [Color], width: Size) -> List<Bool> {
  require width > 0, pixels.size % width == 0

  claim result.size == pixels.size

  var is_flat = List.filled(pixels.size, false)
  var walk = Walk { pixels, width, is_seen: List.filled(pixels.size, false) }
  for row in 0..pixels.size - width by width {
    for x in 0..width - 1 {
      if walk.is_seen[row + x] or not walk.has_square_at(row + x) { continue }

      walk.cover_area(row, x)
      if walk.size / pixels_per_gentle_side < walk.gentle_sides { continue }
      for run in walk.runs { is_flat[run.row + run.from..run.row + run.to].fill(true) }
    }
  }

  is_flat
}

// The columns `from..to` of the row whose first pixel is at `row`.
type Run { row: Size, from: Size, to: Size }

// Visits areas one by one. The last three fields describe the latest.
type Walk {
  pixels: [Color],
  width: Size,
  is_seen: List<Bool>,
  runs: List<Run> = [],
  size: Int = 0,
  gentle_sides: Int = 0,
}

fn Walk.has_square_at(self, at: Size) -> Bool {
  color = @pixels[at]
  color == @pixels[at + 1]
    and color == @pixels[at + @width]
    and color == @pixels[at + @width + 1]
    and color.is_visible()
}

fn Walk.cover_area(edit self, row: Size, x: Size) {
  @runs.clear()
  @size = 0
  @gentle_sides = 0

  color = @pixels[row + x]
  @add_run(row, x)
  var done = 0
  while done < @runs.size {
    run = @runs[done]
    if run.row > 0 { @look_along(Run { ..run, row: run.row - @width }, color) }
    if run.row + @width < @pixels.size { @look_along(Run { ..run, row: run.row + @width }, color) }
    done += 1
  }
}

// Looks at the pixels just above or below a run of `color`.
fn Walk.look_along(edit self, beside: Run, color: Color) {
  for x in beside.from..beside.to {
    neighbor = @pixels[beside.row + x]
    if neighbor != color {
      @gentle_sides += Int(is_gentle(color, neighbor))
    } else if not @is_seen[beside.row + x] {
      @add_run(beside.row, x)
    }
  }
}

// Adds the longest run of one color that has the pixel at `x`.
fn Walk.add_run(edit self, row: Size, x: Size) {
  line = @pixels[row..row + @width]
  color = line[x]
  var from = x, to = x + 1
  while from > 0 and line[from - 1] == color { from -= 1 }
  while to < line.size and line[to] == color { to += 1 }

  if from > 0 { @gentle_sides += Int(is_gentle(color, line[from - 1])) }
  if to < line.size { @gentle_sides += Int(is_gentle(color, line[to])) }
  @is_seen[row + from..row + to].fill(true)
  @size += to - from
  @runs.push(Run { row, from, to })
}

// A border with a transparent pixel is sharp, whatever color that hides.
fn is_gentle(color: Color, neighbor: Color) -> Bool {
  neighbor.is_visible()
    and is_small_step(color.red, neighbor.red)
    and is_small_step(color.green, neighbor.green)
    and is_small_step(color.blue, neighbor.blue)
    and is_small_step(color.alpha, neighbor.alpha)
}

fn is_small_step(a: u8, b: u8) -> Bool { (Int(a) - b).abs() <= max_gentle_step }
