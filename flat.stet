// Finds the flat areas, which dithering spares.
//
// An area is all the pixels of one visible color that are joined by their sides. It's flat if it
// has a 2x2 square in it, unless it's a band of a gradient. Those are one color too, but they need
// dithering the most. A band is told by being narrow between colors that are nearly its own.

part proofs/flat

import ./area {
  area_grows, area_of, are_joined, cuts_no_area, is_in_flat_area, is_square_corner,
  joined_pixels_agree, is_same_below, is_same_to_right, need_of, rows_around, side_need, starts_row,
}
import ./color { Color }

// How many pixels an area needs, to be flat, for each pixel's side of its border. That goes by the
// largest change in a channel across it. A band has a border on both sides, so it's dithered until
// it's twice this wide.
table need_for_step(step: Int) -> Int {
  1     => 16
  2..=4 => 4
  else  => 0
}

// Returns whether each pixel is in a flat area.
pub fn find_flat_pixels(pixels: [Color], width: Size) -> List<Bool> {
  require width > 0, pixels.size % width == 0

  claim never panics
  claim terminates
  claim result.size == pixels.size
  claim every at, found in result { found == is_in_flat_area(pixels, width, at) }

  var is_flat = List.filled(pixels.size, false)
  is_seen = List.filled(pixels.size, false)
  var walk = Walk { pixels, width, seen_before: proof_only(is_seen), is_seen }
  for row in 0..pixels.size - width by width {
    invariant walk.has_settled(is_flat, row)

    proof rows_around(width, pixels.size, row)
    for x in 0..width - 1 {
      invariant walk.has_settled(is_flat, row + x)

      if walk.is_seen[row + x] or not walk.has_square_at(row + x) { continue }

      walk.cover_area(row, x)
      prove every at in 0..pixels.size {
        if covers(walk.runs, at) {
          is_in_flat_area(pixels, width, at) == is_in_flat_area(pixels, width, row + x)
        }
      } by {
        joined_pixels_agree(pixels, width, row + x, at)
      }

      prove are_joined(pixels, width, row + x, row + x)
      prove is_in_flat_area(pixels, width, row + x) == (walk.size >= walk.need)
      if walk.size < walk.need { continue }
      walk.mark_area(edit is_flat)
    }
  }

  prove every at in 0..pixels.size {
    if is_in_flat_area(pixels, width, at) { walk.is_seen[at] }
  }

  is_flat
}

// The columns `from..to` of the row whose first pixel is at `row`.
type Run { row: Size, from: Size, to: Size }

// Visits areas one by one. The fields from `runs` on describe the latest.
type Walk {
  pixels: [Color],
  width: Size,
  is_seen: List<Bool>,
  runs: List<Run> = [],
  size: Int = 0,
  // The size that the area needs to be flat.
  need: Int = 0,
  start: ProofOnly<Int> = proof_only(0),
  seen_before: ProofOnly<List<Bool>>,
}
  claim starts_row(@width, @pixels.size) and @is_seen.size == @pixels.size
  claim cuts_no_area(@pixels, @width, @seen_before)
  claim every run in @runs { run.is_whole(@pixels, @width) }
  claim are_apart(@runs)
  claim every at, seen in @is_seen { seen == (@seen_before[at] or covers(@runs, at)) }
  claim every at in 0..@pixels.size {
    if covers(@runs, at) { are_joined(@pixels, @width, @start, at) }
  }
  claim @size == @runs.sum(run => run.to - run.from) and @runs.size <= @size <= @pixels.size

fn Walk.has_square_at(self, at: Size) -> Bool {
  proved require at + @width + 1 < @pixels.size and not starts_row(@width, at + 1)

  claim never panics
  claim result == is_square_corner(@pixels, @width, at)

  color = @pixels[at]
  color == @pixels[at + 1]
    and color == @pixels[at + @width]
    and color == @pixels[at + @width + 1]
    and color.is_visible()
}

fn Walk.cover_area(edit self, row: Size, x: Size) {
  proved require starts_row(@width, row) and x < @width and row + @width <= @pixels.size
  proved require cuts_no_area(@pixels, @width, @is_seen) and not @is_seen[row + x]

  spec area = area_of(old @pixels, old @width, row + x)

  claim never panics
  claim terminates
  claim @pixels == old @pixels and @width == old @width and @seen_before == old @is_seen
  claim cuts_no_area(@pixels, @width, @is_seen)
  claim every at in 0..@pixels.size {
    covers(@runs, at) == are_joined(@pixels, @width, row + x, at)
  }

  claim @size == area.size and @need == area.sum(at => need_of(@pixels, @width, at))

  @runs.clear()
  @size = 0
  @need = 0
  @start = proof_only(row + x)
  @seen_before = proof_only(@is_seen)

  color = @pixels[row + x]
  @add_run(row, x)
  var done = 0
  while done < @runs.size {
    // Nothing of the area is left unseen above or below a run that's done.
    invariant every run in @runs[..done] {
      run.is_followed(@pixels, @is_seen, -@width) and run.is_followed(@pixels, @is_seen, @width)
    }

    invariant @counted_across()
      == @runs[..done].sum(run => run.need_across(@pixels, @width, @start))
    invariant 0 <= @counted_across() <= 2 * 16 * @runs[..done].sum(run => run.to - run.from)
    decreases @pixels.size - done

    run = @runs[done]
    prove @runs[..done].sum(each => each.to - each.from) <= @size
    proof rows_around(@width, @pixels.size, run.row)
    proof neighbors_join(@pixels, @width, @start, run)
    spec before = self
    if run.row > 0 { @look_along(Run { ..run, row: run.row - @width }, color) }
    if run.row + @width < @pixels.size {
      proof rows_around(@width, @pixels.size, run.row + @width)
      @look_along(Run { ..run, row: run.row + @width }, color)
    }

    prove @extends(before)
    prove @runs[..done + 1] == before.runs[..done] + [run]
    prove @counted_across() == before.counted_across() + run.need_across(@pixels, @width, @start)
    done += 1
  }

  proof walk_is_complete(self)
  proof totals_of_area(@pixels, @width, @start, @runs)
}

// Looks at the pixels just above or below a run of `color`.
fn Walk.look_along(edit self, beside: Run, color: Color) {
  proved require beside.is_inside(@pixels.size, @width) and @pixels.get(@start) == color
  proved require every at in beside.first()..beside.end() {
    if @pixels[at] == color { are_joined(@pixels, @width, @start, at) }
  }

  proved require 0 <= @counted_across() <= 3 * 16 * @pixels.size

  claim never panics
  claim @extends(old self)
  claim every at in beside.first()..beside.end() {
    if @pixels[at] == color { @is_seen[at] }
  }

  claim @counted_across()
    == (old self).counted_across() + need_along(@pixels, @start, beside.first(), beside.end())

  for x in beside.from..beside.to {
    invariant @counted_across()
      == (old self).counted_across() + need_along(@pixels, @start, beside.first(), beside.row + x)

    prove 0 <= @runs.sum(run => run.need_at_ends(@pixels, @width)) <= 2 * 16 * @runs.size
    neighbor = @pixels[beside.row + x]
    if neighbor != color {
      @need += need_between(color, neighbor)
    } else if not @is_seen[beside.row + x] {
      @add_run(beside.row, x)
    }
  }
}

// Adds the longest run of one color that has the pixel at `x`.
fn Walk.add_run(edit self, row: Size, x: Size) {
  proved require starts_row(@width, row) and x < @width and row + @width <= @pixels.size
  proved require not @is_seen[row + x] and are_joined(@pixels, @width, @start, row + x)
  proved require 0 <= @counted_across() <= 4 * 16 * @pixels.size

  claim never panics
  claim terminates
  claim @extends(old self) and covers(@runs, row + x)
  claim @counted_across() == (old self).counted_across()

  line = @pixels[row..row + @width]
  color = line[x]
  var from = x, to = x + 1
  while from > 0 and line[from - 1] == color {
    invariant every at in row + from..=row + x { @pixels[at] == color }

    from -= 1
  }

  while to < line.size and line[to] == color { to += 1 }

  spec run = Run { row, from, to }
  proof run_is_new(self, run, row + x)
  proof count_by_runs(@runs + [run], @pixels.size)
  prove 0 <= @runs.sum(each => each.need_at_ends(@pixels, @width)) <= 2 * 16 * @runs.size
  if from > 0 { @need += need_between(color, line[from - 1]) }
  if to < line.size { @need += need_between(color, line[to]) }
  prove @need == old @need + run.need_at_ends(@pixels, @width)
  @is_seen[row + from..row + to].fill(true)
  @size += to - from
  @runs.push(Run { row, from, to })
  prove every at in 0..@pixels.size {
    covers(@runs, at) == (covers(old @runs, at) or run.first() <= at < run.end())
  }
}

fn Walk.mark_area(self, edit marks: [Bool]) {
  proved require marks.size == @pixels.size

  claim never panics
  claim every at, mark in marks { mark == ((old marks)[at] or covers(@runs, at)) }

  for run in @runs { marks[run.row + run.from..run.row + run.to].fill(true) }
}

// A border with a transparent pixel is sharp, whatever color that hides.
fn need_between(color: Color, neighbor: Color) -> Int {
  if not neighbor.is_visible() { return 0 }

  need_for_step(
    max(
      max(gap(color.red, neighbor.red), gap(color.green, neighbor.green)),
      max(gap(color.blue, neighbor.blue), gap(color.alpha, neighbor.alpha)),
    )
  )
}

fn gap(a: u8, b: u8) -> Int { (Int(a) - b).abs() }
