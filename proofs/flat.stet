// The terms and lemmas that tie a walk's runs to the area that area.stet describes.

part of flat

spec fn Run.first(self) -> Int { @row + @from }
spec fn Run.end(self) -> Int { @row + @to }

spec fn covers(runs: [Run], at: Int) -> Bool { runs.any(run => run.first() <= at < run.end()) }

spec fn are_apart(runs: [Run]) -> Bool {
  every j in 0..runs.size {
    every i in 0..j {
      runs[i].end() <= runs[j].first() or runs[j].end() <= runs[i].first()
    }
  }
}

spec fn Run.is_inside(self, size: Int, width: Int) -> Bool {
  starts_row(width, @row) and @from < @to <= width and @row + width <= size
}

// Whether the run has one color, and couldn't be longer.
spec fn Run.is_whole(self, pixels: [Color], width: Int) -> Bool {
  @is_inside(pixels.size, width)
    and (every at in @first()..@end() { pixels[at] == pixels[@first()] })
    and (@from == 0 or pixels[@first() - 1] != pixels[@first()])
    and (@to == width or pixels[@end()] != pixels[@first()])
}

// Whether the run's neighbors of its own color are seen, in the row that's `offset` away.
spec fn Run.is_followed(self, pixels: [Color], is_seen: [Bool], offset: Int) -> Bool {
  every at in @first() + offset..@end() + offset {
    if 0 <= at < min(pixels.size, is_seen.size) and pixels.get(@first()) == pixels[at] {
      is_seen[at]
    }
  }
}

spec fn Run.need_at_ends(self, pixels: [Color], width: Int) -> Int {
  (if @from > 0 { side_need(pixels, @first(), @first() - 1) } else { 0 })
    + (if @to < width { side_need(pixels, @first(), @end()) } else { 0 })
}

// The need of the borders between the color at `start` and the pixels in `from..to`.
spec fn need_along(pixels: [Color], start: Int, from: Int, to: Int) -> Int {
  decreases to - from
  claim 0 <= result <= 16 * max(0, to - from)
  claim if to <= 0 or from >= pixels.size { result == 0 }

  if to <= from { return 0 }
  need_along(pixels, start, from, to - 1) + side_need(pixels, start, to - 1)
}

spec fn Run.need_across(self, pixels: [Color], width: Int, start: Int) -> Int {
  need_along(pixels, start, @first() - width, @end() - width)
    + need_along(pixels, start, @first() + width, @end() + width)
}

// The need that has been counted above and below the runs.
spec fn Walk.counted_across(self) -> Int {
  @need - @runs.sum(run => run.need_at_ends(@pixels, @width))
}

// Whether the walk is the same but for more runs.
spec fn Walk.extends(self, before: Walk) -> Bool {
  @pixels == before.pixels
    and @width == before.width
    and @start == before.start
    and @seen_before == before.seen_before
    and before.runs.is_prefix_of(@runs)
    and every at, was_seen in before.is_seen {
      if was_seen { @is_seen.get(at) == true }
    }
}

// A sum over the pixels that some runs cover can be added up run by run.
proof fn sum_by_runs(runs: [Run], size: Int, f: fn(Int) -> Int) {
  require size >= 0, are_apart(runs), every run in runs { run.first() < run.end() <= size }

  claim runs.sum(run => range_list(run.first(), run.end()).sum(f))
    == range_list(0, size).sum(at => if covers(runs, at) { f(at) } else { 0 })

  if runs.last() is some(last) {
    rest = runs[..runs.size - 1]
    sum_by_runs(rest, size, f)

    prove every at in last.first()..last.end() { not covers(rest, at) }
    prove every end in 0..=size {
      range_list(0, end).sum(at => if covers(runs, at) { f(at) } else { 0 })
        == range_list(0, end).sum(at => if covers(rest, at) { f(at) } else { 0 })
          + range_list(last.first(), max(last.first(), min(end, last.end()))).sum(f)
    }
  }
}

proof fn count_by_runs(runs: [Run], size: Int) {
  require size >= 0, are_apart(runs), every run in runs { run.first() < run.end() <= size }

  claim runs.sum(run => run.to - run.from) == range_list(0, size).count(at => covers(runs, at))
  claim runs.size <= runs.sum(run => run.to - run.from) <= size

  sum_by_runs(runs, size, _ => 1)
}

// A run's borders are at its ends, above it and below it.
proof fn sides_of_run(pixels: [Color], width: Int, start: Int, run: Run) {
  require run.is_whole(pixels, width), starts_row(width, pixels.size)
  require 0 <= start < pixels.size, pixels[start] == pixels[run.first()]

  claim range_list(run.first(), run.end()).sum(at => need_of(pixels, width, at))
    == run.need_at_ends(pixels, width) + run.need_across(pixels, width, start)

  rows_around(width, pixels.size, run.row)
  first = run.first()
  left = if run.from > 0 { side_need(pixels, first, first - 1) } else { 0 }
  right = if run.to < width { side_need(pixels, first, run.end()) } else { 0 }

  prove every end in first + 1..=run.end() {
    range_list(first, end).sum(at => need_of(pixels, width, at))
      == left
        + (if end == run.end() { right } else { 0 })
        + need_along(pixels, start, first - width, end - width)
        + need_along(pixels, start, first + width, end + width)
  }
}

// Runs that cover just an area have its size and its need.
proof fn totals_of_area(pixels: [Color], width: Int, start: Int, runs: [Run]) {
  require 0 <= start < pixels.size, starts_row(width, pixels.size), are_apart(runs)
  require every run in runs {
    run.is_whole(pixels, width) and pixels[run.first()] == pixels[start]
  }

  require every at in 0..pixels.size { covers(runs, at) == are_joined(pixels, width, start, at) }

  claim area_of(pixels, width, start).size == runs.sum(run => run.to - run.from)
  claim area_of(pixels, width, start).sum(at => need_of(pixels, width, at))
    == runs.sum(run => run.need_at_ends(pixels, width))
      + runs.sum(run => run.need_across(pixels, width, start))

  count_by_runs(runs, pixels.size)
  sum_by_runs(runs, pixels.size, at => need_of(pixels, width, at))
  filter_sum(
    range_list(0, pixels.size),
    at => are_joined(pixels, width, start, at),
    at => need_of(pixels, width, at),
  )
  sum_same(
    range_list(0, pixels.size),
    at => if are_joined(pixels, width, start, at) { need_of(pixels, width, at) } else { 0 },
    at => if covers(runs, at) { need_of(pixels, width, at) } else { 0 },
  )
  prove every run in runs {
    range_list(run.first(), run.end()).sum(at => need_of(pixels, width, at))
      == run.need_at_ends(pixels, width) + run.need_across(pixels, width, start)
  } by {
    sides_of_run(pixels, width, start, run)
  }

  sum_same(
    runs,
    run => range_list(run.first(), run.end()).sum(at => need_of(pixels, width, at)),
    run => run.need_at_ends(pixels, width) + run.need_across(pixels, width, start),
  )
}

// Whether the areas seen so far are whole and rightly marked, and have every square before `end`.
spec fn Walk.has_settled(self, is_flat: [Bool], end: Int) -> Bool {
  cuts_no_area(@pixels, @width, @is_seen)
    and is_flat.size == @pixels.size
    and (every at, found in is_flat {
      found == (@is_seen[at] and is_in_flat_area(@pixels, @width, at))
    })
    and every at in 0..end {
      if is_square_corner(@pixels, @width, at) { @is_seen[at] }
    }
}

// The whole run around an unseen pixel of the area is unseen, and in the area.
proof fn run_is_new(walk: Walk, run: Run, inside: Int) {
  require run.is_whole(walk.pixels, walk.width), run.first() <= inside < run.end()
  require not walk.is_seen[inside], are_joined(walk.pixels, walk.width, walk.start, inside)

  claim every at in run.first()..run.end() { are_joined(walk.pixels, walk.width, walk.start, at) }
  claim are_apart(walk.runs + [run])

  (pixels, width) = (walk.pixels, walk.width)
  rows_around(width, pixels.size, run.row)
}

// The pixels above and below a run are in its area if they have its color.
proof fn neighbors_join(pixels: [Color], width: Int, start: Int, run: Run) {
  require pixels.size <= 1 << 48, run.is_whole(pixels, width)
  require every at in run.first()..run.end() { are_joined(pixels, width, start, at) }

  claim pixels.get(start) == pixels[run.first()]
  claim every at in run.first() - width..run.end() - width {
    if pixels.get(at) == pixels[run.first()] { are_joined(pixels, width, start, at) }
  } by {
    area_grows(pixels, width, start, at)
  }

  claim every at in run.first() + width..run.end() + width {
    if pixels.get(at) == pixels[run.first()] { are_joined(pixels, width, start, at) }
  } by {
    area_grows(pixels, width, start, at - width)
  }

  joined_pixels_agree(pixels, width, start, run.first())
}

// Once every run has been followed up and down, the runs cover the whole area.
proof fn walk_is_complete(walk: Walk) {
  spec pixels = walk.pixels
  spec width = walk.width

  require 0 <= walk.start < pixels.size, covers(walk.runs, walk.start)
  require not walk.seen_before[walk.start]
  require every run in walk.runs {
    run.is_followed(pixels, walk.is_seen, -width) and run.is_followed(pixels, walk.is_seen, width)
  }

  claim cuts_no_area(pixels, width, walk.is_seen)
  claim every at in 0..pixels.size {
    covers(walk.runs, at) == are_joined(pixels, width, walk.start, at)
  }

  claim every run in walk.runs { pixels[run.first()] == pixels[walk.start] } by {
    joined_pixels_agree(pixels, width, walk.start, run.first())
  }

  prove every run in walk.runs {
    not is_same_to_right(pixels, width, run.first() - 1)
      and not is_same_to_right(pixels, width, run.end() - 1)
  }

  prove every at in 0..pixels.size {
    if is_same_to_right(pixels, width, at) { covers(walk.runs, at) == covers(walk.runs, at + 1) }
  }

  prove every at in 0..pixels.size {
    if is_same_below(pixels, width, at) and covers(walk.runs, at) { walk.is_seen[at + width] }
  }
}
