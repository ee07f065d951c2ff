// A slow, plain version of how colors are picked. It works on lists of pixels, so it has no counts
// or running sums, and it shares no code with pick.stet or groups.stet.

import ./color { Color }

// For each slot that's left to pick, returns the colors that may fill it. There are several if they
// tie. Returns none if two cuts tie, since rounding then decides between them.
pub fn plain_picks(pixels: [Color], room: Int, reserved: [Color]) -> List<List<Color>>? {
  if room == 0 { return [] }

  var groups: List<List<Color>> = [
    pixels.filter(pixel => pixel.alpha > 0 and not reserved.has(pixel)),
  ]
  while groups.size < room { groups = try with_one_split(groups) }

  stand_ins = reserved.filter(entry => entry.alpha > 0)
  for _ in stand_ins {
    if groups.all(group => spread(group) == 0) { break }

    var finer = try with_one_split(groups)
    gain = groups.sum(group => spread(group)) - finer.sum(group => spread(group))
    at = try finer.find_min_by(group => loss(group, stand_ins))
    if loss(finer[at], stand_ins) >= gain { break }

    _ = finer.remove(at)
    groups = finer
  }

  groups.map(group => nearest_members(group))
}

fn level(color: Color, channel: Int) -> Int {
  [color.red, color.green, color.blue, color.alpha][channel]
}

fn gap_in(channel: Int, a: Int, b: Int) -> Int { [3, 4, 2, 9][channel] * (a - b) * (a - b) }

fn has_opaque(group: [Color]) -> Bool { group.any(pixel => pixel.alpha == 255) }

fn center(group: [Color], channel: Int) -> Int {
  if channel == 3 and has_opaque(group) { return 255 }
  (2 * group.sum(pixel => level(pixel, channel)) + group.size) / (2 * group.size)
}

fn distance_to_center(color: Color, group: [Color]) -> Int {
  [0, 1, 2, 3].sum(channel => gap_in(channel, level(color, channel), center(group, channel)))
}

fn spread_in(group: [Color], channel: Int) -> Int {
  middle = center(group, channel)
  group.sum(pixel => gap_in(channel, level(pixel, channel), middle))
}

fn spread(group: [Color]) -> Int { [0, 1, 2, 3].sum(channel => spread_in(group, channel)) }

fn with_one_split(groups: [List<Color>]) -> List<List<Color>>? {
  at = groups.find_max_by(group => spread(group)) else panic("there's a group")
  group = groups[at]
  channel = [0, 1, 2, 3].find_max_by(each => spread_in(group, each)) else panic("there's a channel")
  cut = try only_best_cut(group.map(pixel => level(pixel, channel)))

  var finer = copy groups
  finer[at] = group.filter(pixel => level(pixel, channel) <= cut)
  finer.push(group.filter(pixel => level(pixel, channel) > cut))
  finer
}

// Tries every cut, and returns the one that leaves less spread than any other.
fn only_best_cut(levels: [Int]) -> Int? {
  cuts = Set.of(levels).keys().filter(cut => levels.any(each => each > cut))
  if cuts.is_empty() { panic("the group has two colors") }

  left = cuts.map(cut => spread_left(levels, cut))
  at = try left.find_where(a => left.count(b => b.0 * a.1 <= a.0 * b.1) == 1)
  cuts[at]
}

// The squared distances of both halves from their own means, as a numerator and a denominator.
fn spread_left(levels: [Int], cut: Int) -> (Int, Int) {
  (low, high) = (levels.filter(each => each <= cut), levels.filter(each => each > cut))
  (size_times_spread(low) * high.size + size_times_spread(high) * low.size, low.size * high.size)
}

fn size_times_spread(levels: [Int]) -> Int {
  levels.size * levels.sum(each => each * each) - levels.sum() * levels.sum()
}

fn may_serve(color: Color, group: [Color]) -> Bool { color.alpha == 255 or not has_opaque(group) }

fn loss(group: [Color], stand_ins: [Color]) -> Int {
  allowed = stand_ins.filter(entry => may_serve(entry, group))
  allowed.map(entry => group.size * distance_to_center(entry, group)).min() else Int.max_value()
}

fn nearest_members(group: [Color]) -> List<Color> {
  allowed = Set.of(group).keys().filter(color => may_serve(color, group))
  least = allowed.map(color => distance_to_center(color, group)).min()
  allowed.filter(color => distance_to_center(color, group) == least)
}
