// A slow, plain version of how colors are picked. It works on lists of pixels, so it has no counts
// or running sums, and it shares no code with pick.stet, groups.stet or entries.stet.

import ./color { Color }
import ./plain_match { plain_match }
import ./samples { black, white }

// Returns each list of colors that may be picked. There are several if two members of a group
// tie. Returns none if two cuts tie, since rounding then decides between them.
pub fn plain_picks(pixels: [Color], room: Int, reserved: [Color]) -> List<List<Color>>? {
  // Any opaque pixel will have an opaque entry, which black stands for here.
  wanted = pixels.filter(pixel => pixel.alpha > 0 and not reserved.has(pixel))
  matched =
    wanted.filter(pixel => plain_match(reserved + [black], reserved.size, pixel) is not none)
  unmatched = wanted.filter(pixel => not matched.has(pixel))

  first_room = min(room, Set.of(unmatched).size)
  firsts = try picks_among(unmatched, first_room, reserved)
  spares = try picks_among(matched, room - first_room, reserved)
  firsts.flat_map(first => spares.map(spare => first + spare))
}

fn picks_among(pixels: [Color], room: Int, reserved: [Color]) -> List<List<Color>>? {
  if room == 0 { return [[]] }

  var groups: List<List<Color>> = [pixels]
  while groups.size < room {
    at = groups.find_max_by(group => spread(group)) else panic("there's a group")
    groups = try with_split(groups, at)
  }

  stand_ins = reserved.filter(entry => entry.alpha > 0)
  if not stand_ins.is_empty() { groups = try traded(groups, stand_ins) }

  var picks = List<List<Color>>()
  for entries in every_choice(groups.map(group => nearest_members(group, group))) {
    slots = List
      .filled_by(groups.size, slot => slot)
      .filter(slot => has_opaque(groups[slot]) and entries[slot].alpha < 255)
    rivals = slots.map(slot => nearest_members(opaque_of(groups[slot]), groups[slot]))
    for chosen in every_choice(rivals) {
      offers = List
        .filled_by(slots.size, at => (slots[at], chosen[at]))
        .sorted_by(((slot, color)) => {
          loss_at(groups[slot], color) - loss_at(groups[slot], entries[slot])
        })

      if has_opaque(stand_ins + entries) or not has_opaque(pixels) {
        picks.push(with_offers(groups, entries, offers, stand_ins))
        continue
      }

      for needed in if offers.is_empty() { commonest(opaque_of(pixels)) } else { [offers[0].1] } {
        picks.push(
          with_offers(groups, with_entry(groups, entries, needed, stand_ins), offers, stand_ins)
        )
      }
    }
  }

  picks
}

// Makes two more splits for each stand-in. Returns the groups that had slots at the least error.
fn traded(first: [List<Color>], stand_ins: [Color]) -> List<List<Color>>? {
  room = first.size
  var groups = copy first, stages: List<List<List<Color>>> = [copy first]
  var colors_split = 0
  for _ in 0..2 * stand_ins.size {
    price = try groups[..room].map(group => loss(group, stand_ins)).min()
    promises = groups.map(group => {
      if spread(group) + loss(group, stand_ins) > price { spread(group) } else { 0 }
    })

    at = try promises.find_max_by(promise => promise)
    if promises[at] == 0 { break }

    colors_split += Set.of(groups[at]).size
    if colors_split > 4 * max(first.sum(group => group.size), 256) { break }

    groups = try with_split(groups, at)
    loop {
      losses = groups.map(group => loss(group, stand_ins))
      loser = try losses[..room].find_min_by(each => each)
      winner = room + (try losses[room..].find_max_by(each => each))
      if losses[winner] <= losses[loser] { break }

      groups.swap(loser, winner)
      groups.insert(room - 1, groups.remove(loser))
    }

    stages.push(groups)
  }

  best = try stages.min_by(stage => {
    stage.sum(group => spread(group)) + stage[room..].sum(group => loss(group, stand_ins))
  })

  copy best[..room]
}

fn every_choice(options: [List<Color>]) -> List<List<Color>> {
  var choices: List<List<Color>> = [[]]
  for colors in options {
    choices = choices.flat_map(start => colors.map(color => start + [color]))
  }

  choices
}

// Each offer is a slot whose entry isn't opaque, and the opaque color that could stand for its
// group.
fn with_offers(
  groups: [List<Color>],
  first: [Color],
  offers: [(Int, Color)],
  stand_ins: [Color],
) -> List<Color> {
  var entries = copy first
  for (slot, color) in offers {
    (group, own) = (groups[slot], entries[slot])
    fallback =
      opaque_of(stand_ins + entries).min_by(entry => gap(entry, color)) else panic("one is")
    gained = opaque_of(group).sum(pixel => gap(pixel, fallback) - gap(pixel, color))
    lost = group
      .filter(pixel => pixel.alpha < 255)
      .map(pixel => (pixel.alpha, gap(pixel, color) - gap(pixel, own)))
    weighted = lost.sum(((alpha, each)) => if alpha < 240 { each } else { 16 * each })
    unweighted = lost.sum(((_, each)) => each)
    is_outvoted = gained <= weighted or (unweighted > 0 and unweighted > gained)
    if own.alpha < 255 and not entries.has(color) and not is_outvoted { entries[slot] = color }
  }

  entries
}

// Puts `color` in the slot that's least missed.
fn with_entry(
  groups: [List<Color>],
  entries: [Color],
  color: Color,
  stand_ins: [Color],
) -> List<Color> {
  losses = List.filled_by(entries.size, slot => {
    others = stand_ins + [color] + entries[..slot] + entries[slot + 1..]
    next_best = others.map(other => loss_at(groups[slot], other)).min() else panic("there's one")
    next_best - loss_at(groups[slot], entries[slot])
  })

  at = losses.find_min_by(each => each) else panic("there's a slot")
  entries[..at] + [color] + entries[at + 1..]
}

fn commonest(pixels: [Color]) -> List<Color> {
  most = pixels.map(color => pixels.count(each => each == color)).max()
  Set.of(pixels).keys().filter(color => pixels.count(each => each == color) == most)
}

fn level(color: Color, channel: Int) -> Int {
  [color.red, color.green, color.blue, color.alpha][channel]
}

fn gap_in(channel: Int, a: Int, b: Int) -> Int { [3, 4, 2, 9][channel] * (a - b) * (a - b) }

fn gap(a: Color, b: Color) -> Int {
  [0, 1, 2, 3].sum(channel => gap_in(channel, level(a, channel), level(b, channel)))
}

fn opaque_of(colors: [Color]) -> List<Color> { colors.filter(color => color.alpha == 255) }

fn has_opaque(group: [Color]) -> Bool { group.any(pixel => pixel.alpha == 255) }

fn center(group: [Color], channel: Int) -> Int {
  (2 * group.sum(pixel => level(pixel, channel)) + group.size) / (2 * group.size)
}

fn distance_to_center(color: Color, group: [Color]) -> Int {
  [0, 1, 2, 3].sum(channel => gap_in(channel, level(color, channel), center(group, channel)))
}

fn loss_at(group: [Color], entry: Color) -> Int { group.size * distance_to_center(entry, group) }

fn spread_in(group: [Color], channel: Int) -> Int {
  middle = center(group, channel)
  group.sum(pixel => gap_in(channel, level(pixel, channel), middle))
}

fn spread(group: [Color]) -> Int { [0, 1, 2, 3].sum(channel => spread_in(group, channel)) }

fn with_split(groups: [List<Color>], at: Int) -> List<List<Color>>? {
  group = groups[at]
  channel = [0, 1, 2, 3].find_max_by(each => spread_in(group, each)) else panic("there's a channel")
  cut = try only_best_cut(group.map(pixel => level(pixel, channel)))

  var finer = copy groups
  finer[at] = group.filter(pixel => level(pixel, channel) <= cut)
  finer.push(group.filter(pixel => level(pixel, channel) > cut))
  finer
}

// Tries every cut, and returns the one that leaves less spread than any other.
fn only_best_cut(levels: [Int]) -> Int? {
  cuts = Set.of(levels).keys().filter(cut => levels.any(each => each > cut))
  if cuts.is_empty() { panic("the group has two colors") }

  left = cuts.map(cut => spread_left(levels, cut))
  at = try left.find_where(a => left.count(b => b.0 * a.1 <= a.0 * b.1) == 1)
  cuts[at]
}

// The squared distances of both halves from their own means, as a numerator and a denominator.
fn spread_left(levels: [Int], cut: Int) -> (Int, Int) {
  (low, high) = (levels.filter(each => each <= cut), levels.filter(each => each > cut))
  (size_times_spread(low) * high.size + size_times_spread(high) * low.size, low.size * high.size)
}

fn size_times_spread(levels: [Int]) -> Int {
  levels.size * levels.sum(each => each * each) - levels.sum() * levels.sum()
}

fn loss(group: [Color], stand_ins: [Color]) -> Int {
  losses = stand_ins.map(entry => {
    strays = if entry.alpha == 255 { 0 } else { opaque_of(group).size }
    loss_at(group, entry) + strays * gap(black, white)
  })

  losses.min() else panic("there's a stand-in")
}

fn nearest_members(members: [Color], group: [Color]) -> List<Color> {
  allowed = Set.of(members).keys()
  least = allowed.map(color => distance_to_center(color, group)).min()
  allowed.filter(color => distance_to_center(color, group) == least)
}
