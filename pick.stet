// Picks a palette's colors by splitting the most varied group until there's one for each slot.

import ./color { Color, distance }
import ./groups { Group, Swatch, swatches_of }

// Picks from the colors in `counts`, to go beside `reserved`.
pub fn pick_colors(counts: Map<Color, Int>, room: Size, reserved: [Color]) -> List<Color> {
  claim result.size <= room
  claim every color in result { counts.has(color) }

  if room == 0 or counts.is_empty() { return [] }

  var swatches = swatches_of(counts)
  var groups: List<Group> = [Group.of(swatches, 0, swatches.size)]
  while groups.size < room { groups = split_most_varied(groups, edit swatches) else break }

  // Each reserved color may stand in for a group, which frees a slot for one more split.
  stand_ins = reserved.filter(entry => entry.is_visible())
  for _ in stand_ins {
    groups = trade_for_split(groups, stand_ins, edit swatches) else break
  }

  groups.map(group => counts.key_at(group.representative(swatches).id))
}

// Returns the groups with one of them split in two, or none if none can be.
fn split_most_varied(groups: [Group], edit swatches: [Swatch]) -> List<Group>? {
  claim if result is some(more) { more.size == groups.size + 1 }

  at = try groups.find_max_by(group => group.spread())
  if groups[at].spread() == 0 { return none }

  (low, high) = groups[at].split(edit swatches)
  var finer = copy groups
  finer[at] = low
  finer.push(high)
  finer
}

// Makes one more split, and drops the group that a stand-in serves best. Returns none unless the
// split gains more than that loses.
fn trade_for_split(groups: [Group], stand_ins: [Color], edit swatches: [Swatch]) -> List<Group>? {
  claim if result is some(traded) { traded.size == groups.size }

  var finer = try split_most_varied(groups, edit swatches)
  gain = groups.sum(group => group.spread()) - finer.sum(group => group.spread())
  losses = finer.map(group => loss_if_dropped(group, stand_ins))
  at = try losses.find_min_by(loss => loss else Int.max_value())
  if (try losses[at]) >= gain { return none }

  _ = finer.remove(at)
  finer
}

// Returns how much further the group's pixels would be from the best stand-in than from its center,
// or none if no stand-in may serve it.
fn loss_if_dropped(group: Group, stand_ins: [Color]) -> Int? {
  stand_ins
    .filter(entry => entry.is_opaque() or not group.is_opaque())
    .map(entry => group.pixels * distance(entry.point(), group.center))
    .min()
}
