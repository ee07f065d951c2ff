// Picks a palette's colors by splitting the most varied group until there's one for each slot.

part proofs/pick

import ./color { Color, distance, has_opaque }
import ./groups { Group, Swatch, are_pixel_counts, max_pixels, pixels_in, swatches_of }

// Picks from the colors in `counts`, to go beside `reserved`.
pub fn pick_colors(counts: Map<Color, Int>, room: Size, reserved: [Color]) -> List<Color> {
  proved require are_pixel_counts(counts) and room <= 256

  claim never panics
  claim terminates
  claim result.size <= room
  claim every color in result { counts.has(color) }

  if room == 0 or counts.is_empty() { return [] }

  var swatches = swatches_of(counts)
  var groups: List<Group> = [Group.of(swatches, 0, swatches.size)]
  spec unsorted = swatches
  while groups.size < room {
    invariant are_sound(groups, swatches) and is_permutation(swatches, unsorted)

    groups = split_most_varied(groups, edit swatches) else break
  }

  // Each reserved color may stand in for a group, which frees a slot for one more split.
  stand_ins = reserved.filter(entry => entry.is_visible())
  for _ in stand_ins {
    invariant are_sound(groups, swatches) and is_permutation(swatches, unsorted)

    groups = trade_for_split(groups, stand_ins, edit swatches) else break
  }

  groups.map(group => counts.key_at(group.representative(swatches).id))
}

// Returns the groups with one of them split in two, or none if none can be.
fn split_most_varied(groups: [Group], edit swatches: [Swatch]) -> List<Group>? {
  proved require are_sound(groups, swatches)

  claim never panics
  claim is_permutation(swatches, old swatches) and are_sound(groups, swatches)
  claim if result is some(more) { more.size == groups.size + 1 and are_sound(more, swatches) }

  at = try groups.find_max_by(group => group.spread())
  if groups[at].spread() == 0 { return none }

  (low, high) = groups[at].split(edit swatches)
  proof split_keeps_others(groups, at, old swatches, swatches)
  var finer = copy groups
  finer[at] = low
  finer.push(high)
  finer
}

// Makes one more split, and drops the group that a stand-in serves best. Returns none unless the
// split gains more than that loses.
fn trade_for_split(groups: [Group], stand_ins: [Color], edit swatches: [Swatch]) -> List<Group>? {
  proved require are_sound(groups, swatches) and groups.size <= 256

  claim never panics
  claim is_permutation(swatches, old swatches) and are_sound(groups, swatches)
  claim if result is some(traded) { traded.size == groups.size and are_sound(traded, swatches) }

  var finer = try split_most_varied(groups, edit swatches)
  gain = total_spread(groups) - total_spread(finer)
  losses = finer.map(group => loss_if_dropped(group, stand_ins))
  at = try losses.find_min_by(loss => loss else i128.max_value())
  if (try losses[at]) >= gain { return none }

  _ = finer.remove(at)
  finer
}

fn total_spread(groups: [Group]) -> i128 {
  claim never panics
  claim 0 <= result <= groups.size * (1 << 70)

  var total = i128(0)
  for at, group in groups {
    invariant 0 <= total <= at * (1 << 70)

    total += group.spread()
  }

  total
}

// Returns how much further the group's pixels would be from the best stand-in than from its center,
// or none if no stand-in may serve it.
fn loss_if_dropped(group: Group, stand_ins: [Color]) -> i128? {
  stand_ins
    .filter(entry => entry.is_opaque() or not group.is_opaque())
    .map(entry => i128(group.pixels) * distance(entry.point(), group.center))
    .min()
}
