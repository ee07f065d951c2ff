// Picks a palette's colors by splitting the most varied group until there's one for each slot.

part proofs/pick

import ./color { Color, has_opaque, matches_any }
import ./entries { choose_entries }
import ./groups { Group, Swatch, are_pixel_counts, max_pixels, pixels_in, swatches_of }
import ./reserved { ReservedColors }

// Picks from the colors in `counts`, to go beside `reserved`. Those that match a reserved color
// only get the slots that the others leave.
pub fn pick_colors(counts: Map<Color, Int>, room: Size, reserved: [Color]) -> List<Color> {
  proved require are_pixel_counts(counts) and reserved.size + room <= 256

  claim never panics
  claim terminates
  claim result.size == min(room, counts.size) and result.all_distinct(color => color)
  claim every color in result { counts.has(color) }
  claim if room > 0 and has_opaque(counts.keys()) { has_opaque(result) or has_opaque(reserved) }
  claim if result.any(color => matches_any(reserved, color)) {
    every color, _ in counts { matches_any(reserved, color) or result.has(color) }
  }

  if room == 0 { return [] }

  table = ReservedColors.new(reserved, reserved.size)
  var unmatched = swatches_of(counts)
  matched = unmatched.filter(swatch => table.has_match_for(counts.key_at(swatch.id)))
  unmatched.retain(swatch => not table.has_match_for(counts.key_at(swatch.id)))

  first = pick_swatches(unmatched, room, reserved)
  spare = pick_swatches(matched, room - first.size, reserved)
  (first + spare).map(swatch => counts.key_at(swatch.id))
}

fn pick_swatches(take given: List<Swatch>, room: Size, reserved: [Color]) -> List<Swatch> {
  if room == 0 or given.is_empty() { return [] }

  var swatches = given
  var groups: List<Group> = [Group.of(swatches, 0, swatches.size)]
  spec unsorted = swatches
  while groups.size < room {
    // Splitting only reorders the swatches, and no two groups share one.
    invariant are_sound(groups, swatches) and is_permutation(swatches, unsorted)
    invariant 1 <= groups.size <= room and members_in(groups) == swatches.size
    invariant if unsorted.any(swatch => swatch.is_opaque()) { any_has_opaque(groups) }

    groups = split_most_varied(groups, edit swatches) else break
  }

  proof groups_run_out_at_one_color_each(groups, swatches)

  // Each reserved color may stand in for a group, which frees a slot for one more split.
  stand_ins = reserved.filter(entry => entry.is_visible())
  for _ in stand_ins {
    invariant are_sound(groups, swatches) and is_permutation(swatches, unsorted)
    invariant groups.size == min(room, swatches.size)
    invariant if unsorted.any(swatch => swatch.is_opaque()) {
      any_has_opaque(groups) or has_opaque(stand_ins)
    }

    groups = trade_for_split(groups, stand_ins, edit swatches) else break
  }

  choose_entries(groups, swatches, stand_ins.map(entry => entry.point()))
}

// Returns the groups with one of them split in two, or none if none can be.
fn split_most_varied(groups: [Group], edit swatches: [Swatch]) -> List<Group>? {
  proved require are_sound(groups, swatches)

  claim never panics
  claim is_permutation(swatches, old swatches) and are_sound(groups, swatches)
  claim if result is some(more) { more.size == groups.size + 1 and are_sound(more, swatches) }
  claim if result is some(more) { members_in(more) == members_in(groups) }
  claim if result is some(more) and any_has_opaque(groups) { any_has_opaque(more) }
  claim if result is none {
    every group in groups { group.spread() == 0 }
  }

  at = try groups.find_max_by(group => group.spread())
  if groups[at].spread() == 0 { return none }

  (low, high) = groups[at].split(edit swatches)
  proof split_keeps_others(groups, at, old swatches, swatches)
  var finer = copy groups
  finer[at] = low
  finer.push(high)
  finer
}

// Makes one more split, and drops the group that a stand-in serves best. Returns none unless the
// split gains more than that loses.
fn trade_for_split(groups: [Group], stand_ins: [Color], edit swatches: [Swatch]) -> List<Group>? {
  proved require are_sound(groups, swatches) and groups.size <= 256

  claim never panics
  claim is_permutation(swatches, old swatches) and are_sound(groups, swatches)
  claim if result is some(traded) { traded.size == groups.size and are_sound(traded, swatches) }
  claim if result is some(traded) and any_has_opaque(groups) {
    any_has_opaque(traded) or has_opaque(stand_ins)
  }

  var finer = try split_most_varied(groups, edit swatches)
  gain = total_spread(groups) - total_spread(finer)
  losses = finer.map(group => loss_if_dropped(group, stand_ins))
  at = try losses.find_min_by(loss => loss else i128.max_value())
  if (try losses[at]) >= gain { return none }

  _ = finer.remove(at)
  finer
}

fn total_spread(groups: [Group]) -> i128 {
  claim never panics
  claim 0 <= result <= groups.size * (1 << 70)

  var total = i128(0)
  for at, group in groups {
    invariant 0 <= total <= at * (1 << 70)

    total += group.spread()
  }

  total
}

// Returns how much further the group's pixels would be from the best stand-in than from its center,
// or none if no stand-in may serve it.
fn loss_if_dropped(group: Group, stand_ins: [Color]) -> i128? {
  claim if result is not none and group.has_opaque() { has_opaque(stand_ins) }

  stand_ins
    .filter(entry => entry.is_opaque() or not group.has_opaque())
    .map(entry => group.loss_at(entry.point()))
    .min()
}
