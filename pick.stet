// Picks a palette's colors by splitting the most varied group until there's one for each slot.

part proofs/pick

import ./color { Color, Point, distance, has_opaque, is_opaque_point, matches_any }
import ./entries { choose_entries }
import ./groups {
  Group, Swatch, are_pixel_counts, are_sound, error_limit, max_pixels, pixels_in, swatches_of,
}
import ./reserved { ReservedColors }

// How much more error a group's pixels have without a slot. That's one error for going to a
// stand-in, and maybe another for its opaque pixels.
const max_loss = 2 * error_limit
type Loss = i128 where 0 <= it <= max_loss

// Picks from the colors in `counts`, to go beside `reserved`. Those that match a reserved color
// only get the slots that the others leave.
pub fn pick_colors(counts: Map<Color, Int>, room: Size, reserved: [Color]) -> List<Color> {
  proved require are_pixel_counts(counts) and reserved.size + room <= 256

  claim never panics
  claim terminates
  claim result.size == min(room, counts.size) and result.all_distinct(color => color)
  claim every color in result { counts.has(color) }
  claim if room > 0 and has_opaque(counts.keys()) { has_opaque(result) or has_opaque(reserved) }
  claim if result.any(color => matches_any(reserved, color)) {
    every color, _ in counts { matches_any(reserved, color) or result.has(color) }
  }

  if room == 0 { return [] }

  (unmatched, matched) = part_by_match(counts, reserved)
  first = pick_swatches(unmatched, room, reserved)
  spare = pick_swatches(matched, room - first.size, reserved)
  (first + spare).map(swatch => swatch.color())
}

// Returns the swatches of the colors that match no reserved one, and then those of the rest.
fn part_by_match(counts: Map<Color, Int>, reserved: [Color]) -> (List<Swatch>, List<Swatch>) {
  proved require are_pixel_counts(counts) and reserved.size <= 256

  claim never panics
  claim result.0.size + result.1.size == counts.size
  claim are_swatches_of(result.0, counts, reserved, false)
  claim are_swatches_of(result.1, counts, reserved, true)

  table = ReservedColors.new(reserved, reserved.size)
  var swatches = swatches_of(counts)
  spec all = swatches
  matched = swatches.filter(swatch => table.has_match_for(swatch.color()))
  if not matched.is_empty() {
    swatches.retain(swatch => not table.has_match_for(swatch.color()))
  }

  // The table agrees with the rule.
  proof filter_same(
    all,
    swatch => table.has_match_for(swatch.color()),
    swatch => matches_any(reserved, swatch.color()),
  )
  proof filter_same(
    all,
    swatch => not table.has_match_for(swatch.color()),
    swatch => not matches_any(reserved, swatch.color()),
  )
  proof parting_keeps_swatches(all, counts, reserved)
  (swatches, matched)
}

fn pick_swatches(take given: List<Swatch>, room: Size, reserved: [Color]) -> List<Swatch> {
  proved require pixels_in(given) <= max_pixels and given.all_distinct(swatch => swatch.point)
  proved require reserved.size + room <= 256

  claim never panics
  claim terminates
  claim result.size == min(room, given.size) and result.all_distinct(swatch => swatch.point)
  claim every swatch in result { given.has(swatch) }
  claim given.size > room or every swatch in given { result.has(swatch) }
  claim if room > 0 and given.any(swatch => swatch.is_opaque()) {
    result.any(swatch => swatch.is_opaque()) or has_opaque(reserved)
  }

  if room == 0 or given.is_empty() { return [] }

  var swatches = given
  var groups: List<Group> = [Group.of(swatches, 0, swatches.size)]
  spec unsorted = swatches
  while groups.size < room {
    // Splitting only reorders the swatches, and no two groups share one.
    invariant are_sound(groups, swatches) and is_permutation(swatches, unsorted)
    invariant 1 <= groups.size <= room and members_in(groups) == swatches.size

    groups = split_most_varied(groups, edit swatches) else break
  }

  proof groups_run_out_at_one_color_each(groups, swatches)

  stand_ins = reserved.filter(entry => entry.is_visible()).map(entry => entry.point())
  if not stand_ins.is_empty() { groups = trade_slots(groups, stand_ins, edit swatches) }
  entries = choose_entries(groups, swatches, stand_ins)

  // With as many entries as swatches, none is left out.
  proof pigeonhole(entries, swatch => swatch, unsorted)
  entries
}

// Returns the groups with one of them split in two, or none if none can be.
fn split_most_varied(groups: [Group], edit swatches: [Swatch]) -> List<Group>? {
  proved require are_sound(groups, swatches)

  claim never panics
  claim is_permutation(swatches, old swatches) and are_sound(groups, swatches)
  claim if result is some(more) { more.size == groups.size + 1 and are_sound(more, swatches) }
  claim if result is some(more) { members_in(more) == members_in(groups) }
  claim if result is none {
    every group in groups { group.spread() == 0 }
  }

  at = try groups.find_max_by(group => group.spread())
  if groups[at].spread() == 0 { return none }

  (low, high) = groups[at].split(edit swatches)
  proof split_keeps_others(groups, at, old swatches, swatches)
  var finer = copy groups
  finer[at] = low
  finer.push(high)
  finer
}

// Goes on splitting, while the groups that lose least by it give up their slots and go to
// stand-ins. Returns those that had the slots when the error was least.
//
// A group that has no slot can still be split, since a bright color may be hidden in it. And a
// split that doesn't pay is still made, since the next may part the near copies of two stand-ins.
fn trade_slots(given: [Group], stand_ins: [Point], edit swatches: [Swatch]) -> List<Group> {
  proved require are_sound(given, swatches) and 1 <= given.size <= 256 and stand_ins.size <= 256

  claim never panics
  claim is_permutation(swatches, old swatches)
  claim result.size == given.size and are_sound(result, swatches)

  // The first `slots` groups have one each, and no later group has a greater loss than theirs.
  slots = given.size
  var groups = copy given, losses = given.map(group => loss_without_slot(group, stand_ins))
  var best = copy given, gain = i128(0), best_net_gain = i128(0)

  // With many stand-ins, a photo's colors would otherwise be gone through again and again.
  var work_left = 4 * max(given.sum(group => i128(group.pixels)), 256)

  // It takes a split for each stand-in to part its near copies from the rest. The others are spare.
  for round in 0..2 * stand_ins.size {
    invariant are_sound(groups, swatches) and are_sound(best, swatches) and are_nested(groups, best)
    invariant is_permutation(swatches, old swatches)
    invariant groups.size == slots + round and losses.size == groups.size and best.size == slots
    invariant -round * max_loss <= gain <= round * max_loss

    at = next_to_split(groups, losses, slots) else break
    work_left -= groups[at].to - groups[at].from
    if work_left < 0 { break }

    spec before = swatches
    (low, high) = groups[at].split(edit swatches)
    proof split_keeps_others(groups, at, before, swatches)
    proof split_keeps_coarser(best, groups[at], before, swatches)
    gain += groups[at].spread() - low.spread() - high.spread()
    groups[at] = low
    groups.push(high)
    losses[at] = loss_without_slot(low, stand_ins)
    losses.push(loss_without_slot(high, stand_ins))

    // Each half may be in the wrong part of the list.
    for _ in 0..2 { pass_on_a_slot(edit groups, edit losses, slots) }

    net_gain = gain - total_loss(losses[slots..])
    if net_gain > best_net_gain {
      best = copy groups[..slots]
      best_net_gain = net_gain
    }
  }

  best
}

// Takes a slot from the group that loses least, if one that has none loses more.
fn pass_on_a_slot(edit groups: [Group], edit losses: [Loss], slots: Size) {
  proved require 0 < slots < groups.size and losses.size == groups.size

  claim never panics
  claim is_permutation(groups, old groups)

  loser = losses[..slots].find_min_by(loss => loss) else panic("there's a slot")
  winner = slots + (losses[slots..].find_max_by(loss => loss) else panic("a group has none"))
  if losses[winner] <= losses[loser] { return }

  // The others keep their order, and the winner gets the last slot.
  for place in loser..slots {
    next = if place + 1 < slots { place + 1 } else { winner }
    groups.swap(place, next)
    losses.swap(place, next)
  }
}

fn total_loss(losses: [Loss]) -> i128 {
  claim never panics
  claim 0 <= result <= losses.size * max_loss

  var total = i128(0)
  for at, loss in losses {
    invariant 0 <= total <= at * max_loss

    total += loss
  }

  total
}

// Returns the most varied group that has a slot, or has enough error for a part of it to win one.
fn next_to_split(groups: [Group], losses: [Loss], slots: Size) -> Size? {
  proved require slots <= groups.size and losses.size == groups.size

  claim never panics
  claim if result is some(at) { at < groups.size and groups[at].spread() > 0 }

  price = try losses[..slots].min()
  var found: Size? = none, most = i128(0)
  for at, group in groups {
    spread = group.spread()
    if spread > most and spread + losses[at] > price { (found, most) = (at, spread) }
  }

  found
}

// Returns how much further the group's pixels would be from the best stand-in than from its center.
// Opaque pixels can't have one that isn't opaque, and might have to go any distance for another.
fn loss_without_slot(group: Group, stand_ins: [Point]) -> Loss {
  claim never panics

  penalty = i128(group.opaque_pixels) * distance([0, 0, 0, 255], [255; 4])
  var least = max_loss
  for point in stand_ins {
    least = min(least, group.loss_at(point) + if is_opaque_point(point) { 0 } else { penalty })
  }

  least
}
