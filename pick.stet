// Picks a palette's colors, for an image that has too many.
//
// The colors that match a reserved one are set aside, and only get the slots that the others leave.
// Each of those two lots is picked from in three steps:
// 1. The most varied group is split until there's one for each slot.
// 2. Slots are traded. A group that a reserved color can stand in for gives up its slot, if
//    splitting another gains more.
// 3. entries.stet chooses the color that stands for each group.

part proofs/pick

import ./color { Color, Point, distance, has_opaque, is_opaque_point, matches_any }
import ./entries { choose_entries }
import ./groups {
  Group, Swatch, are_pixel_counts, are_sound, error_limit, max_pixels, pixels_in, swatches_of,
}
import ./reserved { ReservedColors }

// Picks from the colors in `counts`, to go beside `reserved`. Those that match a reserved color
// only get the slots that the others leave.
pub fn pick_colors(counts: Map<Color, Int>, room: Size, reserved: [Color]) -> List<Color> {
  proved require are_pixel_counts(counts) and reserved.size + room <= 256

  claim never panics
  claim terminates
  claim result.size == min(room, counts.size) and result.all_distinct(color => color)
  claim every color in result { counts.has(color) }
  claim if room > 0 and has_opaque(counts.keys()) { has_opaque(result) or has_opaque(reserved) }
  claim if result.any(color => matches_any(reserved, color)) {
    every color, _ in counts { matches_any(reserved, color) or result.has(color) }
  }

  if room == 0 { return [] }

  (unmatched, matched) = part_by_match(counts, reserved)
  first = pick_swatches(unmatched, room, reserved)
  spare = pick_swatches(matched, room - first.size, reserved)
  (first + spare).map(swatch => swatch.color())
}

// Returns the swatches of the colors that match no reserved one, and then those of the rest.
fn part_by_match(counts: Map<Color, Int>, reserved: [Color]) -> (List<Swatch>, List<Swatch>) {
  proved require are_pixel_counts(counts) and reserved.size <= 256

  claim never panics
  claim result.0.size + result.1.size == counts.size
  claim are_swatches_of(result.0, counts, reserved, false)
  claim are_swatches_of(result.1, counts, reserved, true)

  table = ReservedColors.new(reserved, reserved.size)
  var swatches = swatches_of(counts)
  spec all = swatches
  matched = swatches.filter(swatch => table.has_match_for(swatch.color()))
  if not matched.is_empty() {
    swatches.retain(swatch => not table.has_match_for(swatch.color()))
  }

  // The table agrees with the rule.
  proof filter_same(
    all,
    swatch => table.has_match_for(swatch.color()),
    swatch => matches_any(reserved, swatch.color()),
  )
  proof filter_same(
    all,
    swatch => not table.has_match_for(swatch.color()),
    swatch => not matches_any(reserved, swatch.color()),
  )
  proof parting_keeps_swatches(all, counts, reserved)
  (swatches, matched)
}

fn pick_swatches(take given: List<Swatch>, room: Size, reserved: [Color]) -> List<Swatch> {
  proved require pixels_in(given) <= max_pixels and given.all_distinct(swatch => swatch.point)
  proved require reserved.size + room <= 256

  claim never panics
  claim terminates
  claim result.size == min(room, given.size) and result.all_distinct(swatch => swatch.point)
  claim every swatch in result { given.has(swatch) }
  claim given.size > room or every swatch in given { result.has(swatch) }
  claim if room > 0 and given.any(swatch => swatch.is_opaque()) {
    result.any(swatch => swatch.is_opaque()) or has_opaque(reserved)
  }

  if room == 0 or given.is_empty() { return [] }

  var swatches = given
  var groups: List<Group> = [Group.of(swatches, 0, swatches.size)]
  spec unsorted = swatches
  while groups.size < room {
    // Splitting only reorders the swatches, and no two groups share one.
    invariant are_sound(groups, swatches) and is_permutation(swatches, unsorted)
    invariant 1 <= groups.size <= room and members_in(groups) == swatches.size

    groups = split_most_varied(groups, edit swatches) else break
  }

  proof groups_run_out_at_one_color_each(groups, swatches)

  stand_ins = reserved.filter(entry => entry.is_visible()).map(entry => entry.point())
  if not stand_ins.is_empty() { groups = trade_slots(groups, stand_ins, edit swatches) }
  entries = choose_entries(groups, swatches, stand_ins)

  // With as many entries as swatches, none is left out.
  proof pigeonhole(entries, swatch => swatch, unsorted)
  entries
}

// Returns the groups with one of them split in two, or none if none can be.
fn split_most_varied(groups: [Group], edit swatches: [Swatch]) -> List<Group>? {
  proved require are_sound(groups, swatches)

  claim never panics
  claim is_permutation(swatches, old swatches) and are_sound(groups, swatches)
  claim if result is some(more) { more.size == groups.size + 1 and are_sound(more, swatches) }
  claim if result is some(more) { members_in(more) == members_in(groups) }
  claim if result is none {
    every group in groups { group.spread() == 0 }
  }

  at = try groups.find_max_by(group => group.spread())
  if groups[at].spread() == 0 { return none }

  (low, high) = groups[at].split(edit swatches)
  proof split_keeps_others(groups, at, old swatches, swatches)
  var finer = copy groups
  finer[at] = low
  finer.push(high)
  finer
}

// How much more error a group's pixels have without a slot. That's one error for going to a
// stand-in, and maybe another for its opaque pixels.
const max_loss = 2 * error_limit
type Loss = i128 where 0 <= it <= max_loss

// A group that's in the running for a slot.
data Contender { group: Group, loss: Loss }

fn Contender.new(group: Group, stand_ins: [Point]) -> Contender {
  claim never panics
  claim terminates
  claim result.group == group

  Contender { group, loss: loss_without_slot(group, stand_ins) }
}

fn groups_of(contenders: [Contender]) -> List<Group> { contenders.map(each => each.group) }

// Trading may go through this many colors for each pixel. That keeps its time near to that of the
// other steps, where many stand-ins would have it go through a photo's colors again and again.
const work_per_pixel = 4

// A smaller picture gets as much work as one of this many pixels, which takes no time to speak of.
const least_pixels_for_work = 256

// Goes on splitting, while the groups that lose least by it give up their slots and go to
// stand-ins. Returns those that had the slots when the error was least.
//
// A group that has no slot can still be split, since a bright color may be hidden in it. And a
// split that doesn't pay is still made, since the next may part the near copies of two stand-ins.
fn trade_slots(given: [Group], stand_ins: [Point], edit swatches: [Swatch]) -> List<Group> {
  proved require are_sound(given, swatches) and 1 <= given.size <= 256 and stand_ins.size <= 256

  claim never panics
  claim is_permutation(swatches, old swatches)
  claim result.size == given.size and are_sound(result, swatches)

  // The first `slots` contenders have one each, and no later one has a greater loss than theirs.
  slots = given.size
  var contenders = List<Contender>()
  for at, group in given {
    invariant groups_of(contenders) == given[..at]

    contenders.push(Contender.new(group, stand_ins))
  }

  var best = copy given, gain = i128(0), best_net_gain = i128(0)
  pixels = given.sum(group => i128(group.pixels))
  var work_left = work_per_pixel * max(pixels, least_pixels_for_work)

  // It takes a split for each stand-in to part its near copies from the rest. The others are spare.
  for round in 0..2 * stand_ins.size {
    invariant are_sound(groups_of(contenders), swatches) and are_sound(best, swatches)
    invariant are_nested(groups_of(contenders), best) and is_permutation(swatches, old swatches)
    invariant contenders.size == slots + round and best.size == slots
    invariant -round * max_loss <= gain <= round * max_loss

    at = next_to_split(contenders, slots) else break
    whole = contenders[at].group
    work_left -= whole.to - whole.from
    if work_left < 0 { break }

    spec before = swatches
    (low, high) = whole.split(edit swatches)
    proof split_keeps_others(groups_of(contenders), at, before, swatches)
    proof split_keeps_coarser(best, whole, before, swatches)
    gain += whole.spread() - low.spread() - high.spread()
    contenders[at] = Contender.new(low, stand_ins)
    contenders.push(Contender.new(high, stand_ins))

    // Each half may be in the wrong part of the list.
    for _ in 0..2 {
      if not pass_on_a_slot(edit contenders, slots) { break }
    }

    net_gain = gain - total_loss(contenders[slots..])
    if net_gain > best_net_gain {
      best = groups_of(contenders[..slots])
      best_net_gain = net_gain
    }
  }

  best
}

// Takes a slot from the group that loses least, if one that has none loses more. Returns whether it
// did.
fn pass_on_a_slot(edit contenders: [Contender], slots: Size) -> Bool {
  proved require 0 < slots < contenders.size

  claim never panics
  claim is_permutation(contenders, old contenders)
  claim is_permutation(groups_of(contenders), groups_of(old contenders))

  loser = contenders[..slots].find_min_by(each => each.loss) else panic("there's a slot")
  winner = slots + (contenders[slots..].find_max_by(each => each.loss) else panic("one has none"))
  if contenders[winner].loss <= contenders[loser].loss { return false }

  // The others keep their order, and the winner gets the last slot.
  for place in loser..slots {
    contenders.swap(place, if place + 1 < slots { place + 1 } else { winner })
  }

  true
}

fn total_loss(contenders: [Contender]) -> i128 {
  claim never panics
  claim 0 <= result <= contenders.size * max_loss

  var total = i128(0)
  for at, contender in contenders {
    invariant 0 <= total <= at * max_loss

    total += contender.loss
  }

  total
}

// Returns the most varied group that has a slot, or has enough error for a part of it to win one.
fn next_to_split(contenders: [Contender], slots: Size) -> Size? {
  proved require 0 < slots <= contenders.size

  claim never panics
  claim if result is some(at) { at < contenders.size and contenders[at].group.spread() > 0 }

  // To win a slot, a group has to lose more than the least of those that have one.
  var price = max_loss
  for contender in contenders[..slots] { price = min(price, contender.loss) }

  var found: Size? = none, most = i128(0)
  for at, contender in contenders {
    spread = contender.group.spread()
    if spread > most and spread + contender.loss > price { (found, most) = (at, spread) }
  }

  found
}

// Returns how much further the group's pixels would be from the best stand-in than from its center.
// Opaque pixels can't have one that isn't opaque, and might have to go any distance for another.
fn loss_without_slot(group: Group, stand_ins: [Point]) -> Loss {
  claim never panics

  penalty = i128(group.opaque_pixels) * distance([0, 0, 0, 255], [255; 4])
  var least = max_loss
  for point in stand_ins {
    least = min(least, group.loss_at(point) + if is_opaque_point(point) { 0 } else { penalty })
  }

  least
}
