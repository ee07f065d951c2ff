// Chooses the color that stands for each group.
//
// That's the member nearest to its center, which needn't be opaque though others are. Those then
// have to go to some other entry, so an opaque member takes its place if that does less harm.

import ./color { Point, alpha_channel, distance, is_opaque_point }
import ./groups { Group, Swatch, are_sound, error_limit }

// The opaque member that could stand for the group at `slot`, and how much worse it would do.
data Offer { slot: Size, swatch: Swatch, harm: i128 }

// Returns an entry for each group, to go beside the reserved `stand_ins`.
pub fn choose_entries(groups: [Group], swatches: [Swatch], stand_ins: [Point]) -> List<Swatch> {
  proved require 1 <= groups.size <= 256 and stand_ins.size <= 256
  proved require are_sound(groups, swatches) and swatches.all_distinct(swatch => swatch.point)

  claim never panics
  claim result.size == groups.size and result.all_distinct(entry => entry.point)
  claim every entry in result { swatches.has(entry) }
  claim if swatches.any(swatch => swatch.is_opaque()) { is_any_opaque(result, stand_ins) }

  var entries = groups.map(group => group.representative(swatches))
  offers = offers_for(groups, entries, swatches)

  // Some entry has to be opaque if a pixel is, but a large group needn't be the one that pays for
  // it.
  if opaque_points(entries, stand_ins).is_empty()
      and (offers.first()?.swatch else commonest_opaque(swatches)) is some(needed) {
    entries[least_missed(groups, entries, stand_ins + [needed.point])] = needed
  }

  for offer in offers {
    invariant entries.size == groups.size and entries.all_distinct(entry => entry.point)
    invariant every entry in entries { swatches.has(entry) }
    invariant if swatches.any(swatch => swatch.is_opaque()) { is_any_opaque(entries, stand_ins) }

    (group, own, rival) = (groups[offer.slot], entries[offer.slot], offer.swatch)
    if own.is_opaque() or entries.has(rival) { continue }

    members = swatches[group.from..group.to]
    fallback = opaque_points(entries, stand_ins).min_by(point => distance(point, rival.point))
      else panic("an entry is opaque by now")
    if is_worth_it(members, own.point, rival.point, fallback) { entries[offer.slot] = rival }
  }

  entries
}

spec fn is_any_opaque(entries: [Swatch], stand_ins: [Point]) -> Bool {
  entries.any(entry => entry.is_opaque()) or stand_ins.any(point => is_opaque_point(point))
}

fn opaque_points(entries: [Swatch], stand_ins: [Point]) -> List<Point> {
  proved require entries.size <= 256 and stand_ins.size <= 256

  claim never panics
  claim result.is_empty() == not is_any_opaque(entries, stand_ins)

  (stand_ins + entries.map(entry => entry.point)).filter(point => is_opaque_point(point))
}

fn commonest_opaque(swatches: [Swatch]) -> Swatch? {
  swatches.filter(swatch => swatch.is_opaque()).max_by(swatch => swatch.pixels)
}

// Returns an offer for each group whose opaque pixels can't have its entry. The least harmful come
// first, since each that's taken may spare the others.
fn offers_for(groups: [Group], entries: [Swatch], swatches: [Swatch]) -> List<Offer> {
  proved require are_sound(groups, swatches) and entries.size == groups.size

  claim never panics
  claim every offer in result {
    offer.slot < groups.size and offer.swatch.is_opaque() and swatches.has(offer.swatch)
  }

  var offers = List<Offer>()
  for slot, group in groups {
    if not group.has_opaque() or entries[slot].is_opaque() { continue }

    swatch = group.representative(swatches, must_be_opaque: true)
    harm = group.loss_at(swatch.point) - group.loss_at(entries[slot].point)
    offers.push(Offer { slot, swatch, harm })
  }

  offers.sort_by(offer => offer.harm)
  offers
}

// A pixel is nearly opaque from this alpha up to 254, and soft below it.
const least_nearly_opaque_alpha = 240

// How many times a nearly opaque pixel counts in `is_worth_it`. With an even trade, a nearly opaque
// area would take the color of any hill that shares its group. A soft pixel counts once, or a
// sprite's edge would cost its solid parts their colors.
const handicap = 16

// Whether `rival` should stand for `members` in place of `own`, which sends the opaque ones to
// `fallback`.
fn is_worth_it(members: [Swatch], own: Point, rival: Point, fallback: Point) -> Bool {
  spec saved = error_of(members, fallback, own) - error_of(members, rival, rival)

  claim never panics

  // Only nearly opaque pixels can keep the group from an opaque entry that leaves it less error.
  // They've counted once in `saved`, and count 16 times in all.
  claim if saved > 15 * max(nearly_opaque_loss(members, own, rival), 0) { result }

  // The pixels that aren't opaque never lose more than the opaque ones gain.
  claim if result {
    saved >= 0 or error_of(members, rival, rival) <= error_of(members, rival, own)
  }

  gain = gains_by(members, own, rival, fallback)
  wins_the_vote = gain.opaque + handicap * gain.nearly_opaque + gain.soft > 0

  // The handicap also multiplies what nearly opaque pixels gain. Without this second test, a few of
  // them and one opaque pixel could turn a large soft area solid.
  covers_the_loss = max(gain.opaque, 0) + gain.nearly_opaque + gain.soft >= 0
  wins_the_vote and covers_the_loss
}

// How much less error each kind of pixel would have. A loss is negative.
data Gains { opaque: i128 = 0, nearly_opaque: i128 = 0, soft: i128 = 0 }

// Returns what `members` gain by going to `rival`: the opaque ones from `fallback`, and the rest
// from `own`.
fn gains_by(members: [Swatch], own: Point, rival: Point, fallback: Point) -> Gains {
  claim never panics
  claim result.are_within(members.size * error_limit)
  claim result.are_for(members, own, rival, fallback)

  var gains = Gains {}
  for at, swatch in members {
    invariant gains.are_within(at * error_limit)
    invariant gains.are_for(members[..at], own, rival, fallback)

    before = if swatch.is_opaque() { fallback } else { own }
    gain = i128(swatch.pixels) * (distance(swatch.point, before) - distance(swatch.point, rival))
    if swatch.is_opaque() {
      gains.opaque += gain
    } else if swatch.point[alpha_channel] >= least_nearly_opaque_alpha {
      gains.nearly_opaque += gain
    } else {
      gains.soft += gain
    }
  }

  gains
}

spec fn Gains.are_within(self, limit: Int) -> Bool {
  -limit <= @opaque <= limit and -limit <= @nearly_opaque <= limit and -limit <= @soft <= limit
}

// What each sum is, in the claims' terms.
spec fn Gains.are_for(self, members: [Swatch], own: Point, rival: Point, fallback: Point) -> Bool {
  @opaque == error_of(members, fallback, own) - error_of(members, rival, own)
    and @nearly_opaque == -nearly_opaque_loss(members, own, rival)
    and @nearly_opaque + @soft == error_of(members, rival, own) - error_of(members, rival, rival)
}

// The pixels' distances from their entries, with each pixel counted once.
spec fn error_of(members: [Swatch], for_opaque: Point, for_others: Point) -> Int {
  members.sum(swatch => {
    swatch.pixels * distance(swatch.point, if swatch.is_opaque() { for_opaque } else { for_others })
  })
}

spec fn nearly_opaque_loss(members: [Swatch], own: Point, rival: Point) -> Int {
  members.sum(swatch => {
    loss = swatch.pixels * (distance(swatch.point, rival) - distance(swatch.point, own))
    if 240 <= swatch.point[alpha_channel] <= 254 { loss } else { 0 }
  })
}

// Returns the slot whose group would lose least by going to another entry, or to one of `others`.
fn least_missed(groups: [Group], entries: [Swatch], others: [Point]) -> Size {
  proved require 1 <= entries.size <= 256 and groups.size == entries.size and others.size <= 257

  claim never panics
  claim result < entries.size

  points = entries.map(entry => entry.point) + others
  losses = List.filled_by(entries.size, slot => {
    group = groups[slot]
    var least = error_limit
    for at, point in points {
      if at != slot { least = min(least, group.loss_at(point)) }
    }

    least - group.loss_at(points[slot])
  })

  losses.find_min_by(loss => loss) else panic("there's an entry")
}
