// Chooses the color that stands for each group.
//
// That's the member nearest to its center, which needn't be opaque though others are. Those then
// have to go to some other entry, so an opaque member takes its place if that does far less harm.

import ./color { Point, alpha_channel, distance }
import ./groups { Group, Swatch }

// How many times more a group's opaque pixels have to gain by an opaque entry than the rest lose.
// With an even trade, a nearly opaque area would take the color of any hill that shares its group.
const handicap = 16

// The opaque member that could stand for the group at `slot`, and how much worse it would do.
data Offer { slot: Size, swatch: Swatch, harm: i128 }

// Returns an entry for each group, to go beside the reserved `stand_ins`.
pub fn choose_entries(groups: [Group], swatches: [Swatch], stand_ins: [Point]) -> List<Swatch> {
  var entries = groups.map(group => group.representative(swatches))
  offers = offers_for(groups, entries, swatches)

  // Some entry has to be opaque if a pixel is, but a large group needn't be the one that pays for
  // it.
  if opaque_points(entries, stand_ins).is_empty()
      and (offers.first()?.swatch else commonest_opaque(swatches)) is some(needed) {
    entries[least_missed(groups, entries, stand_ins + [needed.point])] = needed
  }

  for offer in offers {
    (group, own, rival) = (groups[offer.slot], entries[offer.slot], offer.swatch)
    if own.is_opaque() or entries.has(rival) { continue }

    members = swatches[group.from..group.to]
    fallback = opaque_points(entries, stand_ins).min_by(point => distance(point, rival.point))
      else panic("an entry is opaque by now")
    if is_worth_it(members, own.point, rival.point, fallback) { entries[offer.slot] = rival }
  }

  entries
}

fn opaque_points(entries: [Swatch], stand_ins: [Point]) -> List<Point> {
  (stand_ins + entries.map(entry => entry.point)).filter(point => point[alpha_channel] == 255)
}

fn commonest_opaque(swatches: [Swatch]) -> Swatch? {
  swatches.filter(swatch => swatch.is_opaque()).max_by(swatch => swatch.pixels)
}

// Returns an offer for each group whose opaque pixels can't have its entry. The least harmful come
// first, since each that's taken may spare the others.
fn offers_for(groups: [Group], entries: [Swatch], swatches: [Swatch]) -> List<Offer> {
  var offers = List<Offer>()
  for slot, group in groups {
    if not group.has_opaque() or entries[slot].is_opaque() { continue }

    swatch = group.representative(swatches, must_be_opaque: true)
    harm = group.loss_at(swatch.point) - group.loss_at(entries[slot].point)
    offers.push(Offer { slot, swatch, harm })
  }

  offers.sort_by(offer => offer.harm)
  offers
}

// Whether `rival` should stand for `members` in place of `own`, which sends the opaque ones to
// `fallback`.
fn is_worth_it(members: [Swatch], own: Point, rival: Point, fallback: Point) -> Bool {
  var balance = i128(0)
  for swatch in members {
    (before, weight) = if swatch.is_opaque() { (fallback, 1) } else { (own, handicap) }
    gain = distance(swatch.point, before) - distance(swatch.point, rival)
    balance += i128(swatch.pixels) * (gain * weight)
  }

  balance > 0
}

// Returns the slot whose group would lose least by going to another entry, or to one of `others`.
fn least_missed(groups: [Group], entries: [Swatch], others: [Point]) -> Size {
  points = entries.map(entry => entry.point) + others
  losses = List.filled_by(entries.size, slot => {
    group = groups[slot]
    var least = i128(1) << 70
    for at, point in points {
      if at != slot { least = min(least, group.loss_at(point)) }
    }

    least - group.loss_at(points[slot])
  })

  losses.find_min_by(loss => loss) else panic("there's an entry")
}
