// Chooses the color that stands for each group.
//
// That's the member nearest to its center, which needn't be opaque though others are. Those then
// have to go to some other entry, so an opaque member takes its place if that does less harm.

import ./color { Point, alpha_channel, distance }
import ./groups { Group, Swatch }

// The opaque member that could stand for the group at `slot`, and how much worse it would do.
data Offer { slot: Size, swatch: Swatch, harm: i128 }

// Returns an entry for each group, to go beside the reserved `stand_ins`.
pub fn choose_entries(groups: [Group], swatches: [Swatch], stand_ins: [Point]) -> List<Swatch> {
  var entries = groups.map(group => group.representative(swatches))
  for offer in offers_for(groups, entries, swatches) {
    if entries.has(offer.swatch) { continue }

    (group, own) = (groups[offer.slot], entries[offer.slot])
    palette = stand_ins + entries.map(entry => entry.point)
    other = palette
      .filter(point => point[alpha_channel] == 255)
      .min_by(point => distance(point, offer.swatch.point))
    if other is some(fallback) {
      if own.is_opaque() { continue }

      members = swatches[group.from..group.to]
      if error_of(members, offer.swatch.point, offer.swatch.point)
          < error_of(members, fallback, own.point) {
        entries[offer.slot] = offer.swatch
      }
    } else {
      // Some entry has to be opaque, but a large group needn't be the one that pays for it.
      entries[least_missed(groups, entries, stand_ins + [offer.swatch.point])] = offer.swatch
    }
  }

  entries
}

// Returns an offer for each group whose opaque pixels can't have its entry. The least harmful come
// first, since each that's taken may spare the others.
fn offers_for(groups: [Group], entries: [Swatch], swatches: [Swatch]) -> List<Offer> {
  var offers = List<Offer>()
  for slot, group in groups {
    if not group.has_opaque() or entries[slot].is_opaque() { continue }

    swatch = group.representative(swatches, must_be_opaque: true)
    harm = group.loss_at(swatch.point) - group.loss_at(entries[slot].point)
    offers.push(Offer { slot, swatch, harm })
  }

  offers.sort_by(offer => offer.harm)
  offers
}

// The sum of the pixels' distances from their entries, if the opaque ones have one of their own.
fn error_of(members: [Swatch], for_opaque: Point, for_others: Point) -> i128 {
  members.sum(swatch => {
    entry = if swatch.is_opaque() { for_opaque } else { for_others }
    i128(swatch.pixels) * distance(swatch.point, entry)
  })
}

// Returns the slot whose group would lose least by going to another entry, or to one of `others`.
fn least_missed(groups: [Group], entries: [Swatch], others: [Point]) -> Size {
  points = entries.map(entry => entry.point) + others
  losses = List.filled_by(entries.size, slot => {
    group = groups[slot]
    var least = i128(1) << 70
    for at, point in points {
      if at != slot { least = min(least, group.loss_at(point)) }
    }

    least - group.loss_at(points[slot])
  })

  losses.find_min_by(loss => loss) else panic("there's an entry")
}
