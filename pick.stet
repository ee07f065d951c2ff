// Picks a palette's colors by splitting the most varied group until there's one for each slot.

import ./color { Color }
import ./groups { Group, swatches_of }

// Returns at most `room` of the colors in `counts`.
pub fn pick_colors(counts: Map<Color, Int>, room: Size) -> List<Color> {
  if room == 0 or counts.is_empty() { return [] }

  var swatches = swatches_of(counts)
  var groups: List<Group> = [Group.of(swatches, 0, swatches.size)]
  while groups.size < room {
    at = most_varied(groups) else break
    (low, high) = groups[at].split(edit swatches)
    groups[at] = low
    groups.push(high)
  }

  groups.map(group => counts.key_at(group.representative(swatches).id))
}

// Returns none if no group can be split.
fn most_varied(groups: [Group]) -> Int? {
  at = try groups.find_max_by(group => group.spread())
  if groups[at].spread() > 0 { at } else { none }
}
