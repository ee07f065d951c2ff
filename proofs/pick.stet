// What stays true of the groups as they're split and traded.

part of pick

// Whether each group describes swatches of its own.
spec fn are_sound(groups: [Group], swatches: [Swatch]) -> Bool {
  pixels_in(swatches) <= max_pixels
    and (every group in groups { group.describes(swatches) })
    and every j in 0..groups.size {
      every i in 0..j {
        groups[i].to <= groups[j].from or groups[j].to <= groups[i].from
      }
    }
}

spec fn members_in(groups: [Group]) -> Int { groups.sum(group => group.to - group.from) }

proof fn groups_run_out_at_one_color_each(groups: [Group], swatches: [Swatch]) {
  require are_sound(groups, swatches), swatches.all_distinct(swatch => swatch.point)

  claim groups.size <= members_in(groups)
  claim if groups.all(group => group.spread() == 0) { groups.size == members_in(groups) }

  prove every group in groups {
    if group.spread() == 0 { group.to - group.from == 1 }
  } by {
    members = group.members(swatches)
    prove every channel in 0..4 {
      members[0].point[channel] == members[members.size - 1].point[channel]
    }
  }
}

proof fn split_keeps_others(groups: [Group], at: Int, before: [Swatch], after: [Swatch]) {
  require 0 <= at < groups.size, are_sound(groups, before), is_permutation(after, before)
  require groups[at].describes(after)
  require after[..groups[at].from] == before[..groups[at].from]
  require after[groups[at].to..] == before[groups[at].to..]

  claim are_sound(groups, after)

  prove every other, group in groups {
    other == at or group.members(after) == group.members(before)
  }
}
