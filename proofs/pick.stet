// What stays true of the groups as they're split and traded.

part of pick

spec fn members_in(groups: [Group]) -> Int { groups.sum(group => group.to - group.from) }

proof fn groups_run_out_at_one_color_each(groups: [Group], swatches: [Swatch]) {
  require are_sound(groups, swatches), swatches.all_distinct(swatch => swatch.point)

  claim groups.size <= members_in(groups)
  claim if groups.all(group => group.spread() == 0) { groups.size == members_in(groups) }

  prove every group in groups {
    if group.spread() == 0 { group.to - group.from == 1 }
  } by {
    members = group.members(swatches)
    prove every channel in 0..4 {
      members[0].point[channel] == members[members.size - 1].point[channel]
    }
  }
}

proof fn split_keeps_others(groups: [Group], at: Int, before: [Swatch], after: [Swatch]) {
  require 0 <= at < groups.size, are_sound(groups, before), is_permutation(after, before)
  require groups[at].describes(after)
  require after[..groups[at].from] == before[..groups[at].from]
  require after[groups[at].to..] == before[groups[at].to..]

  claim are_sound(groups, after)

  prove every other, group in groups {
    other == at or group.members(after) == group.members(before)
  }
}

// Whether there's one swatch for each color that matches, or else for each that doesn't.
spec fn are_swatches_of(
  swatches: [Swatch],
  counts: Map<Color, Int>,
  reserved: [Color],
  do_match: Bool,
) -> Bool {
  pixels_in(swatches) <= max_pixels
    and swatches.all_distinct(swatch => swatch.point)
    and (every swatch in swatches {
      counts.has(swatch.color()) and matches_any(reserved, swatch.color()) == do_match
    })
    and every color, _ in counts {
      matches_any(reserved, color) != do_match or swatches.any(swatch => swatch.color() == color)
    }
}

proof fn parting_keeps_swatches(all: [Swatch], counts: Map<Color, Int>, reserved: [Color]) {
  require all.size == counts.size, pixels_in(all) <= max_pixels
  require every at, swatch in all { swatch.color() == counts.key_at(at) }

  spec matched = all.filter(swatch => matches_any(reserved, swatch.color()))
  spec unmatched = all.filter(swatch => not matches_any(reserved, swatch.color()))

  claim matched.size + unmatched.size == all.size
  claim are_swatches_of(matched, counts, reserved, true)
  claim are_swatches_of(unmatched, counts, reserved, false)

  prove all.all_distinct(swatch => swatch.point)
  prove every color, _ in counts { all.any(swatch => swatch.color() == color) }
}

// Whether each of `finer` is within one of `groups`, or apart from it.
spec fn are_nested(finer: [Group], groups: [Group]) -> Bool {
  every inner in finer {
    every outer in groups {
      (outer.from <= inner.from and inner.to <= outer.to)
        or inner.to <= outer.from
        or outer.to <= inner.from
    }
  }
}

// Reordering one group's swatches leaves the members of each group that it was split from.
proof fn split_keeps_coarser(coarser: [Group], inner: Group, before: [Swatch], after: [Swatch]) {
  require are_sound(coarser, before), are_nested([inner], coarser), is_permutation(after, before)
  require inner.from <= inner.to <= before.size
  require after[..inner.from] == before[..inner.from], after[inner.to..] == before[inner.to..]

  claim are_sound(coarser, after)

  prove every group in coarser { group.describes(after) } by {
    if group.from <= inner.from and inner.to <= group.to {
      reordering_keeps_group(group, before, after)
    }
  }
}

proof fn reordering_keeps_group(group: Group, before: [Swatch], after: [Swatch]) {
  require group.describes(before), is_permutation(after, before)
  require after[..group.from] == before[..group.from], after[group.to..] == before[group.to..]

  claim group.describes(after)

  prove is_permutation(group.members(after), group.members(before))
}
