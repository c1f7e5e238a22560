// Why the best orders of the groups add up to a best order of the whole lineup.
part of circles

// Whether each of these members needs only others of them.
spec fn is_self_sufficient(lineup: Lineup, members: [Int]) -> Bool {
  every member in members {
    every need in lineup.needs_of(member) { members.has(need.other) }
  }
}

// Whether these members cost no more at the start of an order than they do in `rival`.
spec fn starts_as_well(lineup: Lineup, start: [Int], rival: [Int]) -> Bool {
  opaque

  lineup.total(start) <= start.sum(member => lineup.share(rival, member))
}

proof fn adding_a_group(lineup: Lineup, start: [Int], group: [Int], found: [Int], rival: [Int]) {
  require lineup.ignores_pins(), is_ordering(rival, lineup.size())
  require is_permutation(found, group), is_selection(start + found, lineup.size())
  require is_self_sufficient(lineup, start + found), starts_as_well(lineup, start, rival)
  require lineup.total_within(group, found) <= lineup.total_within(group, rival)
  claim starts_as_well(lineup, start + found, rival)

  spec longer = start + found
  prove every member in start { lineup.share(longer, member) == lineup.share(start, member) }

  prove every member in found {
    lineup.share(longer, member) - lineup.share_within(group, found, member)
      <= lineup.share(rival, member) - lineup.share_within(group, rival, member)
  } by {
    earlier_groups_cost_nothing(lineup, start, group, found, rival, member)
  }

  prove found.sum(member => lineup.share(longer, member))
      - found.sum(member => lineup.share_within(group, found, member))
    <= found.sum(member => lineup.share(rival, member))
      - found.sum(member => lineup.share_within(group, rival, member))
  prove start.sum(member => lineup.share(longer, member)) == lineup.total(start)
}

proof fn earlier_groups_cost_nothing(
  lineup: Lineup,
  start: [Int],
  group: [Int],
  found: [Int],
  rival: [Int],
  member: Int,
) {
  require lineup.ignores_pins(), is_ordering(rival, lineup.size())
  require is_permutation(found, group), is_selection(start + found, lineup.size())
  require is_self_sufficient(lineup, start + found), found.has(member)
  claim lineup.share(start + found, member) - lineup.share_within(group, found, member)
    <= lineup.share(rival, member) - lineup.share_within(group, rival, member)

  spec longer = start + found
  ordering.ordering_has_each_once(rival, lineup.size())
  pigeonhole_in_range(longer, each => each, 0, lineup.size())
  prove every need in lineup.needs_of(member) {
    (position(longer, member) <= position(longer, need.other))
      == (group.has(need.other) and position(found, member) <= position(found, need.other))
  }

  spec pins = lineup.members[member].pin_total(0)
  prove lineup.share(rival, member) >= pins + lineup.share_within(group, rival, member)
}

// Whether ordering each group by itself is sure to do as well as `rival`.
spec fn is_beatable(
  lineup: Lineup,
  groups: [List<Size>],
  old_places: [Size],
  rival: [Size],
) -> Bool {
  opaque

  lineup.ignores_pins()
    and is_ordering(rival, lineup.size())
    and (is_ranked_by(rival, old_places) or every group in groups { group.size <= max_small_group })
}

proof fn groups_are_apart(groups: [List<Size>], at: Int, size: Int) {
  require is_ordering(joined(groups), size), 0 <= at < groups.size
  claim joined(groups[..at + 1]) == joined(groups[..at]) + groups[at]
  claim is_selection(joined(groups[..at + 1]), size) and is_selection(groups[at], size)

  prove groups[..at + 1] + groups[at + 1..] == groups
}

proof fn the_next_group(
  lineup: Lineup,
  groups: [List<Size>],
  at: Int,
  start: [Size],
  found: [Size],
) {
  require is_ordering(joined(groups), lineup.size()), 0 <= at < groups.size
  require is_self_sufficient(lineup, joined(groups[..at + 1]))
  require is_permutation(start, joined(groups[..at])), is_permutation(found, groups[at])
  claim is_permutation(start + found, joined(groups[..at + 1]))
  claim is_selection(start + found, lineup.size()) and is_self_sufficient(lineup, start + found)

  groups_are_apart(groups, at, lineup.size())
  permutation_has_same_items(start + found, joined(groups[..at + 1]))
}

spec fn are_grouped(groups: [List<Size>], labels: [u32]) -> Bool {
  every label, group in groups {
    every member: Size {
      group.count_of(member) == if labels.get(member) is some(own) and own == label { 1 } else { 0 }
    }
  }
}

proof fn first_groups_have_lowest_labels(groups: [List<Size>], labels: [u32], count: Int) {
  require are_grouped(groups, labels), 0 <= count <= groups.size
  decreases count
  claim every member: Size {
    joined(groups[..count]).count_of(member)
      == if labels.get(member) is some(own) and own < count { 1 } else { 0 }
  }

  if count > 0 { first_groups_have_lowest_labels(groups, labels, count - 1) }
}

proof fn labels_put_needs_first(lineup: Lineup, groups: [List<Size>], labels: [u32]) {
  require are_grouped(groups, labels), labels.size == lineup.size()
  require every member, label in labels {
    label < groups.size and every need in lineup.needs_of(member) {
      labels.get(need.other) is some(other) and other <= label
    }
  }

  claim is_ordering(joined(groups), lineup.size())
  claim every count in 0..=groups.size { is_self_sufficient(lineup, joined(groups[..count])) } by {
    first_groups_have_lowest_labels(groups, labels, count)
    prove every member: Size {
      joined(groups[..count]).has(member) == (labels.get(member) is some(own) and own < count)
    } by {
      count_of_positive(joined(groups[..count]), member)
    }
  }

  first_groups_have_lowest_labels(groups, labels, groups.size)
  ordering.counted_once_is_an_ordering(joined(groups), lineup.size())
}
