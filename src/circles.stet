// Orders a lineup one circular group at a time.
//
// No needs run in a circle between the groups, so each group can follow all those that it needs,
// at no cost. The best orders of the groups then add up to a best order of the whole, unless a pin
// stands in the middle of it.
import graph
import ./deadlines
import ./exact
import ./lineup { Lineup }
import ./ordering { agree, is_ordering, is_ranked_by, is_selection, position, rank_by }
import ./reinsertion

part proofs/circles

// README.md promises this. The claims don't use exact.max_members, so lowering that breaks them.
const max_small_group = 16

fn graph_of_needs(lineup: Lineup) -> graph.Graph {
  graph.Graph.of(lineup.members, (edges, member) => {
    edges.add_all(member.needs.map(need => Int(need.other)).sorted())
  })
}

// The members of a group all need each other, perhaps indirectly, and are in written order. Each
// group comes after those that it needs. A member that's in no circle is a group by itself.
fn circular_groups(lineup: Lineup) -> List<List<Size>> {
  claim is_ordering(joined(result), lineup.size())
  claim every count in 0..=result.size { is_self_sufficient(lineup, joined(result[..count])) }

  components = graph_of_needs(lineup).strongly_connected_components()
  labels = components.labels
  for index, member in lineup.members {
    if member.needs.any(need => labels[need.other] > labels[index]) {
      panic("a component is numbered after those that it leads to")
    }
  }

  var groups = List.filled(components.count, List<Size>())
  for member, label in labels {
    invariant are_grouped(groups, labels[..member])

    groups[label].push(member)
  }

  proof labels_put_needs_first(lineup, groups, labels)
  groups
}

spec fn joined(groups: [List<Size>]) -> [Size] { groups.flat_map(group => group) }

// Puts each member after those that it needs, except where that closes a circle. This breaks a long
// circle just once, which moving one member at a time seldom achieves.
fn depth_first_order(lineup: Lineup) -> List<Size> {
  claim is_ordering(result, lineup.size())

  roots = lineup.written_order().map(member => Int(member))
  var places: List<Size> = List.filled(lineup.size(), 0)

  // allow(slow-guard): checking the roots takes one pass, which is less than the walk itself.
  for place, member in graph_of_needs(lineup).postorder(roots) { places[member] = place }
  rank_by(places)
}

fn search(lineup: Lineup, to_beat: [List<Size>]) -> List<Size> {
  proved require every order in to_beat { is_ordering(order, lineup.size()) }
  claim is_ordering(result, lineup.size())
  claim every order in to_beat { lineup.total(result) <= lineup.total(order) }
  claim if lineup.size() <= max_small_group { lineup.is_best(result) }

  if lineup.size() <= exact.max_members { return exact.best_order(lineup) }

  starts = [lineup.written_order(), depth_first_order(lineup)] + to_beat
  improved = starts.map(start => reinsertion.improve(lineup, start))
  prove every at, order in improved { is_ordering(order, lineup.size()) } by {
    prove is_permutation(order, starts[at])
    prove is_ordering(starts[at], lineup.size())
    permutation_transitive(order, starts[at], range_list(0, lineup.size()))
  }

  // The starts stay in the running, so that rule 5 doesn't rest on reinsertion's arithmetic.
  lineup.cheapest(improved + starts)
}

// Returns a group's members in the best order that's found for them.
fn arrange_group(lineup: Lineup, group: [Size], old_places: [Size]) -> List<Size> {
  proved require is_selection(group, lineup.size()) and old_places.size == lineup.size()
  claim is_permutation(result, group)
  claim every rival: List<Size> {
    if is_ordering(rival, lineup.size())
        and (group.size <= max_small_group or is_ranked_by(rival, old_places)) {
      lineup.total_within(group, result) <= lineup.total_within(group, rival)
    }
  }

  circle = lineup.isolate(group)
  old_order = rank_by(group.map(member => old_places[member]))
  prove every rival: List<Size> {
    if is_ranked_by(rival, old_places) { agree(old_order, group, rival) }
  } by {
    ordering.ordering_has_each_once(rival, lineup.size())
  }

  order = search(circle, [old_order])
  found: List<Size> = order.map(number => group[number])
  proof ordering.renumbering(order, group, found, lineup.size())
  prove every rival: List<Size> {
    if is_ordering(rival, lineup.size()) and group.size <= max_small_group {
      circle.total(order) <= lineup.total_within(group, rival)
    }
  } by {
    spec inner = ordering.restricted(rival, group, lineup.size())
    ordering.ordering_has_each_once(inner, group.size)
    prove circle.total(inner) == lineup.total_within(group, rival)
  }

  found
}

// Rule 6's condition. Siblings with a pin in their midst count as one group.
pub fn has_only_small_groups(lineup: Lineup) -> Bool {
  if lineup.is_divided_by_pin() { return lineup.size() <= max_small_group }
  circular_groups(lineup).all(group => group.size <= max_small_group)
}

fn arrange_by_groups(lineup: Lineup, groups: [List<Size>], old_places: [Size]) -> List<Size> {
  proved require is_ordering(joined(groups), lineup.size()) and old_places.size == lineup.size()
  proved require every count in 0..=groups.size {
    is_self_sufficient(lineup, joined(groups[..count]))
  }

  claim is_ordering(result, lineup.size())
  claim every rival: List<Size> {
    if is_beatable(lineup, groups, old_places, rival) {
      lineup.total(result) <= lineup.total(rival)
    }
  }

  var order = List<Size>()
  for done, group in groups {
    // The groups so far are all placed, and cost no more here than they do anywhere in a rival.
    invariant is_permutation(order, joined(groups[..done]))
    invariant every rival: List<Size> {
      if is_beatable(lineup, groups, old_places, rival) { starts_as_well(lineup, order, rival) }
    }

    proof groups_are_apart(groups, done, lineup.size())
    found = arrange_group(lineup, group, old_places)
    proof the_next_group(lineup, groups, done, order, found)
    prove every rival: List<Size> {
      if is_beatable(lineup, groups, old_places, rival) {
        starts_as_well(lineup, order + found, rival)
      }
    } by {
      adding_a_group(lineup, order, group, found, rival)
    }

    order.append(found)
  }

  prove every rival: List<Size> {
    if is_ordering(rival, lineup.size()) {
      order.sum(member => lineup.share(rival, member)) == lineup.total(rival)
    }
  }

  order
}

// `old_places` ranks the members as the old order does. The result is the written order unless it
// costs less than that one.
pub fn arrange(lineup: Lineup, old_places: [Size]) -> List<Size> {
  require old_places.size == lineup.size()
  claim is_ordering(result, lineup.size())
  claim every old_order: List<Size> {
    if is_ranked_by(old_order, old_places) { lineup.total(result) <= lineup.total(old_order) }
  }

  claim if has_only_small_groups(lineup) { lineup.is_best(result) }

  by_groups = arrange_by_groups(lineup, circular_groups(lineup), old_places)
  if not lineup.is_divided_by_pin() { return lineup.cheapest([lineup.written_order(), by_groups]) }

  // The groups compete for the slots on each side of the pin, so they're searched together too.
  search(lineup, [by_groups, rank_by(old_places), deadlines.most_urgent_first(lineup, by_groups)])
}
