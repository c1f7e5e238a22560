// Orders a lineup one circular group at a time.
//
// No needs run in a circle between the groups, so each group can follow all those that it needs,
// at no cost. The best orders of the groups then add up to a best order of the whole, unless a pin
// stands in the middle of it.
import graph
import ./exact
import ./lineup { Lineup }
import ./reinsertion

fn graph_of_needs(lineup: Lineup) -> graph.Graph {
  graph.Graph.of(lineup.members, (edges, member) => {
    edges.add_all(member.needs.map(need => Int(need.other)).sorted())
  })
}

// The members of a group all need each other, perhaps indirectly, and are in written order. Each
// group comes after those that it needs. A member that's in no circle is a group by itself.
fn circular_groups(lineup: Lineup) -> List<List<Size>> {
  groups = graph_of_needs(lineup).strongly_connected_components().to_lists()
  groups.map(group => group.map(member => Size(member)).sorted())
}

// Puts each member after those that it needs, except where that closes a circle. This breaks a long
// circle just once, which moving one member at a time seldom achieves.
fn depth_first_order(lineup: Lineup) -> List<Size> {
  roots = lineup.written_order().map(member => Int(member))

  // allow(slow-guard): checking the roots takes one pass, which is less than the walk itself.
  graph_of_needs(lineup).postorder(roots).map(member => Size(member))
}

// Returns an order that costs no more than the written one, or any of `to_beat`.
fn search(lineup: Lineup, to_beat: [List<Size>]) -> List<Size> {
  if lineup.size() <= exact.max_members { return exact.best_order(lineup) }

  starts = [lineup.written_order(), depth_first_order(lineup)] + to_beat
  lineup.cheapest(starts.map(start => reinsertion.improve(lineup, start)))
}

// `old_places` ranks the members as the old order does. The result costs no more than that order,
// and is the written order unless it costs less than that one.
pub fn arrange(lineup: Lineup, old_places: [Size]) -> List<Size> {
  require old_places.size == lineup.size()

  var by_groups = List<Size>()
  for group in circular_groups(lineup) {
    circle = lineup.isolate(group)
    old_order = circle.written_order().sorted_by(number => old_places[group[number]])
    for number in search(circle, [old_order]) { by_groups.push(group[number]) }
  }

  written = lineup.written_order()
  if not lineup.is_divided_by_pin() { return lineup.cheapest([written, by_groups]) }

  // The groups compete for the slots on each side of the pin, so they're searched together too.
  search(lineup, [by_groups, written.sorted_by(member => old_places[member])])
}
