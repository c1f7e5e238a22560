// Improves the order of a large lineup, by taking each member out and putting it back where it
// costs least.
import ./lineup { Lineup }

// Returns the cheapest slot for the member that's now in slot `from`, which wins any tie.
fn best_slot(lineup: Lineup, order: [Size], from: Size) -> Size {
  mover = lineup.members[order[from]]

  // What the mover saves by coming after each member, and not before it.
  var saving_after = List.filled(lineup.size(), 0)
  for link in mover.needs { saving_after[link.other] += link.weight }
  for link in mover.needed_by { saving_after[link.other] -= link.weight }

  var best = from, least_cost = mover.pin_cost(from)
  for step in [-1, 1] {
    var slot = from + step, cost_of_passing = 0
    while order.get(slot) is some(passed) {
      // A member that's passed shifts by a slot, which may take it across a pin.
      shifted = lineup.members[passed]
      cost_of_passing += shifted.pin_cost(slot - step) - shifted.pin_cost(slot)
      cost_of_passing -= step * saving_after[passed]

      cost = cost_of_passing + mover.pin_cost(slot)
      if cost < least_cost {
        best = slot
        least_cost = cost
      }

      slot += step
    }
  }

  best
}

// Moves members until no single move helps. Each move lowers the cost, so this ends.
pub fn improve(lineup: Lineup, start: [Size]) -> List<Size> {
  claim is_permutation(result, start)

  var order = copy start, has_moved = true
  while has_moved {
    has_moved = false
    for member in start {
      from = order.find(member) else panic("a move keeps every member")
      to = best_slot(lineup, order, from)
      if to == from { continue }

      _ = order.remove(from)
      order.insert(to, member)
      has_moved = true
    }
  }

  order
}
