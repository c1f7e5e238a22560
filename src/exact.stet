// Finds the best order of a small lineup.
//
// What a member costs depends on which members come before it, but not on their order. So it's
// enough to find the cheapest way on from each set of members, which is held as a bit for each.
import ./lineup { Lineup }

// Each further member doubles the time and the memory.
pub const max_members = 16

fn has(set: Int, member: Size) -> Bool { (set & (1 << member)) != 0 }

data Choice { member: Size, cost: Int }

// Returns the member to put after those in `placed`, and what the order costs from there on.
fn best_next(lineup: Lineup, placed: Int, cost_after: [Int]) -> Choice {
  slot = u64(placed).count_ones()
  var best: Choice? = none
  for index, member in lineup.members {
    if has(placed, index) { continue }

    cost = member.pin_cost(slot)
      + member.needs.sum(need => if has(placed, need.other) { 0 } else { need.weight })
      + cost_after[placed | (1 << index)]
    if best is some(earlier) and earlier.cost <= cost { continue }
    best = Choice { member: index, cost }
  }

  best else panic("there's always a member left to place")
}

// Of several equally cheap orders, this begins with the members that were written first.
pub fn best_order(lineup: Lineup) -> List<Size> {
  require lineup.size() <= max_members

  everyone = (1 << lineup.size()) - 1
  var cost_after = List.filled(everyone + 1, 0)
  for set in reverse 0..everyone { cost_after[set] = best_next(lineup, set, cost_after).cost }

  var order = List<Size>(), placed = 0
  while placed != everyone {
    member = best_next(lineup, placed, cost_after).member
    order.push(member)
    placed |= 1 << member
  }

  order
}
