// Finds the best order of a small lineup.
//
// What a member costs depends on which members come before it, but not on their order. So it's
// enough to find the cheapest way on from each set of members, which is held as a bit for each.
import ./lineup { Lineup }
import ./ordering { distinct_items_are_an_ordering, is_ordering, ordering_has_each_once, position }

part proofs/exact

// Each further member doubles the time and the memory.
pub const max_members = 16

fn has(set: Int, member: Size) -> Bool {
  claim if 0 <= set < 1 << max_members { result == is_in(set, member) }

  (set & (1 << member)) != 0
}

data Choice { member: Size, cost: Int }

// Returns the member to put after those in `placed`, and what the order costs from there on.
fn best_next(lineup: Lineup, placed: Int, cost_after: [Int]) -> Choice {
  proved require lineup.size() <= max_members and 0 <= placed < 1 << max_members
  claim result.member < lineup.size() and not is_in(placed, result.member)
  claim result.cost == cost_through(lineup, placed, result.member, cost_after)
  claim is_least(lineup, placed, cost_after, result.cost)

  slot = u64(placed).count_ones()
  var best: Choice? = none
  for index, member in lineup.members {
    invariant if best is some(choice) {
      choice.member < index
        and not is_in(placed, choice.member)
        and choice.cost == cost_through(lineup, placed, choice.member, cost_after)
    }

    invariant every earlier in 0..index {
      is_in(placed, earlier)
        or (best is some(choice)
          and choice.cost <= cost_through(lineup, placed, earlier, cost_after))
    }

    if has(placed, index) { continue }

    cost = member.pin_cost(slot)
      + member.needs.sum(need => if has(placed, need.other) { 0 } else { need.weight })
      + cost_after[placed | (1 << index)]
    prove cost == cost_through(lineup, placed, index, cost_after)
    if best is some(earlier) and earlier.cost <= cost { continue }
    best = Choice { member: index, cost }
  }

  best else panic("there's always a member left to place")
}

// Of several equally cheap orders, this begins with the members that were written first.
pub fn best_order(lineup: Lineup) -> List<Size> {
  require lineup.size() <= max_members
  claim is_ordering(result, lineup.size())
  claim lineup.is_best(result)

  everyone = (1 << lineup.size()) - 1
  var cost_after = List.filled(everyone + 1, 0)
  for set in reverse 0..everyone {
    // Adding a member makes a larger number, so each set's successors are filled in before it.
    invariant is_filled_from(lineup, cost_after, set)

    cost = best_next(lineup, set, cost_after).cost
    proof filling_one_more(lineup, cost_after, set, cost)
    cost_after[set] = cost
  }

  var order = List<Size>(), placed = 0
  while placed != everyone {
    invariant is_on_best_path(lineup, cost_after, order) and placed == set_of(order)

    choice = best_next(lineup, placed, cost_after)
    proof staying_on_best_path(lineup, cost_after, order, choice)
    order.push(choice.member)
    placed |= 1 << choice.member
  }

  proof the_best_path_is_best(lineup, cost_after, order)
  order
}
