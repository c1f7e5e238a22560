// Why the cheapest way on from each set of members gives the cheapest order.
part of exact

// The set of the members in this list.
spec fn set_of(members: [Int]) -> Int {
  claim 0 <= result < 1 << max_members

  last = members.last() else return 0
  with_member(set_of(members[..members.size - 1]), last)
}

spec fn with_member(set: Int, member: Int) -> Int {
  if 0 <= set < 1 << max_members and 0 <= member < max_members { set | (1 << member) } else { 0 }
}

spec fn is_in(set: Int, member: Int) -> Bool {
  0 <= set < 1 << max_members and 0 <= member < max_members and (set & (1 << member)) != 0
}

spec fn set_size(set: Int) -> Int {
  if 0 <= set < 1 << max_members { u64(set).count_ones() } else { 0 }
}

proof fn adding_a_member(set: Int, member: Int, size: Int) {
  require 0 <= member < size <= max_members, 0 <= set < 1 << size, not is_in(set, member)
  claim set < with_member(set, member) < 1 << size
  claim set_size(with_member(set, member)) == set_size(set) + 1
  claim set_size(set) < size
  claim every other in 0..max_members {
    is_in(with_member(set, member), other) == (other == member or is_in(set, other))
  }
}

proof fn the_full_set(set: Int, size: Int) {
  require 0 <= size <= max_members, 0 <= set < 1 << size
  claim (set == (1 << size) - 1) == (set_size(set) == size)
}

// What a member costs if it comes right after those in `placed`.
spec fn cost_of_next(lineup: Lineup, placed: Int, index: Int) -> Int {
  opaque

  member = lineup.members.get(index) else return 0
  member.pin_total(set_size(placed))
    + member.needs.sum(need => if is_in(placed, need.other) { 0 } else { need.weight })
}

spec fn cost_through(lineup: Lineup, placed: Int, index: Int, cost_after: [Int]) -> Int {
  cost_of_next(lineup, placed, index) + (cost_after.get(with_member(placed, index)) else 0)
}

spec fn is_least(lineup: Lineup, placed: Int, cost_after: [Int], cost: Int) -> Bool {
  opaque

  (every index in 0..lineup.size() {
    is_in(placed, index) or cost <= cost_through(lineup, placed, index, cost_after)
  })
    and any index in 0..lineup.size() {
      not is_in(placed, index) and cost == cost_through(lineup, placed, index, cost_after)
    }
}

// Whether the table is right for each set from `from` on.
spec fn is_filled_from(lineup: Lineup, cost_after: [Int], from: Int) -> Bool {
  lineup.size() <= max_members
    and cost_after.size == 1 << lineup.size()
    and cost_after.last() == 0
    and from >= 0
    and every set in from..cost_after.size - 1 {
      is_least(lineup, set, cost_after, cost_after[set])
    }
}

proof fn smaller_sets_dont_matter(
  lineup: Lineup,
  set: Int,
  first: [Int],
  second: [Int],
  cost: Int,
) {
  require lineup.size() <= max_members, 0 <= set < 1 << lineup.size()
  require every larger in set + 1..1 << lineup.size() { first.get(larger) == second.get(larger) }
  require is_least(lineup, set, first, cost)
  claim is_least(lineup, set, second, cost)

  prove every index in 0..lineup.size() {
    if not is_in(set, index) {
      cost_through(lineup, set, index, first) == cost_through(lineup, set, index, second)
    }
  } by {
    adding_a_member(set, index, lineup.size())
  }
}

proof fn set_of_a_start(order: [Int], size: Int, count: Int) {
  require is_ordering(order, size), size <= max_members, 0 <= count <= order.size
  decreases count
  claim set_of(order[..count]) < 1 << size and set_size(set_of(order[..count])) == count
  claim every member: Size {
    is_in(set_of(order[..count]), member) == (position(order, member) < count)
  }

  ordering_has_each_once(order, size)
  if count > 0 {
    set_of_a_start(order, size, count - 1)
    adding_a_member(set_of(order[..count - 1]), order[count - 1], size)
  }
}

proof fn a_step_costs_the_same(lineup: Lineup, order: [Int], slot: Int) {
  require is_ordering(order, lineup.size()), lineup.size() <= max_members, 0 <= slot < order.size
  claim lineup.share(order, order[slot]) == cost_of_next(lineup, set_of(order[..slot]), order[slot])

  ordering_has_each_once(order, lineup.size())
  set_of_a_start(order, lineup.size(), slot)
}

// What the start of an order costs, a step at a time.
spec fn cost_so_far(lineup: Lineup, start: [Int]) -> Int {
  last = start.last() else return 0
  before = start[..start.size - 1]
  cost_so_far(lineup, before) + cost_of_next(lineup, set_of(before), last)
}

proof fn steps_add_up(lineup: Lineup, order: [Int], count: Int) {
  require is_ordering(order, lineup.size()), lineup.size() <= max_members, 0 <= count <= order.size
  decreases count
  claim cost_so_far(lineup, order[..count])
    == order[..count].sum(member => lineup.share(order, member))

  if count > 0 {
    steps_add_up(lineup, order, count - 1)
    a_step_costs_the_same(lineup, order, count - 1)
  }
}

proof fn no_start_beats_the_table(lineup: Lineup, cost_after: [Int], order: [Int], count: Int) {
  require is_filled_from(lineup, cost_after, 0)
  require is_ordering(order, lineup.size()), 0 <= count <= order.size
  decreases count
  claim cost_after[0]
    <= cost_so_far(lineup, order[..count]) + (cost_after.get(set_of(order[..count])) else 0)

  if count > 0 {
    spec placed = set_of(order[..count - 1])
    ordering_has_each_once(order, lineup.size())
    no_start_beats_the_table(lineup, cost_after, order, count - 1)
    set_of_a_start(order, lineup.size(), count - 1)
    adding_a_member(placed, order[count - 1], lineup.size())
    prove is_least(lineup, placed, cost_after, cost_after[placed])
    prove cost_after[placed] <= cost_through(lineup, placed, order[count - 1], cost_after)
  }
}

proof fn no_order_beats_the_table(lineup: Lineup, cost_after: [Int]) {
  require is_filled_from(lineup, cost_after, 0)
  claim every order: List<Size> {
    if is_ordering(order, lineup.size()) { cost_after[0] <= lineup.total(order) }
  } by {
    no_start_beats_the_table(lineup, cost_after, order, order.size)
    steps_add_up(lineup, order, order.size)
    set_of_a_start(order, lineup.size(), order.size)
    the_full_set(set_of(order), lineup.size())
  }
}

proof fn filling_one_more(lineup: Lineup, cost_after: [Int], set: Int, cost: Int) {
  require 0 <= set < cost_after.size - 1
  require is_filled_from(lineup, cost_after, set + 1), is_least(lineup, set, cost_after, cost)
  claim is_filled_from(lineup, cost_after.with_item_at(set, cost), set)

  spec filled = cost_after.with_item_at(set, cost)
  prove every larger in set..filled.size - 1 {
    is_least(lineup, larger, filled, filled[larger])
  } by {
    smaller_sets_dont_matter(lineup, larger, cost_after, filled, filled[larger])
  }
}

spec fn is_on_best_path(lineup: Lineup, cost_after: [Int], start: [Int]) -> Bool {
  placed = set_of(start)
  placed < cost_after.size
    and set_size(placed) == start.size
    and start.all_distinct(member => member)
    and (every member in start { member < lineup.size() and is_in(placed, member) })
    and cost_so_far(lineup, start) + cost_after[placed] == cost_after[0]
}

proof fn staying_on_best_path(lineup: Lineup, cost_after: [Int], start: [Int], next: Choice) {
  require is_filled_from(lineup, cost_after, 0), is_on_best_path(lineup, cost_after, start)
  require next.member < lineup.size(), not is_in(set_of(start), next.member)
  require next.cost == cost_through(lineup, set_of(start), next.member, cost_after)
  require is_least(lineup, set_of(start), cost_after, next.cost)
  claim is_on_best_path(lineup, cost_after, start + [next.member])

  spec placed = set_of(start)
  adding_a_member(placed, next.member, lineup.size())
  prove set_of(start + [next.member]) == with_member(placed, next.member)
  prove is_least(lineup, placed, cost_after, cost_after[placed])
  prove cost_after[placed] == next.cost
}

proof fn the_best_path_is_best(lineup: Lineup, cost_after: [Int], order: [Int]) {
  require is_filled_from(lineup, cost_after, 0), is_on_best_path(lineup, cost_after, order)
  require set_of(order) == cost_after.size - 1
  claim is_ordering(order, lineup.size()) and lineup.is_best(order)

  the_full_set(set_of(order), lineup.size())
  distinct_items_are_an_ordering(order, lineup.size())
  steps_add_up(lineup, order, order.size)
  no_order_beats_the_table(lineup, cost_after)
}
