// Orders one set of siblings, pins included. They're numbered as they were written.
import ./circles
import ./lineup { Lineup, Need, count_slots_before, is_met_late }
import ./ordering {
  distinct_items_are_an_ordering, is_ordering, is_ranked_by, ordering_has_each_once, position,
}

part proofs/siblings

// Whether this order has each sibling once, and each pinned one where it was.
pub spec fn is_seating(order: [Size], is_pinned: [Bool]) -> Bool {
  is_ordering(order, is_pinned.size)
    and every sibling, pinned in is_pinned { not pinned or order.get(sibling) == sibling }
}

// The weight of the needs whose user comes before their definer.
pub spec fn late_weight(needs: [Need], order: [Int]) -> Int {
  opaque

  needs.sum(need => {
    if position(order, need.user) < position(order, need.definer) { need.weight } else { 0 }
  })
}

// Adds up the needs between each two siblings, so that the search has fewer to go through.
fn merged(needs: [Need], is_pinned: ProofOnly<List<Bool>>) -> List<Need> {
  claim every order: List<Size> {
    result.sum(need => need.cost(is_pinned, order))
      == needs.sum(need => need.cost(is_pinned, order))
  }

  var by_pair = Map<(Size, Size), Need>()
  for done, need in needs {
    invariant every pair, each in by_pair { pair == (each.user, each.definer) }
    invariant every order: List<Size> {
      by_pair.values().sum(each => each.cost(is_pinned, order))
        == needs[..done].sum(each => each.cost(is_pinned, order))
    }

    pair = (need.user, need.definer)
    by_pair[pair] = Need { ..need, weight: need.weight + (by_pair.get(pair)?.weight else 0) }
  }

  by_pair.values()
}

pub fn lineup_of(is_pinned: [Bool], needs: [Need]) -> Lineup {
  claim result.size() == count_slots_before(is_pinned, is_pinned.size)
  claim every order: List<Size> {
    if is_ordering(order, result.size()) {
      result.total(order) == needs.sum(need => need.cost(is_pinned, order))
    }
  }

  Lineup(is_pinned, merged(needs, proof_only(is_pinned)))
}

// Returns the sibling that each member is.
fn find_movable(is_pinned: [Bool]) -> List<Size> {
  claim are_movable(result, is_pinned)

  var movable = List<Size>()
  for sibling, pinned in is_pinned {
    if not pinned { movable.push(sibling) }
  }

  movable
}

// Puts the members, in this order, in the slots between the pins.
fn seat(is_pinned: [Bool], movable: [Size], members: [Size]) -> List<Size> {
  proved require are_movable(movable, is_pinned) and is_ordering(members, movable.size)
  claim is_seating(result, is_pinned) and fills_slots(result, is_pinned, members)

  var order = List<Size>(), slot = 0
  for place, pinned in is_pinned {
    invariant order.size == place and slot == count_slots_before(is_pinned, place)

    order.push(if pinned { place } else { movable[members[slot]] })
    if not pinned { slot += 1 }
  }

  proof filled_slots_are_a_seating(order, is_pinned, members)
  order
}

// `old_places` ranks the siblings as the old order does.
pub fn arrange(is_pinned: [Bool], needs: [Need], old_places: [Size]) -> List<Size> {
  proved require old_places.size == is_pinned.size
  proved require every need in needs { joins_two_siblings(need, is_pinned.size) }
  claim is_seating(result, is_pinned)
  claim every rival: List<Size> {
    if is_seating(rival, is_pinned)
        and (is_ranked_by(rival, old_places)
          or circles.has_only_small_groups(lineup_of(is_pinned, needs))) {
      late_weight(needs, result) <= late_weight(needs, rival)
    }
  }

  lineup = lineup_of(is_pinned, needs)
  movable = find_movable(is_pinned)
  member_places: List<Size> = movable.map(sibling => old_places[sibling])
  members = circles.arrange(lineup, member_places)
  order = seat(is_pinned, movable, members)
  prove every rival: List<Size> {
    if is_seating(rival, is_pinned)
        and (is_ranked_by(rival, old_places) or lineup.is_best(members)) {
      late_weight(needs, order) <= late_weight(needs, rival)
    }
  } by {
    spec rivals = members_in(rival, is_pinned, movable)
    prove if is_ranked_by(rival, old_places) { is_ranked_by(rivals, member_places) } by {
      members_keep_their_ranks(rival, is_pinned, rivals, movable, old_places, member_places)
    }

    seating_adds_only_the_pins(order, is_pinned, members, needs)
  }

  order
}

pub spec fn joins_two_siblings(need: Need, count: Int) -> Bool {
  need.user < count and need.definer < count and need.user != need.definer
}
