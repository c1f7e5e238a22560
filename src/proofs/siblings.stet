// Why ordering a lineup's members is the same problem as ordering the siblings around their pins.
part of siblings

spec fn are_movable_before(movable: [Size], is_pinned: [Bool], end: Int) -> Bool {
  movable.size == count_slots_before(is_pinned, end)
    and (every member, sibling in movable {
      is_pinned.get(sibling) == false and count_slots_before(is_pinned, sibling) == member
    })
    and every sibling in 0..end {
      is_pinned.get(sibling) == true
        or movable.get(count_slots_before(is_pinned, sibling)) == sibling
    }
}

spec fn are_movable(movable: [Size], is_pinned: [Bool]) -> Bool {
  are_movable_before(movable, is_pinned, is_pinned.size)
}

// Whether `order` has each pin in its place, and these members in the slots between them.
spec fn fills_slots(order: [Size], is_pinned: [Bool], members: [Int]) -> Bool {
  every place, sibling in order {
    if is_pinned.get(place) == true {
      sibling == place
    } else {
      is_pinned.get(sibling) == false
        and members.get(count_slots_before(is_pinned, place))
          == count_slots_before(is_pinned, sibling)
    }
  }
}

proof fn slots_follow_places(is_pinned: [Bool], movable: Int, other: Int) {
  require is_pinned.get(movable) == false, 0 <= other <= is_pinned.size
  claim (count_slots_before(is_pinned, movable) < count_slots_before(is_pinned, other))
    == (movable < other)
}

proof fn filled_slots_are_a_seating(order: [Size], is_pinned: [Bool], members: [Int]) {
  require order.size == is_pinned.size, fills_slots(order, is_pinned, members)
  require is_ordering(members, members.size)
  claim is_seating(order, is_pinned)

  distinct_items_are_an_ordering(order, order.size)
}

spec fn members_in(order: [Size], is_pinned: [Bool], movable: [Size]) -> [Size] {
  opaque

  require is_seating(order, is_pinned), are_movable(movable, is_pinned)
  claim is_ordering(result, movable.size) and fills_slots(order, is_pinned, result)

  members = movable.map(place => count_slots_before(is_pinned, order.get(place) else 0))
  proof movable_siblings_take_slots(order, is_pinned)
  prove every slot, member in members { 0 <= member < movable.size } by {
    slots_follow_places(is_pinned, order[movable[slot]], is_pinned.size)
  }

  prove every later in 0..members.size {
    every earlier in 0..later { members[earlier] != members[later] }
  } by {
    slots_follow_places(is_pinned, order[movable[earlier]], order[movable[later]])
    slots_follow_places(is_pinned, order[movable[later]], order[movable[earlier]])
  }

  proof distinct_items_are_an_ordering(members, movable.size)
  members
}

proof fn movable_siblings_take_slots(order: [Size], is_pinned: [Bool]) {
  require is_seating(order, is_pinned)
  claim order.size == is_pinned.size
  claim every place, sibling in order {
    is_pinned.get(sibling) == is_pinned[place] and position(order, sibling) == place
  }
}

proof fn a_need_is_late_in_both(
  order: [Size],
  is_pinned: [Bool],
  members: [Int],
  user: Size,
  definer: Size,
) {
  require is_seating(order, is_pinned), fills_slots(order, is_pinned, members)
  require is_ordering(members, members.size)
  require user < is_pinned.size, definer < is_pinned.size, user != definer
  claim (position(order, user) < position(order, definer))
    == if is_pinned[user] and is_pinned[definer] {
      user < definer
    } else {
      is_met_late(is_pinned, members, user, definer)
    }

  ordering_has_each_once(order, is_pinned.size)
  ordering_has_each_once(members, members.size)
  movable_siblings_take_slots(order, is_pinned)
  spec used_at = position(order, user)
  spec defined_at = position(order, definer)
  if not is_pinned[user] { slots_follow_places(is_pinned, used_at, defined_at) }

  if not is_pinned[definer] {
    prove position(members, count_slots_before(is_pinned, definer))
      == count_slots_before(is_pinned, defined_at)
  }
}

spec fn cost_between_pins(is_pinned: [Bool], need: Need) -> Int {
  are_pinned = is_pinned.get(need.user) == true and is_pinned.get(need.definer) == true
  if are_pinned and need.user < need.definer { need.weight } else { 0 }
}

proof fn seating_adds_only_the_pins(
  order: [Size],
  is_pinned: [Bool],
  members: [Int],
  needs: [Need],
) {
  require is_seating(order, is_pinned), fills_slots(order, is_pinned, members)
  require is_ordering(members, members.size)
  require every need in needs { joins_two_siblings(need, is_pinned.size) }
  decreases needs.size
  claim late_weight(needs, order)
    == needs.sum(need => need.cost(is_pinned, members))
      + needs.sum(need => cost_between_pins(is_pinned, need))

  if needs.last() is some(last) {
    seating_adds_only_the_pins(order, is_pinned, members, needs[..needs.size - 1])
    a_need_is_late_in_both(order, is_pinned, members, last.user, last.definer)
  }
}

proof fn members_keep_their_ranks(
  order: [Size],
  is_pinned: [Bool],
  members: [Int],
  movable: [Size],
  places: [Size],
  member_places: [Size],
) {
  require is_seating(order, is_pinned), fills_slots(order, is_pinned, members)
  require are_movable(movable, is_pinned), is_ordering(members, movable.size)
  require is_ranked_by(order, places), member_places.size == movable.size
  require every member, sibling in movable { places.get(sibling) == member_places[member] }
  claim is_ranked_by(members, member_places)

  prove every a in 0..movable.size {
    every b in 0..movable.size {
      (position(members, a) < position(members, b)) == (member_places[a] < member_places[b])
    }
  } by {
    if a != b {
      a_need_is_late_in_both(order, is_pinned, members, movable[a], movable[b])
    }
  }
}
