// The problem of ordering one set of siblings. Those that aren't pinned are its *members*, and are
// numbered as they were written. An order lists the members, one for each *slot* between the pins.
import ./ordering { agree, is_ordering, is_selection, ordering_has_each_once, position }

part proofs/lineup

pub type Weight = Int where it >= 0

// How often one sibling uses terms that another defines. Both are counted among all the siblings,
// pinned or not.
pub data Need { user: Size, definer: Size, weight: Weight }

pub data Link { other: Size, weight: Weight }
data PinLink { slots_before_pin: Size, weight: Weight }

pub type Member {
  pub readonly needs: List<Link> = [],
  pub readonly needed_by: List<Link> = [],
  needs_pins: List<PinLink> = [],
  needed_by_pins: List<PinLink> = [],
}

pub type Lineup { pub readonly members: List<Member> }

// For a sibling that isn't pinned, this is also its number as a member.
pub spec fn count_slots_before(is_pinned: [Bool], sibling: Int) -> Int {
  if 0 <= sibling <= is_pinned.size { is_pinned[..sibling].count(pinned => not pinned) } else { 0 }
}

// Whether this order of the members puts one sibling before another, unless both are pinned.
pub spec fn is_met_late(is_pinned: [Bool], order: [Int], first: Size, second: Size) -> Bool {
  user = count_slots_before(is_pinned, first)
  definer = count_slots_before(is_pinned, second)
  match (is_pinned.get(first) == true, is_pinned.get(second) == true) {
    (false, false) => position(order, user) <= position(order, definer)
    (false, true) => position(order, user) < definer
    (true, false) => user <= position(order, definer)
    (true, true) => false
  }
}

pub spec fn Need.cost(self, is_pinned: [Bool], order: [Int]) -> Int {
  opaque

  if is_met_late(is_pinned, order, @user, @definer) { @weight } else { 0 }
}

fn add_need(edit members: [Member], is_pinned: [Bool], slots_before: [Size], need: Need) {
  proved require every sibling, slots in slots_before {
    slots == count_slots_before(is_pinned, sibling)
  }

  claim every order: List<Size> {
    all_shares(members, order) == all_shares(old members, order) + need.cost(is_pinned, order)
  }

  (user, definer, weight) = (slots_before[need.user], slots_before[need.definer], need.weight)
  match (is_pinned[need.user], is_pinned[need.definer]) {
    (false, false) => {
      members[user].needs.push(Link { other: definer, weight })
      members[definer].needed_by.push(Link { other: user, weight })
    }
    (false, true) => members[user].needs_pins.push(PinLink { slots_before_pin: definer, weight })
    (true, false) =>
      members[definer].needed_by_pins.push(PinLink { slots_before_pin: user, weight })
    (true, true) => return  // This costs the same in every order.
  }

  prove every order: List<Size> {
    all_shares(members, order) == all_shares(old members, order) + need.cost(is_pinned, order)
  } by {
    changing_one_member(
      old members,
      members,
      order,
      if is_pinned[need.user] { definer } else { user },
    )
  }
}

pub fn Lineup.new(is_pinned: [Bool], needs: [Need]) -> Lineup {
  claim result.size() == is_pinned.count(pinned => not pinned)
  claim every order: List<Size> {
    if is_ordering(order, result.size()) {
      result.total(order) == needs.sum(need => need.cost(is_pinned, order))
    }
  }

  var members = List<Member>(), slots_before = List<Size>()
  for sibling, pinned in is_pinned {
    invariant members.size == count_slots_before(is_pinned, sibling)
      and slots_before.size == sibling
    invariant every earlier, slots in slots_before {
      slots == count_slots_before(is_pinned, earlier)
    }

    invariant every member in members { member == Member {} }

    slots_before.push(members.size)
    if not pinned { members.push(Member {}) }
  }

  for done, need in needs {
    invariant members.size == is_pinned.count(pinned => not pinned)
    invariant every order: List<Size> {
      all_shares(members, order) == needs[..done].sum(each => each.cost(is_pinned, order))
    }

    add_need(edit members, is_pinned, slots_before, need)
  }

  lineup = Lineup { members }
  proof shares_add_up_in_any_order(lineup)
  lineup
}

pub fn Lineup.size(self) -> Size { @members.size }

pub fn Lineup.written_order(self) -> List<Size> {
  claim result == range_list(0, @size())

  List.filled_by(@size(), member => member)
}

pub spec fn Member.pin_total(self, slot: Int) -> Int {
  @needs_pins.sum(pin => if slot < pin.slots_before_pin { pin.weight } else { 0 })
    + @needed_by_pins.sum(pin => if slot >= pin.slots_before_pin { pin.weight } else { 0 })
}

// The part of an order's cost that's put down to one member.
pub spec fn Lineup.share(self, order: [Int], index: Int) -> Int { share_of(@members, order, index) }

pub spec fn share_of(members: [Member], order: [Int], index: Int) -> Int {
  opaque

  member = members.get(index) else return 0
  slot = position(order, index)
  member.pin_total(slot)
    + member.needs.sum(need => if position(order, need.other) < slot { 0 } else { need.weight })
}

pub spec fn Lineup.total(self, order: [Int]) -> Int { order.sum(member => @share(order, member)) }

pub spec fn Lineup.is_best(self, order: [Int]) -> Bool {
  every other: List<Size> {
    if is_ordering(other, @size()) { @total(order) <= @total(other) }
  }
}

// The weight of the early uses between the pins and this member, if it takes this slot.
pub fn Member.pin_cost(self, slot: Size) -> Int {
  claim result == @pin_total(slot)

  @needs_pins.sum(pin => if slot < pin.slots_before_pin { pin.weight } else { 0 })
    + @needed_by_pins.sum(pin => if slot >= pin.slots_before_pin { pin.weight } else { 0 })
}

// The slots in `start..end`.
pub data Window { start: Int, end: Int }

// The slots that are after the pins that this member needs, and before those that need it. A pin
// that no slot would satisfy is left out.
pub fn Member.window(self, slot_count: Size) -> Window {
  starts = @needs_pins.map(pin => pin.slots_before_pin).filter(start => start < slot_count)
  ends = @needed_by_pins.map(pin => pin.slots_before_pin).filter(end => end > 0)
  Window { start: starts.max() else 0, end: ends.min() else slot_count }
}

// The weight of all the early uses that involve a member.
pub fn Lineup.cost(self, order: [Size]) -> Int {
  proved require is_ordering(order, @size())
  claim result == @total(order)

  proof ordering_has_each_once(order, @size())
  var total = 0, is_placed = List.filled(@size(), false)
  for slot, index in order {
    invariant total == order[..slot].sum(earlier => @share(order, earlier))
    invariant every other, placed in is_placed { placed == (position(order, other) < slot) }

    member = @members[index]
    total += member.pin_cost(slot)
    total += member.needs.sum(need => if is_placed[need.other] { 0 } else { need.weight })
    is_placed[index] = true
  }

  total
}

// Returns the first of the cheapest.
pub fn Lineup.cheapest(self, orders: [List<Size>]) -> List<Size> {
  proved require every order in orders { is_ordering(order, @size()) }
  claim is_ordering(result, @size())
  claim every order in orders { @total(result) <= @total(order) }

  orders.min_by(order => @cost(order)) else panic("there's at least one order to choose from")
}

pub spec fn Lineup.ignores_pins(self) -> Bool {
  every member in @members {
    every slot in 0..@size() { member.pin_total(slot) == member.pin_total(0) }
  }
}

// Whether some member has reason to prefer one side of a pin, and could be on either.
pub fn Lineup.is_divided_by_pin(self) -> Bool {
  claim result or @ignores_pins()

  @members.any(member => {
    (member.needs_pins + member.needed_by_pins).any(pin => 0 < pin.slots_before_pin < @size())
  })
}

pub spec fn Lineup.needs_of(self, member: Int) -> [Link] { @members.get(member)?.needs else [] }

// The weight of the needs that a member has within a group, and that `order` meets too late.
pub spec fn Lineup.share_within(self, group: [Int], order: [Int], member: Int) -> Int {
  opaque

  @needs_of(member).sum(link => link_cost_within(group, order, member, link))
}

pub spec fn link_cost_within(group: [Int], order: [Int], member: Int, link: Link) -> Int {
  is_early = position(order, member) <= position(order, link.other)
  if group.has(link.other) and is_early { link.weight } else { 0 }
}

pub spec fn Lineup.total_within(self, group: [Int], order: [Int]) -> Int {
  group.sum(member => @share_within(group, order, member))
}

// The lineup of just these members, with no pins. They're numbered by their places in `group`.
pub fn Lineup.isolate(self, group: [Size]) -> Lineup {
  claim result.size() == group.size
  claim every inner: List<Size> {
    every outer: List<Size> {
      if agree(inner, group, outer) { result.total(inner) == @total_within(group, outer) }
    }
  }

  no_pins = List.filled(group.size, false)
  var numbers = Map<Size, Size>(), needs = List<Need>()
  for number, member in group {
    invariant every earlier in group[..number] { numbers.has(earlier) }
    invariant every earlier, place in numbers { group.get(place) == earlier }

    numbers[member] = number
  }

  prove every number in 0..=group.size { count_slots_before(no_pins, number) == number }
  for user, member in group {
    invariant every inner: List<Size> {
      every outer: List<Size> {
        if agree(inner, group, outer) {
          needs.sum(need => need.cost(no_pins, inner))
            == group[..user].sum(each => @share_within(group, outer, each))
        }
      }
    }

    links = @members[member].needs
    for done, link in links {
      invariant every inner: List<Size> {
        every outer: List<Size> {
          if agree(inner, group, outer) {
            needs.sum(need => need.cost(no_pins, inner))
              == group[..user].sum(each => @share_within(group, outer, each))
                + links[..done].sum(each => link_cost_within(group, outer, member, each))
          }
        }
      }

      definer = numbers.get(link.other) else continue
      needs.push(Need { user, definer, weight: link.weight })
    }
  }

  Lineup(no_pins, needs)
}
