// The problem of ordering one set of siblings. Those that aren't pinned are its *members*, and are
// numbered as they were written. An order lists the members, one for each *slot* between the pins.
import ./ordering { is_ordering, ordering_has_each_once, position }

// How often one sibling uses terms that another defines. Both are counted among all the siblings,
// pinned or not.
pub data Need { user: Size, definer: Size, weight: Int }

pub data Link { other: Size, weight: Int }
data PinLink { slots_before_pin: Size, weight: Int }

pub type Member {
  pub readonly needs: List<Link> = [],
  pub readonly needed_by: List<Link> = [],
  needs_pins: List<PinLink> = [],
  needed_by_pins: List<PinLink> = [],
}

pub type Lineup { pub readonly members: List<Member> }

pub fn Lineup.new(is_pinned: [Bool], needs: [Need]) -> Lineup {
  // For a sibling that isn't pinned, the count of slots before it is also its number as a member.
  var members = List<Member>(), slots_before = List<Size>()
  for pinned in is_pinned {
    slots_before.push(members.size)
    if not pinned { members.push(Member {}) }
  }

  for need in needs {
    (user, definer, weight) = (slots_before[need.user], slots_before[need.definer], need.weight)
    match (is_pinned[need.user], is_pinned[need.definer]) {
      (false, false) => {
        members[user].needs.push(Link { other: definer, weight })
        members[definer].needed_by.push(Link { other: user, weight })
      }
      (false, true) => members[user].needs_pins.push(PinLink { slots_before_pin: definer, weight })
      (true, false) =>
        members[definer].needed_by_pins.push(PinLink { slots_before_pin: user, weight })
      (true, true) => {}  // This costs the same in every order.
    }
  }

  Lineup { members }
}

pub fn Lineup.size(self) -> Size { @members.size }

pub fn Lineup.written_order(self) -> List<Size> { List.filled_by(@size(), member => member) }

pub spec fn Member.pin_total(self, slot: Int) -> Int {
  @needs_pins.sum(pin => if slot < pin.slots_before_pin { pin.weight } else { 0 })
    + @needed_by_pins.sum(pin => if slot >= pin.slots_before_pin { pin.weight } else { 0 })
}

// The part of an order's cost that's put down to one member.
pub spec fn Lineup.share(self, order: [Int], index: Int) -> Int {
  opaque

  member = @members.get(index) else return 0
  slot = position(order, index)
  member.pin_total(slot)
    + member.needs.sum(need => if position(order, need.other) < slot { 0 } else { need.weight })
}

pub spec fn Lineup.total(self, order: [Int]) -> Int { order.sum(member => @share(order, member)) }

pub spec fn Lineup.is_best(self, order: [Int]) -> Bool {
  every other: List<Size> {
    if is_ordering(other, @size()) { @total(order) <= @total(other) }
  }
}

// The weight of the early uses between the pins and this member, if it takes this slot.
pub fn Member.pin_cost(self, slot: Size) -> Int {
  claim result == @pin_total(slot)

  @needs_pins.sum(pin => if slot < pin.slots_before_pin { pin.weight } else { 0 })
    + @needed_by_pins.sum(pin => if slot >= pin.slots_before_pin { pin.weight } else { 0 })
}

// The weight of all the early uses that involve a member.
pub fn Lineup.cost(self, order: [Size]) -> Int {
  var total = 0, is_placed = List.filled(@size(), false)
  for slot, index in order {
    member = @members[index]
    total += member.pin_cost(slot)
    total += member.needs.sum(need => if is_placed[need.other] { 0 } else { need.weight })
    is_placed[index] = true
  }

  total
}

// Returns the first of the cheapest.
pub fn Lineup.cheapest(self, orders: [List<Size>]) -> List<Size> {
  orders.min_by(order => @cost(order)) else panic("there's at least one order to choose from")
}

// Whether some member has reason to prefer one side of a pin, and could be on either.
pub fn Lineup.is_divided_by_pin(self) -> Bool {
  @members.any(member => {
    (member.needs_pins + member.needed_by_pins).any(pin => 0 < pin.slots_before_pin < @size())
  })
}

// The lineup of just these members, with no pins. They're numbered by their places in `group`.
pub fn Lineup.isolate(self, group: [Size]) -> Lineup {
  var numbers = Map<Size, Size>(), needs = List<Need>()
  for number, member in group { numbers[member] = number }
  for user, member in group {
    for link in @members[member].needs {
      definer = numbers.get(link.other) else continue
      needs.push(Need { user, definer, weight: link.weight })
    }
  }

  Lineup(List.filled(group.size, false), needs)
}
