// Why a lineup's cost, which is added up by member, is the cost of the needs that it was made from.
part of lineup

spec fn all_shares(members: [Member], order: [Int]) -> Int {
  opaque

  range_list(0, members.size).sum(index => share_of(members, order, index))
}

proof fn shares_add_up_in_any_order(lineup: Lineup) {
  claim every order: List<Size> {
    if is_ordering(order, lineup.size()) {
      lineup.total(order) == all_shares(lineup.members, order)
    }
  }
}

proof fn changing_one_member(before: [Member], after: [Member], order: [Int], index: Int) {
  require before.size == after.size, 0 <= index < before.size
  require every other in 0..before.size {
    other == index or share_of(after, order, other) == share_of(before, order, other)
  }

  claim all_shares(after, order) - share_of(after, order, index)
    == all_shares(before, order) - share_of(before, order, index)

  sum_differs_at(
    range_list(0, before.size),
    index,
    each => share_of(after, order, each),
    each => share_of(before, order, each),
  )
}
