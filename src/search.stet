// Proposes an order for a whole rulebook.
//
// Since a chapter moves as one piece, a use is early or not by the order of just two siblings: the
// one that holds the use, and the one that holds the definition. So each set of siblings can be
// ordered by itself.
import ./circles
import ./legacy { Use }
import ./lineup { Need }
import ./order {
  Order, children_are_a_selection, children_in, is_allowed, is_arrangement, is_joined_to, is_within,
  listed, parent_of, place_among_siblings, sibling_ranks, siblings_among, written_children,
  written_place_among_siblings,
}
import ./ordering { agree, is_ordering, is_ranked_by, is_selection, position }
import ./plan { is_early, weighted_total }
import ./rulebook { Rulebook }
import ./siblings { is_seating, late_weight }
import ./survey { Survey }

part proofs/search

// Returns the siblings that hold these two sections. There are none if one of those is inside the
// other, and then no order makes a difference.
fn deciding_siblings(book: Rulebook, first: Size, second: Size) -> (Size, Size)? {
  require first < book.size(), second < book.size()
  decreases first + second
  claim match result {
    some((a, b)) => are_holders(book, first, second, a, b)
    none => is_within(book, first, second) or is_within(book, second, first)
  }

  if first == second { return none }

  // Of two different parents, the one that was written later can't hold the other.
  match (book.sections[first].parent, book.sections[second].parent) {
    (some(above), other) if above > (other else -1) => deciding_siblings(book, above, second)
    (other, some(above)) if above > (other else -1) => deciding_siblings(book, first, above)
    else => (first, second)
  }
}

// Each use as a need between the two sections whose order decides it.
fn find_needs(survey: Survey) -> List<Need> {
  claim every need in result {
    joins_children(survey.book, need, parent_of(survey.book, need.user))
  }

  claim every order: Order { accounts_for(survey, survey.uses, result, order) }

  var needs = List<Need>()
  for done, use in survey.uses {
    invariant every order: Order { accounts_for(survey, survey.uses[..done], needs, order) }

    proof one_more_use(survey, done, needs)
    (user, definer) = deciding_siblings(survey.book, use.section, use.defined_in) else continue
    needs.push(Need { user, definer, weight: use.count })
  }

  needs
}

fn by_parent(book: Rulebook, needs: [Need]) -> Map<Size?, List<Need>> {
  claim every parent: Size? {
    (result.get(parent) else []) == needs_under(book, needs, parent)
  }

  var groups = Map<Size?, List<Need>>()
  for done, need in needs {
    invariant every parent: Size? {
      (groups.get(parent) else []) == needs_under(book, needs[..done], parent)
    }

    groups.get_or_insert(book.sections[need.user].parent, []).push(need)
  }

  groups
}

fn find_children(book: Rulebook) -> Map<Size?, List<Size>> {
  claim every parent: Size? { listed(result, parent) == written_children(book, parent) }

  var children = Map<Size?, List<Size>>()
  for index, section in book.sections {
    invariant every parent: Size? {
      listed(children, parent) == children_in(book, range_list(0, index), parent)
    }

    children.get_or_insert(section.parent, []).push(index)
  }

  children
}

fn pins_of(book: Rulebook, sections: [Size]) -> List<Bool> {
  sections.map(section => book.sections[section].is_pinned)
}

// Numbers the two ends of each need by their places among their siblings.
fn renumbered(needs: [Need], ranks: [Int]) -> List<Need> {
  needs.map(need => Need { ..need, user: ranks[need.user], definer: ranks[need.definer] })
}

fn is_searched_exactly(book: Rulebook, ranks: [Int], written: [Size], needs: [Need]) -> Bool {
  circles.has_only_small_groups(
    siblings.lineup_of(pins_of(book, written), renumbered(needs, ranks))
  )
}

// Rule 6's condition. Only claims and tests use this.
pub fn has_only_small_groups(survey: Survey) -> Bool {
  book = survey.book
  ranks = sibling_ranks(book, book.written_order())
  needs = by_parent(book, find_needs(survey))
  every parent, written in find_children(book) {
    is_searched_exactly(book, ranks, written, needs.get(parent) else [])
  }
}

// Orders the sections that have one parent, given the needs between them.
fn arrange_children(survey: Survey, ranks: [Int], written: [Size], needs: [Need]) -> List<Size> {
  proved require is_family(survey.book, ranks, written, needs)
  claim is_arrangement(survey.book, result, written)
  claim every rival: List<Size> {
    if is_arrangement(survey.book, rival, written)
        and (are_alike(written, rival, survey.old_order.sections)
          or is_searched_exactly(survey.book, ranks, written, needs)) {
      late_weight(needs, result) <= late_weight(needs, rival)
    }
  }

  old_places: List<Size> = written.map(section => survey.old_order.places[section])
  seating = siblings.arrange(pins_of(survey.book, written), renumbered(needs, ranks), old_places)
  arranged: List<Size> = seating.map(sibling => written[sibling])
  proof ordering.renumbering(seating, written, arranged, survey.book.size())
  prove every rival: List<Size> {
    if is_arrangement(survey.book, rival, written)
        and (are_alike(written, rival, survey.old_order.sections)
          or is_searched_exactly(survey.book, ranks, written, needs)) {
      late_weight(needs, arranged) <= late_weight(needs, rival)
    }
  } by {
    spec other = seating_of(survey.book, rival, written, pins_of(survey.book, written))
    places_are_positions(survey.old_order)
    prove if are_alike(written, rival, survey.old_order.sections) {
      is_ranked_by(other, old_places)
    }

    numbers_dont_matter(needs, renumbered(needs, ranks), written, seating, arranged)
    numbers_dont_matter(needs, renumbered(needs, ranks), written, other, rival)
  }

  arranged
}

pub fn propose(survey: Survey) -> Order {
  claim is_allowed(survey.book, result)

  // Rule 5.
  claim weighted_total(result, survey.uses) <= weighted_total(survey.old_order, survey.uses)

  // Rule 6.
  claim every rival: Order {
    if has_only_small_groups(survey) and is_allowed(survey.book, rival) {
      weighted_total(result, survey.uses) <= weighted_total(rival, survey.uses)
    }
  }

  book = survey.book
  ranks = sibling_ranks(book, book.written_order())
  proof ranks_are_places_among_siblings(book, ranks)
  families = find_children(book)
  all_needs = find_needs(survey)
  needs = by_parent(book, all_needs)
  spec is_exact = has_only_small_groups(survey)

  var children = Map<Size?, List<Size>>()
  for parent, written in families {
    invariant every each: Size? {
      _rest.has(each) or is_arrangement(book, listed(children, each), written_children(book, each))
    }

    invariant every each, arranged in children {
      does_well(survey, all_needs, is_exact, each, arranged)
    }

    proof children_are_a_selection(book, written, parent)
    arranged = arrange_children(survey, ranks, written, needs.get(parent) else [])
    prove if is_exact {
      is_searched_exactly(book, ranks, written, needs.get(parent) else [])
    }

    prove does_well(survey, all_needs, is_exact, parent, arranged)
    children[parent] = arranged
  }

  order = Order.assembled(book, children)
  prove every rival: Order {
    if is_allowed(book, rival) and (is_exact or rival == survey.old_order) {
      weighted_total(order, survey.uses) <= weighted_total(rival, survey.uses)
    }
  } by {
    each_family_does_as_well(survey, all_needs, is_exact, order, rival)
  }

  order
}
