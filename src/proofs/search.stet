// Why ordering each set of siblings by itself is enough.
part of search

proof fn ranks_are_places_among_siblings(book: Rulebook, ranks: [Int]) {
  require ranks.size == book.size()
  require every section, rank in ranks {
    rank == siblings_among(book, section, range_list(0, section))
  }

  claim are_ranks(book, ranks)

  prove every section, rank in ranks {
    written_children(book, parent_of(book, section)).get(rank) == section
  } by {
    written_place_among_siblings(book, section)
  }
}

spec fn are_ranks(book: Rulebook, ranks: [Int]) -> Bool {
  ranks.size == book.size() and every section, rank in ranks {
    written_children(book, parent_of(book, section)).get(rank) == section
  }
}

spec fn joins_children(book: Rulebook, need: Need, parent: Size?) -> Bool {
  need.user != need.definer
    and need.user < book.size()
    and need.definer < book.size()
    and parent_of(book, need.user) == parent
    and parent_of(book, need.definer) == parent
}

spec fn is_family(book: Rulebook, ranks: [Int], written: [Size], needs: [Need]) -> Bool {
  ordering.is_selection(written, book.size()) and every need in needs {
    need.user != need.definer
      and ranks.get(need.user) is some(user)
      and written.get(user) == need.user
      and ranks.get(need.definer) is some(definer)
      and written.get(definer) == need.definer
  }
}

// Whether `a` and `b` are two siblings, of which `a` holds `first`, and `b` holds `second`.
spec fn are_holders(book: Rulebook, first: Int, second: Int, a: Int, b: Int) -> Bool {
  a != b
    and parent_of(book, a) == parent_of(book, b)
    and is_within(book, first, a)
    and is_within(book, second, b)
}

proof fn places_are_positions(order: Order) {
  claim every section, place in order.places { position(order.sections, section) == place }
  claim is_ordering(order.sections, order.sections.size)

  ordering.distinct_items_are_an_ordering(order.sections, order.sections.size)
}

proof fn holders_decide(book: Rulebook, order: Order, first: Size, second: Size, a: Size, b: Size) {
  require is_allowed(book, order), first < book.size(), second < book.size()
  require are_holders(book, first, second, a, b)
  claim (order.places[first] < order.places[second])
    == (position(order.sections, a) < position(order.sections, b))

  // Each holder is in one piece, and the other can't be inside it.
  prove not is_within(book, a, b) and not is_within(book, b, a)
  prove is_joined_to(book, order, order.places[first], a)
  prove is_joined_to(book, order, order.places[second], b)
}

proof fn a_chapter_comes_first(book: Rulebook, order: Order, use: Use) {
  require is_allowed(book, order), use.section < book.size(), use.defined_in < book.size()
  require use.section != use.defined_in
  claim if is_within(book, use.defined_in, use.section) { is_early(order, use) }
  claim if is_within(book, use.section, use.defined_in) { not is_early(order, use) }
}

// Whether these needs explain all the difference between an order's score and the old one's.
spec fn accounts_for(survey: Survey, uses: [Use], needs: [Need], order: Order) -> Bool {
  opaque

  if is_allowed(survey.book, order) {
    weighted_total(order, uses) - weighted_total(survey.old_order, uses)
      == late_weight(needs, order.sections) - late_weight(needs, survey.old_order.sections)
  }
}

proof fn totals_grow(order: Order, uses: [Use], done: Int, needs: [Need], need: Need) {
  require 0 <= done < uses.size
  claim weighted_total(order, uses[..done + 1])
    == weighted_total(order, uses[..done])
      + if is_early(order, uses[done]) { uses[done].count } else { 0 }
  claim late_weight(needs + [need], order.sections)
    == late_weight(needs, order.sections)
      + if position(order.sections, need.user) < position(order.sections, need.definer) {
        need.weight
      } else {
        0
      }
}

proof fn one_more_use(survey: Survey, done: Int, needs: [Need]) {
  require 0 <= done < survey.uses.size
  require every order: Order { accounts_for(survey, survey.uses[..done], needs, order) }

  spec (book, use) = (survey.book, survey.uses[done])
  claim every order: Order {
    if is_within(book, use.section, use.defined_in)
        or is_within(book, use.defined_in, use.section) {
      accounts_for(survey, survey.uses[..done + 1], needs, order)
    }
  } by {
    prove accounts_for(survey, survey.uses[..done], needs, order)
    a_chapter_comes_first(book, survey.old_order, use)
    if is_allowed(book, order) { a_chapter_comes_first(book, order, use) }
  }

  claim every order: Order {
    every need: Need {
      if are_holders(book, use.section, use.defined_in, need.user, need.definer)
          and need.weight == use.count {
        accounts_for(survey, survey.uses[..done + 1], needs + [need], order)
      }
    }
  } by {
    prove accounts_for(survey, survey.uses[..done], needs, order)
    totals_grow(order, survey.uses, done, needs, need)
    totals_grow(survey.old_order, survey.uses, done, needs, need)
    holders_decide(book, survey.old_order, use.section, use.defined_in, need.user, need.definer)
    if is_allowed(book, order) {
      holders_decide(book, order, use.section, use.defined_in, need.user, need.definer)
    }
  }
}

// Whether two lists have these sections in the same order.
spec fn are_alike(sections: [Int], first: [Int], second: [Int]) -> Bool {
  opaque

  every a in sections {
    every b in sections {
      (position(first, a) < position(first, b)) == (position(second, a) < position(second, b))
    }
  }
}

spec fn seating_of(book: Rulebook, arranged: [Size], written: [Size], is_pinned: [Bool]) -> [Size] {
  opaque

  require is_arrangement(book, arranged, written), is_selection(written, book.size())
  require is_pinned.size == written.size
  require every at, section in written { book.sections.get(section)?.is_pinned == is_pinned[at] }
  claim is_seating(result, is_pinned) and agree(result, written, arranged)

  proof pigeonhole_in_range(written, section => section, 0, book.size())

  seating = arranged.map(section => position(written, section))
  proof permutation_map(arranged, written, section => position(written, section))
  prove written.map(section => position(written, section)) == range_list(0, written.size)
  proof ordering.ordering_has_each_once(seating, written.size)
  proof ordering.renumbering(seating, written, arranged, book.size())
  seating
}

proof fn numbers_dont_matter(
  needs: [Need],
  numbered: [Need],
  written: [Int],
  seating: [Int],
  arranged: [Int],
) {
  require agree(seating, written, arranged), numbered.size == needs.size
  require every at, need in numbered {
    written.get(need.user) == needs[at].user
      and written.get(need.definer) == needs[at].definer
      and need.weight == needs[at].weight
  }

  decreases needs.size
  claim late_weight(numbered, seating) == late_weight(needs, arranged)

  if needs.size > 0 {
    numbers_dont_matter(
      needs[..needs.size - 1],
      numbered[..needs.size - 1],
      written,
      seating,
      arranged,
    )
  }
}

spec fn needs_under(book: Rulebook, needs: [Need], parent: Size?) -> [Need] {
  needs.filter(need => parent_of(book, need.user) == parent)
}

// Whether this order of a parent's children does as well as the old one, or if `is_exact`, as any.
spec fn does_well(
  survey: Survey,
  needs: [Need],
  is_exact: Bool,
  parent: Size?,
  arranged: [Int],
) -> Bool {
  opaque

  (written, own) = (written_children(survey.book, parent), needs_under(survey.book, needs, parent))
  every rival: List<Size> {
    if is_arrangement(survey.book, rival, written)
        and (is_exact or are_alike(written, rival, survey.old_order.sections)) {
      late_weight(own, arranged) <= late_weight(own, rival)
    }
  }
}

proof fn children_keep_their_order(book: Rulebook, sections: [Int], parent: Size?, a: Int, b: Int) {
  require parent_of(book, a) == parent, parent_of(book, b) == parent
  decreases sections.size

  spec children = children_in(book, sections, parent)
  claim (position(children, a) < position(children, b))
    == (position(sections, a) < position(sections, b))

  if sections.size > 0 {
    spec (first, rest) = (sections[..1], sections[1..])
    children_keep_their_order(book, rest, parent, a, b)
  }
}

proof fn an_order_arranges_each_family(book: Rulebook, order: Order, parent: Size?) {
  require is_allowed(book, order)

  spec (written, children) =
    (written_children(book, parent), children_in(book, order.sections, parent))
  claim is_arrangement(book, children, written) and are_alike(written, children, order.sections)

  places_are_positions(order)
  children_are_a_selection(book, written, parent)
  prove every at, section in written {
    book.sections.get(section)?.is_pinned != true or children.get(at) == section
  } by {
    written_place_among_siblings(book, section)
    place_among_siblings(book, order.sections, order.places[section])
  }

  prove every a in written {
    every b in written {
      (position(children, a) < position(children, b))
        == (position(order.sections, a) < position(order.sections, b))
    }
  } by {
    children_keep_their_order(book, order.sections, parent, a, b)
  }
}

proof fn only_the_family_matters(book: Rulebook, own: [Need], sections: [Int], parent: Size?) {
  require every need in own { joins_children(book, need, parent) }
  decreases own.size
  claim late_weight(own, children_in(book, sections, parent)) == late_weight(own, sections)

  if own.last() is some(last) {
    only_the_family_matters(book, own[..own.size - 1], sections, parent)
    children_keep_their_order(book, sections, parent, last.user, last.definer)
  }
}

// The needs between chapters, and between the children of each section below `end`.
spec fn needs_up_to(book: Rulebook, needs: [Need], end: Int) -> [Need] {
  needs.filter(need => (parent_of(book, need.user) else -1) < end)
}

proof fn one_more_family(book: Rulebook, needs: [Need], sections: [Int], parent: Size) {
  decreases needs.size
  claim late_weight(needs_up_to(book, needs, parent + 1), sections)
    == late_weight(needs_up_to(book, needs, parent), sections)
      + late_weight(needs_under(book, needs, parent), sections)

  if needs.size > 0 {
    one_more_family(book, needs[..needs.size - 1], sections, parent)
  }
}

proof fn families_add_up(book: Rulebook, needs: [Need], first: [Int], second: [Int], end: Size) {
  require every parent: Size? {
    late_weight(needs_under(book, needs, parent), first)
      <= late_weight(needs_under(book, needs, parent), second)
  }

  decreases end
  claim late_weight(needs_up_to(book, needs, end), first)
    <= late_weight(needs_up_to(book, needs, end), second)

  if end == 0 {
    prove needs_up_to(book, needs, 0) == needs_under(book, needs, none)
  } else {
    families_add_up(book, needs, first, second, end - 1)
    one_more_family(book, needs, first, end - 1)
    one_more_family(book, needs, second, end - 1)
  }
}

proof fn each_family_does_as_well(
  survey: Survey,
  needs: [Need],
  is_exact: Bool,
  order: Order,
  rival: Order,
) {
  spec book = survey.book

  require is_allowed(book, order), is_allowed(book, rival), is_exact or rival == survey.old_order
  require every need in needs { joins_children(book, need, parent_of(book, need.user)) }
  require accounts_for(survey, survey.uses, needs, order),
    accounts_for(survey, survey.uses, needs, rival)
  require every parent: Size? {
    children_in(book, order.sections, parent).is_empty()
      or does_well(survey, needs, is_exact, parent, children_in(book, order.sections, parent))
  }

  claim weighted_total(order, survey.uses) <= weighted_total(rival, survey.uses)

  prove every parent: Size? {
    late_weight(needs_under(book, needs, parent), order.sections)
      <= late_weight(needs_under(book, needs, parent), rival.sections)
  } by {
    spec (own, written) = (needs_under(book, needs, parent), written_children(book, parent))
    spec (ours, theirs) =
      (children_in(book, order.sections, parent), children_in(book, rival.sections, parent))
    an_order_arranges_each_family(book, order, parent)
    an_order_arranges_each_family(book, rival, parent)
    permutation_size(ours, written)
    permutation_size(theirs, written)
    children_are_a_selection(book, theirs, parent)
    prove late_weight(own, ours) <= late_weight(own, theirs)
    only_the_family_matters(book, own, order.sections, parent)
    only_the_family_matters(book, own, rival.sections, parent)
  }

  families_add_up(book, needs, order.sections, rival.sections, book.size())
  prove needs_up_to(book, needs, book.size()) == needs
}
