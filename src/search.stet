// Proposes an order for a whole rulebook.
//
// Since a chapter moves as one piece, a use is early or not by the order of just two siblings: the
// one that holds the use, and the one that holds the definition. So each set of siblings can be
// ordered by itself.
import ./legacy { Use }
import ./lineup { Need }
import ./order {
  Order, children_in, is_allowed, is_arrangement, is_within, listed, parent_of, sibling_ranks,
  siblings_among, written_children, children_are_a_selection, written_place_among_siblings,
}
import ./ordering
import ./rulebook { Rulebook }
import ./siblings
import ./survey { Survey }

part proofs/search

// Returns the siblings that hold these two sections. There are none if one of those is inside the
// other, and then no order makes a difference.
fn deciding_siblings(book: Rulebook, first: Size, second: Size) -> (Size, Size)? {
  require first < book.size(), second < book.size()
  decreases first + second
  claim match result {
    some((a, b)) => a != b
      and a <= first
      and b <= second
      and parent_of(book, a) == parent_of(book, b)
      and is_within(book, first, a)
      and is_within(book, second, b)
    none => is_within(book, first, second) or is_within(book, second, first)
  }

  if first == second { return none }

  // Of two different parents, the one that was written later can't hold the other.
  match (book.sections[first].parent, book.sections[second].parent) {
    (some(above), other) if above > (other else -1) => deciding_siblings(book, above, second)
    (other, some(above)) if above > (other else -1) => deciding_siblings(book, first, above)
    else => (first, second)
  }
}

// Each use as a need between the two sections whose order decides it.
fn find_needs(survey: Survey) -> List<Need> {
  claim every need in result {
    joins_children(survey.book, need, parent_of(survey.book, need.user))
  }

  var needs = List<Need>()
  for use in survey.uses {
    (user, definer) = deciding_siblings(survey.book, use.section, use.defined_in) else continue
    needs.push(Need { user, definer, weight: use.count })
  }

  needs
}

fn find_children(book: Rulebook) -> Map<Size?, List<Size>> {
  claim every parent: Size? { listed(result, parent) == written_children(book, parent) }

  var children = Map<Size?, List<Size>>()
  for index, section in book.sections {
    invariant every parent: Size? {
      listed(children, parent) == children_in(book, range_list(0, index), parent)
    }

    children.get_or_insert(section.parent, []).push(index)
  }

  children
}

fn pins_of(book: Rulebook, sections: [Size]) -> List<Bool> {
  sections.map(section => book.sections[section].is_pinned)
}

// Numbers the two ends of each need by their places among their siblings.
fn renumbered(needs: [Need], ranks: [Int]) -> List<Need> {
  needs.map(need => Need { ..need, user: ranks[need.user], definer: ranks[need.definer] })
}

// Orders the sections that have one parent, given the needs between them.
fn arrange_children(survey: Survey, ranks: [Int], written: [Size], needs: [Need]) -> List<Size> {
  proved require is_family(survey.book, ranks, written, needs)
  claim is_arrangement(survey.book, result, written)

  old_places: List<Size> = written.map(section => survey.old_order.places[section])
  seating = siblings.arrange(pins_of(survey.book, written), renumbered(needs, ranks), old_places)
  arranged: List<Size> = seating.map(sibling => written[sibling])
  proof ordering.renumbering(seating, written, arranged, survey.book.size())
  arranged
}

pub fn propose(survey: Survey) -> Order {
  claim is_allowed(survey.book, result)

  book = survey.book
  ranks = sibling_ranks(book, book.written_order())
  proof ranks_are_places_among_siblings(book, ranks)
  families = find_children(book)
  needs = find_needs(survey).group_by(need => book.sections.get(need.user)?.parent)

  var children = Map<Size?, List<Size>>()
  for parent, written in families {
    invariant every each: Size? {
      _rest.has(each) or is_arrangement(book, listed(children, each), written_children(book, each))
    }

    proof children_are_a_selection(book, written, parent)
    children[parent] = arrange_children(survey, ranks, written, needs.get(parent) else [])
  }

  Order.assembled(book, children)
}
