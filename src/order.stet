// An order of a rulebook's sections, and the rules on which orders are allowed.
import ./ordering { is_ordering, is_selection, ordering_has_each_once }
import ./rulebook { Rulebook }

part assembly, proofs/assembly, proofs/order

// `sections` is in reading order, and `places` says where each section is in that list.
pub type Order { pub readonly sections: List<Size>, pub readonly places: List<Size> }
  claim @places.size == @sections.size
  claim every place, section in @sections { @places.get(section) == place }
  claim every section, place in @places { @sections.get(place) == section }

pub spec fn is_allowed(book: Rulebook, order: Order) -> Bool {
  has_every_section_once(book, order.sections)
    and keeps_chapters_whole(book, order)
    and keeps_pins(book, order)
}

// Rule 1 of NOTES.md.
pub spec fn has_every_section_once(book: Rulebook, sections: [Size]) -> Bool {
  sections.size == book.size()
    and every section in 0..book.size() { sections.count(each => each == section) == 1 }
}

// Whether `section` is `chapter` itself, or a subsection of it at any depth.
pub spec fn is_within(book: Rulebook, section: Int, chapter: Int) -> Bool {
  decreases section
  claim if result { chapter <= section }

  section == chapter
    or (book.sections.get(section)?.parent is some(parent) and is_within(book, parent, chapter))
}

// Rule 2.
pub spec fn keeps_chapters_whole(book: Rulebook, order: Order) -> Bool {
  every chapter in 0..order.places.size {
    every place in 0..order.sections.size { is_joined_to(book, order, place, chapter) }
  }
}

// If the section at `place` belongs to `chapter`, it comes after that chapter's heading, and all
// that's between them belongs to the chapter too.
pub spec fn is_joined_to(book: Rulebook, order: Order, place: Int, chapter: Int) -> Bool {
  heading = order.places[chapter]
  if is_within(book, order.sections[place], chapter) {
    heading <= place
      and every between in heading..place { is_within(book, order.sections[between], chapter) }
  }
}

// Rule 3. A pinned section comes after as many of its siblings as it did when it was written.
pub spec fn keeps_pins(book: Rulebook, order: Order) -> Bool {
  every section, place in order.places {
    if book.sections.get(section)?.is_pinned == true {
      siblings_among(book, section, order.sections[..place])
        == siblings_among(book, section, range_list(0, section))
    }
  }
}

pub spec fn siblings_among(book: Rulebook, section: Int, others: [Int]) -> Int {
  others.count(other => book.sections.get(other)?.parent == book.sections.get(section)?.parent)
}

// Returns none if these sections, in this order, would break a rule.
pub fn Order.checked(book: Rulebook, sections: [Size]) -> Order? {
  claim if result is some(order) { order.sections == sections and is_allowed(book, order) }

  // No allowed order is refused.
  claim every order: Order {
    if order.sections == sections and is_allowed(book, order) { result == order }
  }

  if sections.size != book.size() { return none }
  order = Order { sections, places: try invert(sections) }
  if not follows_outline(book, order) or not has_pins_in_place(book, order) { return none }

  order
}

spec fn are_inverses(sections: [Size], places: [Size]) -> Bool {
  places.size == sections.size
    and (every place, section in sections { places.get(section) == place })
    and (every section, place in places { sections.get(place) == section })
}

// Returns where each of the numbers below `sections.size` is, unless one is missing.
fn invert(sections: [Size]) -> List<Size>? {
  claim if result is some(places) { are_inverses(sections, places) }
  claim every places: List<Size> {
    if are_inverses(sections, places) { result == places }
  }

  var places: List<Size> = List.filled(sections.size, 0)
  for place, section in sections {
    invariant every earlier in sections[..place] {
      earlier < places.size and sections.get(places[earlier]) == earlier
    }

    if section >= places.size { return none }
    places[section] = place
  }

  is_inverse = (every place, section in sections { places.get(section) == place })
    and (every section, place in places { sections.get(place) == section })
  if is_inverse { places } else { none }
}

// Whether each subsection comes right after its parent, or after another part of its parent.
fn follows_outline(book: Rulebook, order: Order) -> Bool {
  require order.sections.size == book.size()
  claim result == keeps_chapters_whole(book, order)

  for place, section in order.sections {
    // This is all that the loop checks, and the lemma below gets the rule from it.
    invariant every earlier in 0..place { follows_its_parent(book, order, earlier) }

    parent = book.sections[section].parent else continue
    if place == 0 or not encloses(book, parent, order.sections[place - 1]) {
      prove not is_joined_to(book, order, place, parent)
      return false
    }
  }

  prove every chapter in 0..book.size() {
    every place in 0..book.size() { is_joined_to(book, order, place, chapter) }
  } by {
    walk_back_to_chapter(book, order, place, chapter)
  }

  true
}

fn encloses(book: Rulebook, chapter: Size, section: Size) -> Bool {
  require section < book.size()
  claim result == is_within(book, section, chapter)

  section == chapter
    or (book.sections[section].parent is some(parent) and encloses(book, chapter, parent))
}

fn has_pins_in_place(book: Rulebook, order: Order) -> Bool {
  require order.sections.size == book.size()
  claim result == keeps_pins(book, order)

  written = sibling_ranks(book, book.written_order())
  ranks = sibling_ranks(book, order.sections)
  every section, place in order.places {
    not book.sections[section].is_pinned or ranks[place] == written[section]
  }
}

// For each place in `sections`, returns how many siblings come before the section that's there.
pub fn sibling_ranks(book: Rulebook, sections: [Size]) -> List<Int> {
  claim result.size == sections.size
  claim every place, section in sections {
    result[place] == siblings_among(book, section, sections[..place])
  }

  var ranks = List<Int>(), children_seen = Map<Size?, Int>()
  for place, section in sections {
    invariant every parent: Size? {
      (children_seen.get(parent) else 0)
        == sections[..place].count(other => book.sections.get(other)?.parent == parent)
    }

    invariant ranks.size == place and every at in 0..place {
      ranks[at] == siblings_among(book, sections[at], sections[..at])
    }

    parent = book.sections[section].parent
    ranks.push(children_seen.get(parent) else 0)
    children_seen.increment(parent)
  }

  ranks
}
