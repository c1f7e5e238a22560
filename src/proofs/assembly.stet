// Why walking down from the chapters gives an allowed order.
part of order

spec fn is_threaded(book: Rulebook, sections: [Int]) -> Bool {
  every place, section in sections {
    if parent_of(book, section) is some(parent) {
      place > 0 and is_within(book, sections[place - 1], parent)
    }
  }
}

spec fn is_opened(done: [Int], parent: Size?) -> Bool {
  if parent is some(section) { done.has(section) }
}

// Whether `done + ahead` is the whole order, less the subsections of what isn't done yet.
spec fn is_walk(
  book: Rulebook,
  children: Map<Size?, List<Size>>,
  done: [Int],
  ahead: [Int],
) -> Bool {
  opaque

  is_threaded(book, done + ahead) and every parent: Size? {
    children_in(book, done + ahead, parent)
      == if is_opened(done, parent) { listed(children, parent) } else { [] }
  }
}

pub proof fn children_are_a_selection(book: Rulebook, arranged: [Int], parent: Size?) {
  require is_permutation(arranged, written_children(book, parent))
  claim is_selection(arranged, book.size())
  claim every section in arranged { parent_of(book, section) == parent }
  claim every section in 0..book.size() {
    parent_of(book, section) != parent or arranged.has(section)
  }

  permutation_distinct(arranged, written_children(book, parent), section => section)
}

proof fn children_have_one_parent(book: Rulebook, arranged: [Int], parent: Size?) {
  require every section in arranged { parent_of(book, section) == parent }
  claim every other: Size? {
    children_in(book, arranged, other) == if other == parent { arranged } else { [] }
  }
}

proof fn the_walk_begins(book: Rulebook, children: Map<Size?, List<Size>>, ahead: [Int]) {
  require arranges_all(book, children), ahead == listed(children, none)
  claim is_walk(book, children, [], ahead)

  children_are_a_selection(book, ahead, none)
}

proof fn the_next_section_is_new(
  book: Rulebook,
  children: Map<Size?, List<Size>>,
  done: [Int],
  ahead: [Int],
) {
  require arranges_all(book, children), is_walk(book, children, done, ahead), ahead.size > 0
  claim not done.has(ahead[0])

  spec parent = parent_of(book, ahead[0])
  children_are_a_selection(book, listed(children, parent), parent)
  counting_among_siblings(book, done + ahead, ahead[0])
}

proof fn counting_among_siblings(book: Rulebook, sections: [Int], section: Int) {
  claim children_in(book, sections, parent_of(book, section)).count_of(section)
    == sections.count_of(section)
}

proof fn subsections_keep_the_thread(book: Rulebook, before: [Int], inserted: [Int], after: [Int]) {
  require before.size > 0, is_threaded(book, before + after)
  require every section in inserted { parent_of(book, section) == before[before.size - 1] }
  claim is_threaded(book, before + inserted + after)
}

proof fn the_walk_goes_on(
  book: Rulebook,
  children: Map<Size?, List<Size>>,
  done: [Size],
  ahead: [Size],
) {
  require arranges_all(book, children), is_walk(book, children, done, ahead), ahead.size > 0
  claim is_walk(book, children, done + [ahead[0]], listed(children, ahead[0]) + ahead[1..])

  spec (before, inserted, after) = (done + [ahead[0]], listed(children, ahead[0]), ahead[1..])
  prove done + ahead == before + after
  the_next_section_is_new(book, children, done, ahead)
  children_are_a_selection(book, inserted, ahead[0])
  children_have_one_parent(book, inserted, ahead[0])
  subsections_keep_the_thread(book, before, inserted, after)
}

proof fn every_section_is_reached(
  book: Rulebook,
  children: Map<Size?, List<Size>>,
  sections: [Int],
  section: Int,
) {
  require arranges_all(book, children),
    is_walk(book, children, sections, []),
    0 <= section < book.size()
  decreases section
  claim sections.has(section)

  spec parent = parent_of(book, section)
  if parent is some(above) { every_section_is_reached(book, children, sections, above) }
  children_are_a_selection(book, listed(children, parent), parent)
}

proof fn the_walk_ends(book: Rulebook, children: Map<Size?, List<Size>>, sections: [Size]) {
  require arranges_all(book, children), is_walk(book, children, sections, [])
  claim every parent: Size? {
    children_in(book, sections, parent) == listed(children, parent)
  }

  claim is_ordering(sections, book.size()) and is_threaded(book, sections)

  prove every parent: Size? {
    children_in(book, sections, parent) == listed(children, parent)
  } by {
    children_are_a_selection(book, listed(children, parent), parent)
    if parent is some(above) and listed(children, parent).first() is some(child) {
      prove above < child
      every_section_is_reached(book, children, sections, above)
    }
  }

  prove every section: Size {
    sections.count_of(section) == range_list(0, book.size()).count_of(section)
  } by {
    spec parent = parent_of(book, section)
    counting_among_siblings(book, sections, section)
    counting_among_siblings(book, range_list(0, book.size()), section)
    permutation_count_of(listed(children, parent), written_children(book, parent), section)
  }
}

pub proof fn place_among_siblings(book: Rulebook, sections: [Int], place: Int) {
  require 0 <= place < sections.size
  claim children_in(book, sections, parent_of(book, sections[place]))
      .get(siblings_among(book, sections[place], sections[..place]))
    == sections[place]
}

pub proof fn written_place_among_siblings(book: Rulebook, section: Int) {
  require 0 <= section < book.size()
  claim written_children(book, parent_of(book, section))
      .get(siblings_among(book, section, range_list(0, section)))
    == section

  place_among_siblings(book, range_list(0, book.size()), section)
}

proof fn arranged_children_are_allowed(book: Rulebook, order: Order) {
  require order.sections.size == book.size(), is_threaded(book, order.sections)
  require every parent: Size? {
    is_arrangement(book, children_in(book, order.sections, parent), written_children(book, parent))
  }

  claim is_allowed(book, order)

  prove has_every_section_once(book, order.sections)
  prove every chapter in 0..book.size() {
    every place in 0..book.size() { is_joined_to(book, order, place, chapter) }
  } by {
    walk_back_to_chapter(book, order, place, chapter)
  }

  prove every section, place in order.places {
    if book.sections.get(section)?.is_pinned == true {
      siblings_among(book, section, order.sections[..place])
        == siblings_among(book, section, range_list(0, section))
    }
  } by {
    spec parent = parent_of(book, section)
    place_among_siblings(book, order.sections, place)
    written_place_among_siblings(book, section)
    children_are_a_selection(book, children_in(book, order.sections, parent), parent)
  }
}
