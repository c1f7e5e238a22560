// Puts a whole order together from the orders of each section's children.
part of order

pub spec fn parent_of(book: Rulebook, section: Int) -> Size? { book.sections.get(section)?.parent }

// The sections that have this parent, in the order that `sections` has them.
pub spec fn children_in(book: Rulebook, sections: [Int], parent: Size?) -> [Int] {
  sections.filter(section => parent_of(book, section) == parent)
}

pub spec fn written_children(book: Rulebook, parent: Size?) -> [Int] {
  children_in(book, range_list(0, book.size()), parent)
}

// Whether `arranged` has the same sections as `written`, with each pinned one in the same place.
pub spec fn is_arrangement(book: Rulebook, arranged: [Int], written: [Int]) -> Bool {
  is_permutation(arranged, written) and every place, section in written {
    book.sections.get(section)?.is_pinned != true or arranged.get(place) == section
  }
}

pub spec fn listed(children: Map<Size?, List<Size>>, parent: Size?) -> [Int] {
  children.get(parent) else []
}

pub spec fn arranges_all(book: Rulebook, children: Map<Size?, List<Size>>) -> Bool {
  every parent: Size? {
    is_arrangement(book, listed(children, parent), written_children(book, parent))
  }
}

// `children` has the chapters under none, and each section's subsections under that section.
pub fn Order.assembled(book: Rulebook, children: Map<Size?, List<Size>>) -> Order {
  proved require arranges_all(book, children)
  claim is_allowed(book, result)
  claim every parent: Size? {
    children_in(book, result.sections, parent) == listed(children, parent)
  }

  var sections = List<Size>(), waiting: List<Size> = (children.get(none) else []).reversed()
  proof the_walk_begins(book, children, waiting.reversed())
  while waiting.last() is some(section) {
    invariant is_walk(book, children, sections, waiting.reversed())

    spec (done, ahead) = (sections, waiting.reversed())
    sections.push(section)
    _ = waiting.pop()
    waiting.append((children.get(section) else []).reversed())
    proof the_walk_goes_on(book, children, done, ahead)
  }

  proof the_walk_ends(book, children, sections)
  proof ordering_has_each_once(sections, book.size())
  var places: List<Size> = List.filled(book.size(), 0)
  for place, section in sections {
    invariant every earlier in 0..place { places.get(sections[earlier]) == earlier }

    places[section] = place
  }

  order = Order { sections, places }
  proof arranged_children_are_allowed(book, order)
  order
}
