// Why comparing each section with the one before it is enough to keep every chapter whole.
part of order

spec fn follows_its_parent(book: Rulebook, order: Order, place: Int) -> Bool {
  if book.sections.get(order.sections[place])?.parent is some(parent) {
    place > 0 and is_within(book, order.sections[place - 1], parent)
  }
}

proof fn walk_back_to_chapter(book: Rulebook, order: Order, place: Int, chapter: Int) {
  require 0 <= place < order.sections.size, 0 <= chapter < order.sections.size
  require every each in 0..order.sections.size { follows_its_parent(book, order, each) }
  decreases place
  claim is_joined_to(book, order, place, chapter)

  if place > 0 and book.sections.get(order.sections[place])?.parent is some(parent) {
    within_is_transitive(book, order.sections[place - 1], parent, chapter)
    walk_back_to_chapter(book, order, place - 1, chapter)
  }
}

proof fn within_is_transitive(book: Rulebook, inner: Int, middle: Int, outer: Int) {
  claim if is_within(book, inner, middle) and is_within(book, middle, outer) {
    is_within(book, inner, outer)
  }
}
