// Why ordering each set of siblings by itself is enough.
part of search

proof fn ranks_are_places_among_siblings(book: Rulebook, ranks: [Int]) {
  require ranks.size == book.size()
  require every section, rank in ranks {
    rank == siblings_among(book, section, range_list(0, section))
  }

  claim are_ranks(book, ranks)

  prove every section, rank in ranks {
    written_children(book, parent_of(book, section)).get(rank) == section
  } by {
    written_place_among_siblings(book, section)
  }
}

spec fn are_ranks(book: Rulebook, ranks: [Int]) -> Bool {
  ranks.size == book.size() and every section, rank in ranks {
    written_children(book, parent_of(book, section)).get(rank) == section
  }
}

spec fn joins_children(book: Rulebook, need: Need, parent: Size?) -> Bool {
  need.user != need.definer
    and need.user < book.size()
    and need.definer < book.size()
    and parent_of(book, need.user) == parent
    and parent_of(book, need.definer) == parent
}

spec fn is_family(book: Rulebook, ranks: [Int], written: [Size], needs: [Need]) -> Bool {
  ordering.is_selection(written, book.size()) and every need in needs {
    need.user != need.definer
      and ranks.get(need.user) is some(user)
      and written.get(user) == need.user
      and ranks.get(need.definer) is some(definer)
      and written.get(definer) == need.definer
  }
}
