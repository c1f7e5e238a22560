// Proposes an order for a whole rulebook.
//
// Since a chapter moves as one piece, a use is early or not by the order of just two siblings: the
// one that holds the use, and the one that holds the definition. So each set of siblings can be
// ordered by itself.
import ./legacy { Use }
import ./lineup { Need }
import ./order { sibling_ranks }
import ./rulebook { Rulebook }
import ./siblings
import ./survey { Survey }

// The section's chapter, and each level below that down to the section itself.
fn path_to(book: Rulebook, section: Size) -> List<Size> {
  match book.sections[section].parent {
    some(parent) => path_to(book, parent) + [section]
    none => [section]
  }
}

// Returns the siblings that hold the use and its definition. There are none if one of those
// sections is inside the other, and then no order makes a difference.
fn deciding_siblings(book: Rulebook, use: Use) -> (Size, Size)? {
  to_definition = path_to(book, use.defined_in)
  for depth, user in path_to(book, use.section) {
    definer = try to_definition.get(depth)
    if user != definer { return (user, definer) }
  }

  none
}

// Each use as a need between the two sections whose order decides it.
fn find_needs(book: Rulebook, uses: [Use]) -> List<Need> {
  uses.filter_map(use => {
    (user, definer) = try deciding_siblings(book, use)
    Need { user, definer, weight: use.count }
  })
}

fn reading_order(children: Map<Size?, List<Size>>, parent: Size?) -> List<Size> {
  sections = children.get(parent) else return []
  sections.flat_map(section => [section] + reading_order(children, section))
}

// Returns the sections in reading order.
pub fn propose(survey: Survey) -> List<Size> {
  book = survey.book
  ranks = sibling_ranks(book, book.written_order())
  needs = find_needs(book, survey.uses).group_by(need => book.sections[need.user].parent)

  var children = Map<Size?, List<Size>>()
  for parent, written in book.written_order().group_by(section => book.sections[section].parent) {
    order = siblings.arrange(
      written.map(section => book.sections[section].is_pinned),
      (needs.get(parent) else []).map(need => Need {
        ..need,
        user: ranks[need.user],
        definer: ranks[need.definer],
      }),
      written.map(section => survey.old_order.places[section]),
    )

    children[parent] = order.map(sibling => written[sibling])
  }

  reading_order(children, none)
}
