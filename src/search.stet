// Proposes an order for a whole rulebook.
//
// Since a chapter moves as one piece, a use is early or not by the order of just two siblings: the
// one that holds the use, and the one that holds the definition. So each set of siblings can be
// ordered by itself.
import ./circles
import ./legacy { Use }
import ./lineup { Lineup, Need }
import ./order { sibling_ranks }
import ./rulebook { Rulebook }
import ./survey { Survey }

// The sections that have one parent, in written order, and how often each uses another's terms.
type Siblings { sections: List<Size> = [], weights: Map<(Size, Size), Int> = Map() }

// The section's chapter, and each level below that down to the section itself.
fn path_to(book: Rulebook, section: Size) -> List<Size> {
  match book.sections[section].parent {
    some(parent) => path_to(book, parent) + [section]
    none => [section]
  }
}

// Returns the siblings that hold the use and its definition. There are none if one of those
// sections is inside the other, and then no order makes a difference.
fn deciding_siblings(book: Rulebook, use: Use) -> (Size, Size)? {
  to_definition = path_to(book, use.defined_in)
  for depth, user in path_to(book, use.section) {
    definer = try to_definition.get(depth)
    if user != definer { return (user, definer) }
  }

  none
}

fn siblings_by_parent(book: Rulebook, uses: [Use]) -> Map<Size?, Siblings> {
  var by_parent = Map<Size?, Siblings>()
  for index, section in book.sections {
    by_parent.get_or_insert(section.parent, Siblings {}).sections.push(index)
  }

  for use in uses {
    (user, definer) = deciding_siblings(book, use) else continue
    edit siblings = by_parent.get(book.sections[user].parent) else panic("every parent was added")
    siblings.weights.get_or_insert((user, definer), 0) += use.count
  }

  by_parent
}

fn reading_order(children: Map<Size?, List<Size>>, parent: Size?) -> List<Size> {
  sections = children.get(parent) else return []
  sections.flat_map(section => [section] + reading_order(children, section))
}

// Returns the sections in reading order.
pub fn propose(survey: Survey) -> List<Size> {
  book = survey.book
  ranks = sibling_ranks(book, book.written_order())

  var children = Map<Size?, List<Size>>()
  for parent, siblings in siblings_by_parent(book, survey.uses) {
    sections = siblings.sections
    is_pinned = sections.map(section => book.sections[section].is_pinned)
    movable = sections.filter(section => not book.sections[section].is_pinned)
    needs = siblings.weights.map(((user, definer), weight) => {
      Need { user: ranks[user], definer: ranks[definer], weight }
    })

    old_places: List<Size> = movable.map(section => survey.old_order.places[section])
    var arranged = copy sections
    for slot, member in circles.arrange(Lineup(is_pinned, needs), old_places) {
      arranged[ranks[movable[slot]]] = movable[member]
    }

    children[parent] = arranged
  }

  reading_order(children, none)
}
