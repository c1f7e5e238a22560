// What a rulebook has to keep when it's rewritten.
import ./legacy { Definition, Use }
import ./order { Order }
import ./survey { Survey }

pub data Entry { title: Text?, parent: Size?, is_pinned: Bool }

// Each list is in reading order.
pub data Meaning { contents: List<Entry>, definitions: List<Definition>, uses: List<Use> }

pub fn Meaning.of(survey: Survey) -> Meaning {
  contents = survey.book.sections.map(section => {
    Entry { title: section.title, parent: section.parent, is_pinned: section.is_pinned }
  })

  Meaning { contents, definitions: survey.definitions(), uses: survey.uses }
}

// What the book should mean once it's in this order, with a title from `titles` at each place.
pub fn Meaning.reordered(self, order: Order, titles: [Text?]) -> Meaning {
  places = order.places
  contents = List.filled_by(order.sections.size, place => {
    Entry { parent, is_pinned, .. } = @contents[order.sections[place]]
    Entry { title: titles[place], parent: parent.map(above => places[above]), is_pinned }
  })

  definitions = @definitions.map(each => Definition { ..each, section: places[each.section] })
  uses = @uses.map(use => {
    Use { ..use, section: places[use.section], defined_in: places[use.defined_in] }
  })

  Meaning {
    contents,
    definitions: definitions.sorted_by(definition => definition.section),
    uses: uses.sorted_by(use => use.section),
  }
}

// What would go wrong with a section.
pub type Harm =
  | left_open
  | heading
  | split
  | parent
  | pin
  | gained_definition(Text)
  | lost_definition(Text)
  | uses(Text)

pub fn Harm.wording(self) -> Text {
  match self {
    :left_open => "would leave a comment or a code block open"
    :heading => "would lose its heading"
    :split => "would gain a heading"
    :parent => "would have another parent"
    :pin => "would gain or lose a pin"
    :gained_definition(term) => "would come to define \"{term}\""
    :lost_definition(term) => "would no longer define \"{term}\""
    :uses(term) => "would have other uses of \"{term}\""
  }
}

pub data Fault { place: Size, harm: Harm }

// Where one list ends and the other goes on, they differ too.
fn first_difference<T: Equal>(left: [T], right: [T]) -> Size? {
  claim (result is none) == (left == right)

  common = min(left.size, right.size)
  for at in 0..common {
    if left[at] != right[at] { return at }
  }

  if left.size == right.size { none } else { common }
}

fn blame_contents(expected: [Entry], found: [Entry], place: Size) -> Fault {
  if found.size > expected.size and place > 0 { return Fault { place: place - 1, harm: :split } }

  wanted = expected[place]
  harm: Harm = match found.get(place) {
    some(entry) if entry.title == wanted.title => {
      if entry.parent != wanted.parent { :parent } else { :pin }
    }
    else => :heading
  }

  Fault { place, harm }
}

// If a definition moves, the fault is in the section that takes it.
fn blame_definitions(expected: [Definition], found: [Definition], at: Size) -> Fault {
  known = Set.of(expected)
  if found.first_where(definition => not known.has(definition)) is some(gained) {
    return Fault { place: gained.section, harm: :gained_definition(gained.term) }
  }

  Fault { place: expected[at].section, harm: :lost_definition(expected[at].term) }
}

fn blame_uses(expected: [Use], found: [Use], at: Size) -> Fault {
  differing = expected[at..].first_items(1) + found[at..].first_items(1)
  use = differing.min_by(each => each.section) else panic("one of the lists goes that far")
  Fault { place: use.section, harm: :uses(use.term) }
}

pub fn find_fault(expected: Meaning, found: Meaning) -> Fault? {
  // Every difference is a fault, and nothing else is.
  claim (result is none) == (expected == found)

  if first_difference(expected.contents, found.contents) is some(at) {
    return blame_contents(expected.contents, found.contents, at)
  }

  if first_difference(expected.definitions, found.definitions) is some(at) {
    return blame_definitions(expected.definitions, found.definitions, at)
  }

  blame_uses(expected.uses, found.uses, try first_difference(expected.uses, found.uses))
}
