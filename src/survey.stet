// What the old Python module says about a rulebook. Nothing can be proved about that module, so its
// answers are checked here, where they come in.
import ./legacy { Definition, Legacy, Repeat, Use }
import ./order { Order, is_allowed }
import ./rulebook { Rulebook, Section }

pub type Survey {
  pub readonly book: Rulebook,
  pub readonly uses: List<Use>,
  pub readonly old_order: Order,
}
  claim every use in @uses { joins_two_sections(@book, use) }
  claim is_allowed(@book, @old_order)

pub type WrongAnswer = counts | order | bold

pub WrongAnswer is Shown {
  fn text(self) -> LogLine {
    match self {
      :counts => "it counted a use that isn't between two sections"
      :order => "its order loses a section, splits a chapter or moves a pin"
      :bold => "it found bold text that isn't in the book"
    }
  }
}

fn joins_two_sections(book: Rulebook, use: Use) -> Bool {
  use.section < book.size() and use.defined_in < book.size() and use.section != use.defined_in
}

// A reader meets the terms in a heading too.
fn full_text(section: Section) -> Text {
  title = (section.shown_title else section.title) else return section.body
  "{title}\n\n{section.body}"
}

pub fn Survey.of(take book: Rulebook) -> Survey {
  claim if succeeds { result.book == old book }

  // The old module sees each section's whole body, and ranks by all the uses it counted.
  claim before Legacy.count_uses(texts) {
    texts.size == book.size()
      and every index, section in book.sections { texts[index].ends_with(section.body) }
  }

  claim before Legacy.order_by_citations(_, _, ranked_by) {
    any Legacy.count_uses returned counted { ranked_by == counted }
  }

  // The old module's counts and its order are kept just as it gave them.
  claim if succeeds {
    any Legacy.count_uses returned counted { result.uses == counted }
  }

  claim if succeeds {
    any Legacy.order_by_citations returned sections { result.old_order.sections == sections }
  }

  uses = Legacy.count_uses(book.sections.map(full_text))
  if not uses.all(use => joins_two_sections(book, use)) { fail WrongAnswer.counts }

  parents = book.sections.map(section => section.parent)
  pinned = book.sections.map(section => section.is_pinned)
  proposed = Legacy.order_by_citations(parents, pinned, uses)
  old_order = Order.checked(book, proposed) else fail WrongAnswer.order

  Survey { book, uses, old_order }
}

pub fn Survey.definitions(self) -> List<Definition> {
  definitions = Legacy.list_definitions(@book.sections.map(full_text))
  if definitions.any(definition => definition.section >= @book.size()) { fail WrongAnswer.bold }
  definitions
}

pub fn Survey.repeats(self) -> List<Repeat> {
  texts = @book.sections.map(full_text)
  asterisks = texts.map(text => text.count("*"))
  repeats = Legacy.find_repeats(texts)
  for repeat in repeats {
    is_in_book = repeat.defined_in < repeat.section < texts.size
      and repeat.opener + 2 <= repeat.closer <= asterisks[repeat.section] - 2
    if not is_in_book { fail WrongAnswer.bold }
  }

  repeats
}
