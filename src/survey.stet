// What the old Python module says about a rulebook. Nothing can be proved about that module, so its
// answers are checked here, where they come in.
import ./legacy { Legacy, Use }
import ./rulebook { Rulebook, Section }

pub type Survey { pub readonly book: Rulebook, pub readonly uses: List<Use> }
  claim every use in @uses { joins_two_sections(@book, use) }

pub type WrongAnswer = counts

pub WrongAnswer is Shown {
  fn text(self) -> LogLine {
    match self {
      :counts => "the old module counted a use that isn't between two sections"
    }
  }
}

fn joins_two_sections(book: Rulebook, use: Use) -> Bool {
  use.section < book.size() and use.defined_in < book.size() and use.section != use.defined_in
}

// A reader meets the terms in a heading too.
fn full_text(section: Section) -> Text {
  if section.title is some(title) { "{title}\n\n{section.body}" } else { section.body }
}

pub fn Survey.of(take book: Rulebook) -> Survey {
  claim if succeeds { result.book == old book }

  uses = Legacy.count_uses(book.sections.map(full_text))
  if not uses.all(use => joins_two_sections(book, use)) { fail WrongAnswer.counts }

  Survey { book, uses }
}
