// Writes a plan out for the rulebook's authors.
import printf
import ./order { sibling_ranks }
import ./plan { Plan }
import ./rulebook { Rulebook, Section }

// A section's number, which is [2, 1] for 2.1.
type Number { parts: List<Int> = [] }

Number is Shown {
  fn text(self) -> Text { @parts.map(part => "{part}").join(".") }
}

// Returns each section's number. Every section in `reading_order` has to come after its parent.
fn number_sections(book: Rulebook, reading_order: [Size]) -> List<Number> {
  // Any opening text is number 0, so that the chapters still count from 1.
  has_opening = book.sections.first() is some(first) and first.title is none
  first_number = if has_opening { 0 } else { 1 }

  ranks = sibling_ranks(book, reading_order)
  var numbers = List.filled(book.size(), Number {})
  for place, section in reading_order {
    numbers[section].parts = match book.sections[section].parent {
      some(parent) => numbers[parent].parts + [ranks[place] + 1]
      none => [ranks[place] + first_number]
    }
  }

  numbers
}

fn heading(section: Section, number: Number) -> Text {
  title = section.title else "(opening text)"
  "{number} {printf.replace_control_chars(title)}"
}

fn contents(plan: Plan, numbers: [Number]) -> Text {
  book = plan.survey.book
  written_numbers = number_sections(book, book.written_order())
  var text = "Contents\n"
  for index in plan.order.sections {
    section = book.sections[index]
    text.add("  ".repeat(numbers[index].parts.size))
    text.add(heading(section, numbers[index]))
    if section.is_pinned { text.add("  [pinned]") }
    if written_numbers[index] != numbers[index] {
      text.add("  [written as {written_numbers[index]}]")
    }

    text.add("\n")
  }

  text
}

fn scores(plan: Plan) -> Text {
  "Uses before definition\n  old order: {plan.old_score}\n  new order: {plan.score}\n"
}

fn reminders(plan: Plan, numbers: [Number]) -> Text {
  if plan.reminders.is_empty() { return "No reminders are needed.\n" }

  sections = plan.survey.book.sections
  var text = "Reminders\n"
  for uses in plan.reminders.chunks_by(use => use.section) {
    text.add("  {heading(sections[uses[0].section], numbers[uses[0].section])}\n")
    for use in uses {
      term = printf.replace_control_chars(use.term)
      definition = heading(sections[use.defined_in], numbers[use.defined_in])
      text.add("    {term} ({use.count.with_noun("use", "uses")}): see {definition}\n")
    }
  }

  text
}

pub fn render(plan: Plan) -> Text {
  numbers = number_sections(plan.survey.book, plan.order.sections)
  [contents(plan, numbers), scores(plan), reminders(plan, numbers)].join("\n")
}
