// Writes a plan out for the rulebook's authors.
import printf
import ./legacy { Use }
import ./order { sibling_ranks }
import ./plan { Plan, is_early }
import ./rulebook { Rulebook, Section }

// A section's number, which is [2, 1] for 2.1.
type Number { parts: List<Int> = [] }

Number is Shown {
  fn text(self) -> Text { @parts.map(part => "{part}").join(".") }
}

// Returns each section's number. Every section in `reading_order` has to come after its parent.
fn number_sections(book: Rulebook, reading_order: [Size]) -> List<Number> {
  // Any opening text is number 0, so that the chapters still count from 1.
  has_opening = book.sections.first() is some(first) and first.title is none
  first_number = if has_opening { 0 } else { 1 }

  ranks = sibling_ranks(book, reading_order)
  var numbers = List.filled(book.size(), Number {})
  for place, section in reading_order {
    numbers[section].parts = match book.sections[section].parent {
      some(parent) => numbers[parent].parts + [ranks[place] + 1]
      none => [ranks[place] + first_number]
    }
  }

  numbers
}

// What one line of the report says.
pub type Line =
  | fixed(Wording)
  | entry(section: Size)  // in the table of contents
  | old_score
  | new_score
  | label(section: Size)  // above that section's reminders
  | reminder(Use)

pub table Wording | text: Str {
  contents        | "Contents"
  scores          | "Uses before definition"
  reminders       | "Reminders"
  no_reminders    | "No reminders are needed."
  blank           | ""
}

// Whether the line above a reminder is its own section's label, or another of its reminders.
spec fn is_under_its_label(lines: [Line], at: Int) -> Bool {
  if lines.get(at) is some(:reminder(use)) {
    match lines.get(at - 1) {
      some(:label(section)) => section == use.section
      some(:reminder(above)) => above.section == use.section
      else => false
    }
  }
}

fn reminder_lines(reminders: [Use]) -> List<Line> {
  claim every use: Use { result.count_of(:reminder(use)) == reminders.count_of(use) }
  claim every at, line in result {
    line is :label(_) | :reminder(_) and is_under_its_label(result, at)
  }

  var lines = List<Line>()
  for index, use in reminders {
    invariant index == 0 or lines.last() == Line.reminder(reminders[index - 1])

    if reminders.get(index - 1)?.section != use.section { lines.push(:label(use.section)) }
    lines.push(:reminder(use))
  }

  lines
}

pub fn lay_out(plan: Plan) -> List<Line> {
  // The contents list the sections in the new order, and each section is listed once.
  claim every place, section in plan.order.sections { result.get(place + 1) == Line.entry(section) }
  claim every section: Size {
    result.count_of(:entry(section)) == if section < plan.survey.book.size() { 1 } else { 0 }
  }

  // Each early use that the old module counted gets one reminder, and no other use gets any.
  claim every use: Use {
    result.count_of(:reminder(use))
      == if is_early(plan.order, use) { plan.survey.uses.count_of(use) } else { 0 }
  }

  claim every at in 0..result.size { is_under_its_label(result, at) }
  claim result.count_of(:old_score) == 1 and result.count_of(:new_score) == 1

  entries = plan.order.sections.map(section => Line.entry(section))
  middle: List<Line> = [
    :fixed(:blank),
    :fixed(:scores),
    :old_score,
    :new_score,
    :fixed(:blank),
    :fixed(if plan.reminders.is_empty() { :no_reminders } else { :reminders }),
  ]

  [Line.fixed(:contents)] + entries + middle + reminder_lines(plan.reminders)
}

// Each section's number in the new order, and as it was written.
data Numbering { now: List<Number>, written: List<Number> }

fn Numbering.of(plan: Plan) -> Numbering {
  book = plan.survey.book
  Numbering {
    now: number_sections(book, plan.order.sections),
    written: number_sections(book, book.written_order()),
  }
}

fn heading(plan: Plan, numbering: Numbering, section: Size) -> Text {
  title = plan.survey.book.sections[section].title else "(opening text)"
  "{numbering.now[section]} {printf.replace_control_chars(title)}"
}

fn entry(plan: Plan, numbering: Numbering, section: Size) -> Text {
  (number, written) = (numbering.now[section], numbering.written[section])
  var text = "  ".repeat(number.parts.size) + heading(plan, numbering, section)
  if plan.survey.book.sections[section].is_pinned { text.add("  [pinned]") }
  if written != number { text.add("  [written as {written}]") }
  text
}

fn Line.text(self, plan: Plan, numbering: Numbering) -> Text {
  // No title or term can add a line of its own to the report.
  claim not result.has('\n')

  match self {
    :fixed(wording) => wording.text
    :entry(section) => entry(plan, numbering, section)
    :old_score => "  old order: {plan.old_score}"
    :new_score => "  new order: {plan.score}"
    :label(section) => "  {heading(plan, numbering, section)}"
    :reminder(use) => {
      term = printf.replace_control_chars(use.term)
      definition = heading(plan, numbering, use.defined_in)
      "    {term} ({use.count.with_noun("use", "uses")}): see {definition}"
    }
  }
}

pub fn render(plan: Plan) -> Text {
  claim result == lay_out(plan).flat_map(line => line.text(plan, Numbering.of(plan)).bytes + "\n")

  numbering = Numbering.of(plan)
  var text = ""
  for line in lay_out(plan) { text.add("{line.text(plan, numbering)}\n") }
  text
}
