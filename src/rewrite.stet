// Writes a rulebook out in a plan's order, with its reminders, and checks that it reads back.
import ./draft
import ./manuscript { Manuscript }
import ./markdown { Document, Unclosed }
import ./meaning { Fault, Harm, Meaning, find_fault }
import ./plan { Plan }
import ./reminders { Pointer, line_for }
import ./survey { Survey }

// The title and the line are those of the section at fault, as it was written.
pub data Refusal { title: Text?, line_number: Int, harm: Harm }

pub fn Refusal.message(self) -> Text {
  name = if @title is some(title) { "\"{title}\"" } else { "the opening text" }
  "line {@line_number}: the rulebook can't be rewritten, because {name} {@harm.wording()}"
}

// Returns each place's line of reminders. `titles` has each place's title.
fn reminder_lines(plan: Plan, titles: [Text?]) -> List<Text?> {
  places = plan.order.places
  var pointers = List.filled(places.size, List<Pointer>())
  for use in plan.reminders {
    title = titles[places[use.defined_in]] else panic("nothing comes before the opening text")
    pointers[places[use.section]].push(Pointer { term: use.term, title })
  }

  pointers.map(own => if own.is_empty() { none } else { some(line_for(own)) })
}

// If a book mixes line endings, moving its sections can change which is first. A second run mustn't
// change its reminders' endings for that reason alone.
fn reminder_ending(source: Str, manuscript: Manuscript, reminders: [Text?]) -> Text {
  for ending in manuscript.endings[1..] {
    if draft.render(manuscript, reminders, ending) == source { return ending }
  }

  manuscript.endings[0]
}

// `document` is what was read from `source`, and `plan` is for its book.
pub fn render(source: Str, document: Document, plan: Plan) -> Text {
  book = plan.survey.book
  order = plan.order.sections
  titles = order.map(section => book.sections[section].title)
  expected = Meaning.of(plan.survey).reordered(plan.order, titles)

  moved = draft.reorder(Manuscript.of(source, document), book, order)
  reminders = reminder_lines(plan, titles)
  text = draft.render(moved, reminders, reminder_ending(source, moved, reminders))

  fault = find_fault(expected, Meaning.of(Survey.of(markdown.parse(text)))) catch Unclosed(e) {
    Fault { place: draft.place_of_line(moved, reminders, e.line_number()), harm: :left_open }
  }

  Fault { place, harm } = fault else return text
  title = book.sections[order[place]].title
  fail Refusal { title, line_number: moved.passages[place].line_number, harm }
}
