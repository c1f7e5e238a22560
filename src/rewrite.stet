// Writes a rulebook out in a plan's order, with its reminders, and checks that it reads back.
import ./bold
import ./draft
import ./manuscript { Manuscript, Passage }
import ./markdown { Document }
import ./markdown/masks
import ./markdown/reader { Unclosed }
import ./meaning { Fault, Harm, Meaning, find_fault }
import ./plan { Plan }
import ./reminders { Pointer, line_for }
import ./rulebook { Rulebook }
import ./survey { Survey }

// The title and the line are those of the section at fault, as it was written.
pub data Refusal { title: Text?, line_number: Int, harm: Harm }

pub fn Refusal.message(self) -> Text {
  name = if @title is some(title) { "\"{title}\"" } else { "the opening text" }
  "line {@line_number}: the rulebook can't be rewritten, because {name} {@harm.wording()}"
}

// Only the marks of repeated bold may change in a title. If the heading reads as anything else, the
// old title is still expected of it, and reading the book back decides.
fn new_title(passage: Passage, written: Text?) -> Text? {
  title = try written
  if not title.has('*') { return title }

  heading = passage.lines[passage.heading_start..passage.heading_end].join("")
  alone = markdown.parse(heading) catch Unclosed(_) { return title }
  edited = alone.sections.first()?.title else return title
  if edited.replace("_", "*") == title.replace("_", "*") { edited } else { title }
}

// Returns each place's line of reminders. `titles` has each place's title.
fn reminder_lines(plan: Plan, titles: [Text?]) -> List<Text?> {
  places = plan.order.places
  var pointers = List.filled(places.size, List<Pointer>())
  for use in plan.reminders {
    written = titles[places[use.defined_in]] else panic("nothing comes before the opening text")

    // A copy of an anchor would come first, and so take over its links.
    title = masks.without_anchors(written).trim()
    pointers[places[use.section]].push(Pointer { term: use.term, title })
  }

  pointers.map(own => if own.is_empty() { none } else { some(line_for(own)) })
}

// If a book mixes line endings, moving its sections can change which is first. A second run mustn't
// change its reminders' endings for that reason alone.
fn reminder_ending(source: Str, manuscript: Manuscript, reminders: [Text?]) -> Text {
  for ending in manuscript.endings[1..] {
    if draft.render(manuscript, reminders, ending) == source { return ending }
  }

  manuscript.endings[0]
}

spec fn has_outline_of(book: Rulebook, plan: Plan) -> Bool {
  book.size() == plan.survey.book.size() and every section, written in plan.survey.book.sections {
    printed = book.sections[plan.order.places[section]]
    printed.is_pinned == written.is_pinned
      and printed.parent == written.parent.map(parent => plan.order.places[parent])
  }
}

// `document` is what was read from `source`, and `plan` is for its book.
pub fn render(source: Str, document: Document, plan: Plan) -> Text {
  // Rule 9, for the outline. It holds because the book is read back on every call.
  claim if succeeds { has_outline_of(markdown.parse(result), plan) }

  book = plan.survey.book
  order = plan.order.sections
  var manuscript = Manuscript.of(source, document)
  bold.demote_repeats(edit manuscript, plan.survey.repeats(), plan.order)
  moved = draft.reorder(manuscript, book, order)

  titles = List.filled_by(order.size, place => {
    new_title(moved.passages[place], book.sections[order[place]].title)
  })

  reminders = reminder_lines(plan, titles)
  text = draft.render(moved, reminders, reminder_ending(source, moved, reminders))

  expected = Meaning.of(plan.survey).reordered(plan.order, titles)
  fault = find_fault(expected, Meaning.of(Survey.of(markdown.parse(text)))) catch Unclosed(e) {
    Fault { place: draft.place_of_line(moved, reminders, e.line_number()), harm: :left_open }
  }

  Fault { place, harm } = fault else return text
  title = book.sections[order[place]].title
  fail Refusal { title, line_number: moved.passages[place].line_number, harm }
}
