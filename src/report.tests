import random
import ./model
import ./search { plan_for }

test "the report has each section once and in order, and every early use" (seed: u64) {
  var rng = random.new(seed)
  size = rng.between(1, 30)
  book = model.random_book(edit rng, size)
  plan = plan_for(book)
  order = plan.order.sections
  report = render(plan)
  [contents_part, _, reminders_part] = report.split_text("\n\n").list() else panic("three parts")

  titles = contents_part.lines()[1..].filter_map(line => line.words().get(1))
  expect titles.join(" ") == order.map(section => "S{section}").join(" ")

  counts = reminders_part.split('(').filter_map(rest => rest.cut(' ').0.to_int())
  expect counts.sum() == model.early_uses(book, order)
}

fn plain_number(book: Rulebook, order: [Size], section: Size) -> Text {
  parent = book.sections[section].parent
  siblings = order.filter(other => book.sections[other].parent == parent)
  own = 1 + (siblings.find(section) else panic("a section was lost"))
  if parent is some(above) { "{plain_number(book, order, above)}.{own}" } else { "{own}" }
}

// Writes a random book's report from its words, without the old module's counts.
fn plain_report(book: Rulebook, order: [Size], old_order: [Size]) -> Text {
  var contents = "", reminders = ""
  for place, section in order {
    number = plain_number(book, order, section)
    written = plain_number(book, book.written_order(), section)
    pin = if book.sections[section].is_pinned { "  [pinned]" } else { "" }
    moved = if number != written { "  [written as {written}]" } else { "" }
    contents.add("{"  ".repeat(1 + number.count("."))}{number} S{section}{pin}{moved}\n")

    var early = Map<Size, Int>()
    for word in book.sections[section].body.words() {
      for later in order[place + 1..] {
        if word == "t{later}" { early.increment(later) }
      }
    }

    if not early.is_empty() { reminders.add("  {number} S{section}\n") }
    for later, count in early {
      uses = if count == 1 { "1 use" } else { "{count} uses" }
      reminders.add("    t{later} ({uses}): see {plain_number(book, order, later)} S{later}\n")
    }
  }

  (old_score, score) = (model.early_uses(book, old_order), model.early_uses(book, order))
  scores = "Uses before definition\n  old order: {old_score}\n  new order: {score}\n"
  ending = if score == 0 { "No reminders are needed.\n" } else { "Reminders\n{reminders}" }
  "Contents\n{contents}\n{scores}\n{ending}"
}

test "the whole report is what a plain writer gives" (seed: u64) {
  var rng = random.new(seed)
  size = rng.between(1, 30)
  book = model.random_book(edit rng, size)
  plan = plan_for(book)
  expect render(plan) == plain_report(book, plan.order.sections, plan.survey.old_order.sections)
}
