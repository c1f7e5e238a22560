import random
import ./markdown
import ./model
import ./plan { Plan }
import ./rulebook { Section }

// Proposes an order and checks it, as the command does.
pub fn plan_for(book: Rulebook) -> Plan {
  survey = Survey.of(book)
  Plan.checked(survey, propose(survey).sections) else panic("the proposal broke a rule")
}

test "the most cited section waits for one that it needs" {
  plan = plan_for(markdown.parse("# a\nships, ships\n# b\nA **ship** docks.\n# c\nTo **dock**."))
  expect plan.order.sections == [2, 1, 0] and plan.old_score == 1 and plan.score == 0
}

test "a chapter's use of its own subsection's term needs a reminder in any order" {
  plan = plan_for(markdown.parse("# a\nships\n## b\n**ship**"))
  expect plan.reminders == [Use { section: 0, term: "ship", defined_in: 1, count: 1 }]
}

test "a book with no sections has an empty order" {
  expect plan_for(markdown.parse("")).order.sections.is_empty()
}

test "no allowed order of a small book scores better" (seed: u64) {
  var rng = random.new(seed)
  size = rng.between(1, 7)
  book = model.random_book(edit rng, size)
  best = model.allowed_orders(book).map(order => model.early_uses(book, order)).min()

  plan = plan_for(book)
  expect plan.score == best
  expect model.least_early_uses(book) == best
  if model.early_uses(book, book.written_order()) == best {
    expect plan.order.sections == book.written_order()
  }
}

test "a larger book's scores are what a reader would count" (seed: u64) {
  var rng = random.new(seed)
  size = rng.between(8, 60)
  book = model.random_book(edit rng, size)

  plan = plan_for(book)
  expect plan.score == model.early_uses(book, plan.order.sections)
  expect plan.old_score == model.early_uses(book, plan.survey.old_order.sections)
  expect plan.score <= model.early_uses(book, book.written_order())
}

test "no allowed order of a book with many levels and pins scores better" (seed: u64) {
  var rng = random.new(seed)
  size = rng.between(8, 14)
  book = model.random_book(edit rng, size)
  expect plan_for(book).score == model.least_early_uses(book)
}

// README.md promises 16, so this doesn't take the number from the code.
test "no allowed order of 16 tangled siblings scores better, with or without pins" {
  set_time_limit(120s)
  var rng = random.new(each(1, 2))
  book = model.tangled_book(edit rng, movable: 16, pins: each(0, 1, 4))
  expect has_only_small_groups(Survey.of(book))
  expect plan_for(book).score == model.least_early_uses(book)
}

// Chapter n defines tn, and uses these terms.
fn flat_book(used: [List<Size>]) -> Rulebook {
  Rulebook {
    sections: List.filled_by(used.size, index => {
      Section { title: "S", body: "**t{index}** {used[index].map(term => "t{term}").join(" ")}" }
    }),
  }
}

test "each of several circles of 16 gets its best order, between a pin at each end" {
  set_time_limit(120s)
  var rng = random.new(3)
  circle = List.filled_by(16, _ => List.filled_by(30, _ => Size(rng.below(16))))

  // Three copies of the circle are shuffled together, and each also uses the one before it.
  var chapters = List.filled_by(48, at => Size(at + 1))
  rng.shuffle(edit chapters)
  var used = List.filled(50, List<Size>())
  for at, chapter in chapters {
    used[chapter] = circle[at % 16].map(term => chapters[at - at % 16 + term]) + [0, 49]
    if at >= 16 { used[chapter].push(chapters[at - 16]) }
  }

  var sections = flat_book(used).sections
  for end in [0, 49] { sections[end].is_pinned = true }

  expect has_only_small_groups(Survey.of(Rulebook { sections }))

  // In any order, all 48 use the last chapter's term too early.
  expect plan_for(Rulebook { sections }).score == 3 * model.least_early_uses(flat_book(circle)) + 48
}

test "17 tangled siblings aren't a small group, and still get an order that passes the check" {
  var rng = random.new(1)
  book = model.tangled_book(edit rng, movable: 17, pins: each(0, 4))
  expect not has_only_small_groups(Survey.of(book))
  expect plan_for(book).score < model.early_uses(book, book.written_order())
}

test "a chain of 19 with a pin in its middle needs no reminders" {
  var sections = flat_book(List.filled_by(19, index => [Size(index + 1)])).sections
  sections[9].is_pinned = true
  expect plan_for(Rulebook { sections }).score == 0
}

test "an order that needs no reminders is found at any size, wherever the pins are" (seed: u64) {
  var rng = random.new(seed)
  var planted = model.numbers_below(rng.between(17, 50))
  rng.shuffle(edit planted)

  // Each pinned chapter is where the planted order has it.
  pins = List.filled_by(rng.between(0, 4), _ => Size(rng.below(planted.size)))
  for pin in pins {
    planted.swap(pin, planted.find(pin) else panic("a chapter was lost"))
  }

  var used = List.filled(planted.size, List<Size>())
  for place in 1..planted.size {
    used[planted[place]] = List.filled_by(rng.between(0, 4), _ => planted[rng.below(place)])
  }

  var sections = flat_book(used).sections
  for pin in pins { sections[pin].is_pinned = true }
  expect plan_for(Rulebook { sections }).score == 0
}
