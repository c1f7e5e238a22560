import random
import ./markdown
import ./model
import ./plan { Plan }

fn plan_for(book: Rulebook) -> Plan {
  survey = Survey.of(book)
  Plan.checked(survey, propose(survey)) else panic("the proposal broke a rule")
}

test "the most cited section waits for one that it needs" {
  plan = plan_for(markdown.parse("# a\nships, ships\n# b\nA **ship** docks.\n# c\nTo **dock**."))
  expect plan.order.sections == [2, 1, 0] and plan.old_score == 1 and plan.score == 0
}

test "a chapter's use of its own subsection's term needs a reminder in any order" {
  plan = plan_for(markdown.parse("# a\nships\n## b\n**ship**"))
  expect plan.reminders == [Use { section: 0, term: "ship", defined_in: 1, count: 1 }]
}

test "a book with no sections has an empty order" {
  expect plan_for(markdown.parse("")).order.sections.is_empty()
}

test "no allowed order of a small book scores better" (seed: u64) {
  var rng = random.new(seed)
  size = rng.between(1, 7)
  book = model.random_book(edit rng, size)
  best = model.allowed_orders(book).map(order => model.early_uses(book, order)).min()

  plan = plan_for(book)
  expect plan.score == best
  if model.early_uses(book, book.written_order()) == best {
    expect plan.order.sections == book.written_order()
  }
}

test "a larger book's scores are what a reader would count" (seed: u64) {
  var rng = random.new(seed)
  size = rng.between(8, 60)
  book = model.random_book(edit rng, size)

  plan = plan_for(book)
  expect plan.score == model.early_uses(book, plan.order.sections)
  expect plan.old_score == model.early_uses(book, plan.survey.old_order.sections)
  expect plan.score <= model.early_uses(book, book.written_order())
}
