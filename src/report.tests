import random
import ./model
import ./search
import ./survey { Survey }

test "the report has each section once and in order, and every early use" (seed: u64) {
  var rng = random.new(seed)
  size = rng.between(1, 30)
  book = model.random_book(edit rng, size)
  survey = Survey.of(book)
  order = search.propose(survey)
  report = render(Plan.checked(survey, order) else panic("the proposal broke a rule"))
  [contents_part, _, reminders_part] = report.split_text("\n\n").list() else panic("three parts")

  titles = contents_part.lines()[1..].filter_map(line => line.words().get(1))
  expect titles.join(" ") == order.map(section => "S{section}").join(" ")

  counts = reminders_part.split('(').filter_map(rest => rest.cut(' ').0.to_int())
  expect counts.sum() == model.early_uses(book, order)
}
