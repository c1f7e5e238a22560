import ./markdown

const source = "# Ships and ports\nA **ship** needs a port.\n# Harbors\nA **port** is safe."

test "the old module counts the uses in headings and in text" {
  expect Survey.of(markdown.parse(source)).uses
    == [Use { section: 0, term: "port", defined_in: 1, count: 2 }]
}

test "a use that isn't between two sections is refused" {
  (section, defined_in) = each((0, 2), (2, 0), (1, 1))
  Legacy.count_uses.answer_next([Use { section, term: "port", defined_in, count: 1 }])
  expect Survey.of(markdown.parse(source)) fails WrongAnswer.counts
}

test "the old order puts the most cited section first" {
  expect Survey.of(markdown.parse(source)).old_order.sections == [1, 0]
}

test "an old order that breaks a rule is refused" {
  Legacy.order_by_citations.answer_next([1, 1])
  expect Survey.of(markdown.parse(source)) fails WrongAnswer.order
}
