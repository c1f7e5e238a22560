import random
import ./markdown
import ./model

fn accepts(source: Str, sections: [Size]) -> Bool {
  Order.checked(markdown.parse(source), sections) is not none
}

test "a section can't be lost, repeated or made up" {
  expect accepts("# a\n# b", [1, 0]) and accepts("", [])
  expect not accepts("# a\n# b", [1])
  expect not accepts("# a\n# b", [1, 1])
  expect not accepts("# a\n# b", [0, 2])
  expect not accepts("# a\n# b", [0, 1, 2])
}

test "a subsection can't leave its chapter" {
  source = "# a\n## b\n# c"
  expect accepts(source, [2, 0, 1])
  expect not accepts(source, [1, 0, 2])
  expect not accepts(source, [0, 2, 1])
}

test "a pinned subsection keeps its place in a chapter that moves" {
  source = "# a\n## b <!-- pinned -->\n## c\n# d"
  expect accepts(source, [3, 0, 1, 2])
  expect not accepts(source, [0, 2, 1, 3])
}

test "the check accepts the allowed orders, and no others" (seed: u64) {
  var rng = random.new(seed)
  size = rng.between(0, 6)
  book = model.random_book(edit rng, size)
  allowed = Set.of(model.allowed_orders(book))
  for sections in model.permutations(model.numbers_below(size)) {
    expect (Order.checked(book, sections) is not none) == allowed.has(sections)
  }
}
