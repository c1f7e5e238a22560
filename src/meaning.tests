import ./markdown

fn survey_of(source: Str) -> Survey { Survey.of(markdown.parse(source)) }

// Compares a book with one whose two chapters were to change places.
fn fault_in(rewritten: Str) -> Fault? {
  survey = survey_of("# a\n**port** ship\n## b <!-- pinned -->\nship\n# c\n**ship** **oar**")
  order = Order.checked(survey.book, [2, 0, 1]) else panic("that order is allowed")
  expected = Meaning.of(survey).reordered(order, ["c", "a", "b"])
  find_fault(expected, Meaning.of(survey_of(rewritten)))
}

const faithful = "# c\n**ship** **oar**\n# a\n**port** ship\n## b <!-- pinned -->\nship"

test "a book that has only been reordered has no fault" { expect fault_in(faithful) is none }

fn expect_fault(part: Str, changed: Str, place: Size, harm: Harm) {
  expect fault_in(faithful.replace(part, changed)) == Fault { place, harm }
}

test "a change to the contents is blamed on its section" {
  expect_fault("# a", "a", 1, :heading)
  expect_fault("# c", "text\n# c", 0, :heading)
  expect_fault("## b <!-- pinned -->", "b", 2, :heading)
  expect_fault("**oar**", "**oar**\n# d", 0, :split)
  expect_fault("\nship", "\nship\n# d", 2, :split)
  expect_fault("## b", "# b", 2, :parent)
  expect_fault("pinned", "loose", 2, :pin)
}

test "so is a change to the definitions or the uses" {
  expect_fault("**oar**", "**oar** **port**", 0, :gained_definition("port"))
  expect_fault("**oar**", "oar", 0, :lost_definition("oar"))
  expect_fault("** ship", "**", 1, :uses("ship"))
  expect_fault("\nship", "\nship ship", 2, :uses("ship"))
  expect_fault("\nship", "\nship port", 2, :uses("port"))
}
