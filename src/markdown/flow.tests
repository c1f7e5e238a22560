import server/scenarios
import ../main { expect_report }
import ./samples { anchor, body }

test "an indented line is code, unless it continues a paragraph or a list" {
  expect body("\t[b](x)\n    - [c](x)") == "\t[b](x)\n    - [c](x)\n"
  expect body("- ```\n  ```\n\n    [c](x)") == "\n\n\n    c\n"
  expect body("b\n    [c](x)") == "b\n    c\n"
  expect body("1. b\n\n    [c](x)\n\nd\n\n    [e](x)") == "1. b\n\n    c\n\nd\n\n    [e](x)\n"
}

test "a list ends in a block quote whose marks are indented, but not in a quote that it holds" {
  expect body(" > - a\n >\n > b\n >\n >     [c](x)").ends_with("[c](x)\n")
  expect body("- a\n\n  > b\n\n    [c](x)").ends_with(" c\n")
}

test "an indented line under a list marker is code for an anchor, but not for a link" {
  above = each("- b", "- b\n\n c", "b\n2. c", "* * *")
  expect body("{above}\n\n      [d](x){anchor}").ends_with(" d{anchor}\n")
}

test "in a list item's code, an anchor's words count and an address doesn't" with scenarios {
  rules = """
    # Welcome <!-- pinned -->
    1. Deal.

        See [this](ship).

    Then type:

        [go](port) <a id="coin"></a>

    - Or type:

          [go](oar) <a id="map"></a>

    > - Rest.
    >
    > Then type:
    >
    >     [go](wind)

    # Terms
    A **ship**, a **port**, a **coin**, an **oar**, a **map** and the **wind**.

    """

  expected = """
    Contents
      1 Welcome  [pinned]
      2 Terms

    Uses before definition
      old order: 4
      new order: 4

    Reminders
      1 Welcome
        port (1 use): see 2 Terms
        coin (1 use): see 2 Terms
        map (1 use): see 2 Terms
        wind (1 use): see 2 Terms

    """

  expect_report(rules, expected)
}
