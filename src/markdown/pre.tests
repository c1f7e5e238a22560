import server/scenarios
import ../main { expect_book, expect_refusal }
import ../markdown { parse }
import ./samples { body, titles }

test "only a line that begins with the tag opens a <pre> block" {
  line = each(
    "<pre",
    "<pre\t>",
    "<prefix>",
    "    <pre>",
    "\t<pre>",
    "b <pre>",
    "- <pre>",
    "> <pre>",
    "<!-- b --><pre>",
    "<!--\n<pre>\n-->",
    "b <!--\n<pre>\n-->",
    "```\n<pre>\n```",
    "<pre></pre><pre>",
  )
  expect titles("---\na: b\n<pre>\n---\n# a\n{line}\n# c\n</pre>") == ["a", "c"]
}

test "a <pre> block is no part of a title" {
  expect titles("# a\nb\n<pre></pre>{each("", " c")}\n===") == ["a"]
  expect titles("# a\n{each("b", "- b", "> b")}\n<pre></pre>\nc\n===") == ["a", "c"]
}

test "what follows a </pre> on its line is outside the code" {
  expect body("<pre>[b](x)<!-- c --></pre> [d](x)<!-- e\nf -->")
    == "\n<pre>[b](x)<!-- c --></pre>\n\n d\n"
  expect parse("# a\n<pre>\n</pre><!-- b\n{each("# c\n-->", "<!-- c -->")}") fails :comment(3)
}

test "a <pre> block stays whole in its section" with scenarios {
  rules = """
    # Welcome <!-- pinned -->
    <pre>one ship</pre>

    # Map
    <pre>
    # # # # #
    # ship  #

    # # # # #
    </pre>

    # Costs
    <PRE class="wide">
    Ship   Price
    ------------
    Sloop  2
    </PRE>

    # Fleet
    A **ship** sails.

    """

  expected = """
    # Welcome <!-- pinned -->
    > Explained later: ship (see Fleet). <!-- reminder -->

    <pre>one ship</pre>

    # Fleet
    A **ship** sails.

    # Map
    <pre>
    # # # # #
    # ship  #

    # # # # #
    </pre>

    # Costs
    <PRE class="wide">
    Ship   Price
    ------------
    Sloop  2
    </PRE>


    """

  expect_book(rules, expected)
}

test "the words in a <pre> tag count, and a pin may follow its block" with scenarios {
  rules = """
    # Map
    <pre class="wide">
    # ship #
    </pre> <!-- pinned -->

    # Fleet
    A **ship** has a **class**.

    """

  expected = """
    # Map
    > Explained later: class (see Fleet); ship (see Fleet). <!-- reminder -->

    <pre class="wide">
    # ship #
    </pre> <!-- pinned -->

    # Fleet
    A **ship** has a **class**.

    """

  expect_book(rules, expected)
}

test "a <pre> block that's never closed is refused" with scenarios {
  rules = "# Map\n<pre>\n# ship  #\n\n# Fleet\nA **ship** sails.\n"
  expect_refusal(rules, "line 2: this code block is never closed")
}
