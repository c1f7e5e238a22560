import server/scenarios
import ../main { expect_book }
import ../markdown { parse }
import ../rulebook { Section }
import ./samples { anchor, titles }

test "an anchor has a name or an id, in either kind of quotes" {
  (key, quote) = (each("name", "id"), each("\"", "'"))
  name = each("7", "old-7", " ", "é", "a=b/*&")
  expect is_anchor_line("<a {key}={quote}{name}{quote}></a>{each("", " \t ")}")
}

test "a name isn't empty, and has no quote or angle bracket" {
  quote = each("\"", "'")
  name = each("", "a'b", "a\"b", "<a", "a>")
  expect not is_anchor_line("<a id={quote}{name}{quote}></a>")
}

test "an anchor is alone on its line, and isn't indented" {
  expect not is_anchor_line("{each(" ", "\t", "> ", "- ", "a", anchor)}{anchor}")
  expect not is_anchor_line("{anchor}{each(".", "<!-- a -->", "\u{a0}", "\u{c}")}")
}

test "no other spelling is an anchor" {
  line = each(
    `<a href="#r7"></a>`,
    `<A ID="r7"></A>`,
    `<a  id="r7"></a>`,
    `<a id= "r7"></a>`,
    `<a id="r7" ></a>`,
    `<a id="r7"> </a>`,
    `<a id="r7" name="r7"></a>`,
    `<a id="r7'></a>`,
    `<a id="></a>`,
    `<a id=r7r></a>`,
    `<a id="r7"/>`,
    `<a id="r7">`,
  )
  expect not is_anchor_line(line)
}

test "an anchor reads as nothing, whether or not it leads to a heading" {
  expect parse("{anchor}\n# a\nb\n\n{anchor}\n\n{anchor}\n# {anchor}c\n{anchor}").sections
    == [Section { title: "a", body: "b\n\n" }, Section { title: "{anchor}c", shown_title: "c" }]
}

test "an anchor is opening text only if it leads to no heading" {
  top = each("", "\u{feff}", "---\na: b\n---\n", "\n<!-- c -->\n")
  expect titles("{top}{anchor}\n\n# a") == ["a"]
  expect titles("{top}{anchor}\n<!-- b -->\n{anchor}\n# a") == ["(opening)", "a"]
  expect titles("{top}b\n{anchor}\n# a") == ["(opening)", "a"]
  expect titles("{top}{anchor}") == ["(opening)"]
}

test "an anchor's words earn no reminder, and get no book refused" with scenarios {
  rules = """
    <a name="top"></a>
    # Welcome <!-- pinned -->
    Read on.<a id="ship"></a>

    <a name="play"></a>
    # Play
    Move a ship.

    # Ships
    A **ship** has a **name**.

    <a id="ship-end"></a>

    """

  expected = """
    <a name="top"></a>
    # Welcome <!-- pinned -->
    Read on.<a id="ship"></a>

    # Ships
    A **ship** has a **name**.

    <a id="ship-end"></a>

    <a name="play"></a>
    # Play
    Move a ship.


    """

  expect_book(rules, expected)
}

test "--book moves an anchor with its heading" with scenarios {
  rules = """
    # Welcome <!-- pinned -->
    Read on.

    <a name="r1"></a>
    # Trading
    Load a ship, [see here](#r7).

    <a name="r7"></a>
    # Fleet
    A **ship** sails.

    """

  expected = """
    # Welcome <!-- pinned -->
    Read on.

    <a name="r7"></a>
    # Fleet
    A **ship** sails.

    <a name="r1"></a>
    # Trading
    Load a ship, [see here](#r7).


    """

  expect_book(rules, expected)
}

test "--book moves several anchors, with the blank lines below the topmost" with scenarios {
  rules = """
    # The sea

    ## Trading
    Load a ship.


    <a id='r7'></a>{"  "}

    <a name="old-7"></a>

    Fleet
    -----
    A **ship** sails.

    """

  expected = """
    # The sea

    <a id='r7'></a>{"  "}

    <a name="old-7"></a>

    Fleet
    -----
    A **ship** sails.

    ## Trading
    Load a ship.



    """

  expect_book(rules, expected)
}

test "--book leaves other anchors and other tags in their sections" with scenarios {
  rules = """
    # Welcome <!-- pinned -->
    Read on.

    # Trading
    Load a ship.

    <a id="r2"></a>
    Then rest.

    <a href="#top"></a>
    <a id="r7"></a>
    # Fleet
    A **ship** needs wind.

    <a name="r8">Next</a>
    # Weather
    The **wind** blows.

    """

  expected = """
    # Welcome <!-- pinned -->
    Read on.

    # Weather
    The **wind** blows.

    <a id="r7"></a>
    # Fleet
    A **ship** needs wind.

    <a name="r8">Next</a>

    # Trading
    Load a ship.

    <a id="r2"></a>
    Then rest.

    <a href="#top"></a>

    """

  expect_book(rules, expected)
}

test "--book makes its edits around the anchors" with scenarios {
  rules = """
    # The sea
    <a id="r1"></a>
    ### Harbors
    A **port** holds a ship, or two ships.
    <a id="r2"></a>
    ## Fleet
    A **ship** leaves a **port**.
    """

  expected = """
    # The sea

    <a id="r2"></a>
    ## Fleet
    > Explained later: port (see Harbors). <!-- reminder -->

    A **ship** leaves a __port__.

    <a id="r1"></a>
    ## Harbors
    A **port** holds a ship, or two ships.

    """

  expect_book(rules.replace("\n", "\r\n"), expected.replace("\n", "\r\n"))
}

test "--book takes nothing in code for an anchor" with scenarios {
  rules = """
    # Welcome <!-- pinned -->
    Read on.

    # Trading
    Load a ship.

        <a name="r6"></a>

    # Fleet
    A **ship** needs wind.

    ```
    <a name="r7"></a>
    ```
    # Weather
    The **wind** blows.

    """

  expected = """
    # Welcome <!-- pinned -->
    Read on.

    # Weather
    The **wind** blows.

    # Fleet
    A **ship** needs wind.

    ```
    <a name="r7"></a>
    ```

    # Trading
    Load a ship.

        <a name="r6"></a>


    """

  expect_book(rules, expected)
}

test "a reminder doesn't take over a title's anchor" with scenarios {
  rules = """
    # Welcome <!-- pinned -->
    Buy a ship, [see here](#r7), and find a port.

    # <a id="r7"></a>Fleet
    A **ship** sails.

    <a name="r8"></a>
    Harbors
    =======
    A **port** is safe.

    """

  expected = """
    # Welcome <!-- pinned -->
    > Explained later: ship (see Fleet); port (see Harbors). <!-- reminder -->

    Buy a ship, [see here](#r7), and find a port.

    # <a id="r7"></a>Fleet
    A **ship** sails.

    <a name="r8"></a>
    Harbors
    =======
    A **port** is safe.

    """

  expect_book(rules, expected)
}
