// These tests run the real main, with the real Python, on a simulated machine. Those on one kind
// of markup are with its other tests, and share the helpers here.
import server/scenarios { CommandResult, read_file, run_command, start_command, write_file }
import ./legacy { Legacy }

const circle = """
  Fetch the **dice**, and a ship each.
  # Trading
  To **trade**, send a ship to a ship, and roll the dice.
  # The sea
  ## Overview <!-- pinned -->
  Ships meet other ships in port.
  ## Ships
  A **ship** goes from port to port to port to port to port.
  ## Ports
  A **port** is for trade.
  """

const circle_report = """
  Contents
    0 (opening text)  [pinned]
    1 The sea  [written as 2]
      1.1 Overview  [pinned]  [written as 2.1]
      1.2 Ports  [written as 2.3]
      1.3 Ships  [written as 2.2]
    2 Trading  [written as 1]

  Uses before definition
    old order: 5
    new order: 5

  Reminders
    0 (opening text)
      ship (1 use): see 1.3 Ships
    1.1 Overview
      ship (2 uses): see 1.3 Ships
      port (1 use): see 1.2 Ports
    1.2 Ports
      trade (1 use): see 2 Trading

  """

fn with_tool(scene: fn()) {
  scenarios.run(main, autostart: false, files: [("circle.md", circle)], scene)
}

fn refusal(exit_code: u8, message: Str) -> CommandResult {
  CommandResult { exit_code, stderr: "fewer-forward-references: {message}\n" }
}

pub fn expect_report(rules: Str, expected: Str) {
  with_tool(() => {
    write_file("rules.md", rules)
    expect run_command("rules.md") == CommandResult { stdout: expected }
    expect run_command("", input: rules) == CommandResult { stdout: expected }
  })
}

// The file is left alone, and a second run changes nothing.
pub fn expect_book(rules: Str, expected: Str) {
  with_tool(() => {
    write_file("rules.md", rules)
    expect run_command("--book rules.md") == CommandResult { stdout: expected }
    expect read_file("rules.md") == rules
    expect run_command("--book", input: expected) == CommandResult { stdout: expected }
  })
}

// The report and --book both refuse these rules, from a file or from standard input.
pub fn expect_refusal(rules: Str, message: Str) {
  with_tool(() => {
    write_file("rules.md", rules)
    expect run_command("rules.md") == refusal(1, message)
    expect run_command("", input: rules) == refusal(1, message)
    expect run_command("--book", input: rules) == refusal(1, message)
  })
}

test "it prints the contents, both scores and the reminders" with scenarios {
  with_tool(() => {
    expect run_command("circle.md") == CommandResult { stdout: circle_report }
    expect run_command("", input: circle) == CommandResult { stdout: circle_report }
  })
}

test "it says when no reminders are needed" with scenarios {
  with_tool(() => {
    expect run_command("", input: "# Rules").stdout.ends_with("0\n\nNo reminders are needed.\n")
  })
}

test "a rulebook can't send escape codes to the terminal" with scenarios {
  with_tool(() => {
    stdout = run_command("", input: "# a\x1bb\n## c\n**a\x1bb**").stdout
    expect stdout.contains("a\u{fffd}b (1 use)") and not stdout.contains("\x1b")
  })
}

test "the opening text and a chapter's own text get reminders" with scenarios {
  rules = """
    Fetch a ship.

    # Trading
    Load a ship.

    # The sea
    Find a port.

    ## Overview <!-- pinned -->
    Read on.

    ## Ships
    A **ship** docks in a port.

    ## Ports
    A **port** is safe.

    """

  expected = """
    Contents
      0 (opening text)  [pinned]
      1 The sea  [written as 2]
        1.1 Overview  [pinned]  [written as 2.1]
        1.2 Ports  [written as 2.3]
        1.3 Ships  [written as 2.2]
      2 Trading  [written as 1]

    Uses before definition
      old order: 3
      new order: 2

    Reminders
      0 (opening text)
        ship (1 use): see 1.3 Ships
      1 The sea
        port (1 use): see 1.2 Ports

    """

  expect_report(rules, expected)
}

test "--book prints the reordered rulebook with its reminders" with scenarios {
  rules = """
    ---
    title: Harbor
    ---

    A game of trade.

    # Trading

    To **trade**, take a [ship](#ships) to a port. <!-- check -->

    # Ships

    A **ship** goes from port to port.

    # Ports

    A **port** holds one ship.

    """

  expected = """
    ---
    title: Harbor
    ---

    > Explained later: trade (see Trading). <!-- reminder -->

    A game of trade.

    # Ports

    > Explained later: ship (see Ships). <!-- reminder -->

    A **port** holds one ship.

    # Ships

    A **ship** goes from port to port.

    # Trading

    To **trade**, take a [ship](#ships) to a port. <!-- check -->


    """

  expect_book(rules, expected)
}

test "--book raises headings, and keeps CR LF" with scenarios {
  rules = """
    Setup
    -----
    Take a ship.
    # The sea
    ### Sailing ###
    Move a ship.
    #### Speed
    Two spaces.
    ## Ships
    A **ship** floats.

    """

  expected = """
    # The sea

    ## Ships
    A **ship** floats.

    ## Sailing ###
    Move a ship.
    #### Speed
    Two spaces.

    Setup
    =====
    Take a ship.

    """

  expect_book(rules.replace("\n", "\r\n"), expected.replace("\n", "\r\n"))
}

test "--book keeps what precedes the first heading first, and code whole" with scenarios {
  rules = """
    \u{feff}---
    title: Harbor
    ---
    <!-- draft -->
    # Play
    Move a ship.

    - ~~~
      # Not a heading <!-- pinned -->
      ~~~

    # Fleet
    A **ship** sails.

    """

  expected = """
    \u{feff}---
    title: Harbor
    ---
    <!-- draft -->
    # Fleet
    A **ship** sails.

    # Play
    Move a ship.

    - ~~~
      # Not a heading <!-- pinned -->
      ~~~


    """

  expect_book(rules, expected)
}

test "repeated bold that moves ahead of its definition gets underscores" with scenarios {
  rules = """
    # Ships
    A **ship** goes from port to port.

    # Ports
    A **port** shelters **Ships**.

    """

  expected = """
    # Ports
    > Explained later: ship (see Ships). <!-- reminder -->

    A **port** shelters __Ships__.

    # Ships
    A **ship** goes from port to port.


    """

  expect_book(rules, expected)
}

test "italics stay nested in repeated bold" with scenarios {
  rules = """
    # Ships
    A **ship** takes a **sea lane** from port to port to port.

    # Ports
    A **port** shelters a ***ship*** by a **sea *lane***.

    """

  expected = """
    # Ports
    > Explained later: ship (see Ships); sea lane (see Ships). <!-- reminder -->

    A **port** shelters a *__ship__* by a __sea *lane*__.

    # Ships
    A **ship** takes a **sea lane** from port to port to port.


    """

  expect_book(rules, expected)
}

test "a rulebook that can't be used is refused" with scenarios {
  (rules, message) = each(
    ("", "the rulebook has no headings that begin with # or are underlined"),
    ("# a\n<!--", "line 2: this comment is never closed"),
    ("# a\n```", "line 2: this code block is never closed"),
  )

  expect_refusal(rules, message)
}

test "a rulebook is refused if it has only what looks like headings" with scenarios {
  rules = """
    ---
    title: Harbor
    # draft
    ---
    #1 rule: a **ship** sails.

        # Indented

    """

  expect_refusal(rules, "the rulebook has no headings that begin with # or are underlined")
}

test "a wrong argument, a missing file or one that isn't UTF-8 is refused" with scenarios {
  with_tool(() => {
    write_file("latin1.md", [0xa3])
    expect run_command("latin1.md") == refusal(1, "the rulebook isn't UTF-8")
    expect run_command("--nonsense") is CommandResult { exit_code: 2, stdout: "", .. }
    expect run_command("x") == refusal(2, "\"x\": no such file or folder")
  })
}

test "a reader that goes away ends the tool with 141" with scenarios {
  with_tool(() => {
    process = start_command("circle.md")
    process.close_output()
    expect process.wait_for_exit(1m) == 141
  })
}

test "nothing is printed if the old module's answer is wrong" with scenarios {
  with_tool(() => {
    Legacy.order_by_citations.answer_next([])
    expect run_command("circle.md") == refusal(
      4,
      "the old module failed: its order loses a section, splits a chapter or moves a pin",
    )

    Legacy.count_uses.answer_next([legacy.Use { section: 1, term: "x", defined_in: 1, count: 1 }])
    expect run_command("circle.md")
      == refusal(4, "the old module failed: it counted a use that isn't between two sections")
  })
}

test "--book gives up as the report does" with scenarios {
  with_tool(() => {
    expect run_command("--book", input: "a") == run_command("", input: "a")
    expect run_command("--book x") == run_command("x")

    Legacy.list_definitions.answer_next([legacy.Definition { term: "x", section: 9 }])
    expect run_command("--book circle.md")
      == refusal(4, "the old module failed: it found bold text that isn't in the book")

    process = start_command("--book circle.md")
    process.close_output()
    expect process.wait_for_exit(1m) == 141
  })
}

test "--book prints nothing if a definition would move" with scenarios {
  rules = """
    # Ships
    A **ship** goes from port to port.

    # Ports
    A **port** has this sign:
    ```
    **ship**
    ```

    """

  with_tool(() => {
    expect run_command("--book", input: rules) == refusal(
      1,
      `line 4: the rulebook can't be rewritten, because "Ports" would come to define "ship"`,
    )
  })
}
