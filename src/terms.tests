// How the whole command finds and counts terms. survey.tests and test/legacy.py try more spellings.
import server/scenarios
import ./main { expect_book, expect_report }

test "a term is counted in its other spellings, within a sentence" with scenarios {
  rules = """
    # Welcome <!-- pinned -->
    Trade on a trade-route between cities. Then trade. Routes give 1 VP, and so do raids. Trading is fun.

    # Terms
    To **trade**, follow a **trade route** to a **city** for **VPs**.

    **"Raid":** take a coin.

    """

  expected = """
    Contents
      1 Welcome  [pinned]
      2 Terms

    Uses before definition
      old order: 6
      new order: 6

    Reminders
      1 Welcome
        trade (2 uses): see 2 Terms
        trade route (1 use): see 2 Terms
        city (1 use): see 2 Terms
        VPs (1 use): see 2 Terms
        Raid (1 use): see 2 Terms

    """

  expect_report(rules, expected)
}

test "a plural in bold doesn't swallow a term that has one more s" with scenarios {
  rules = """
    # Welcome <!-- pinned -->
    One prince seeks two princesses.

    # Court
    The **princes** duel for a tower, and the winner keeps the tower.

    # Towers
    A **tower** holds the **princess**.

    """

  expected = """
    # Welcome <!-- pinned -->
    > Explained later: princes (see Court); princess (see Towers). <!-- reminder -->

    One prince seeks two princesses.

    # Towers
    A **tower** holds the **princess**.

    # Court
    The **princes** duel for a tower, and the winner keeps the tower.


    """

  expect_book(rules, expected)
}

test "underscores hide no use of a term that begins or ends with a hyphen" with scenarios {
  rules = """
    # Welcome <!-- pinned -->
    Avoid the _-1 token_ and grade __B-__.

    # Wounds
    A **-1 token** comes from a battle. Each battle earns grade **B-**.

    # Battles
    Lose a **battle** and take a **-1 token**.

    """

  expected = """
    # Welcome <!-- pinned -->
    > Explained later: -1 token (see Wounds); B- (see Wounds). <!-- reminder -->

    Avoid the _-1 token_ and grade __B-__.

    # Battles
    > Explained later: -1 token (see Wounds). <!-- reminder -->

    Lose a **battle** and take a __-1 token__.

    # Wounds
    A **-1 token** comes from a battle. Each battle earns grade **B-**.


    """

  expect_book(rules, expected)
}

test "stray asterisks hide no definition" with scenarios {
  rules = """
    # Welcome <!-- pinned -->
    Gain a VP, and lose HP.

    # Scoring
    Two stars (**) give a point (**VP**).

    # Wounds
    The mark `**` costs health (**HP**).

    """

  expected = """
    Contents
      1 Welcome  [pinned]
      2 Scoring
      3 Wounds

    Uses before definition
      old order: 2
      new order: 2

    Reminders
      1 Welcome
        VP (1 use): see 2 Scoring
        HP (1 use): see 3 Wounds

    """

  expect_report(rules, expected)
}

test "a short form in brackets doesn't hide a term" with scenarios {
  rules = """
    # Overview <!-- pinned -->
    The most victory points wins.
    # Scoring
    Count your **victory points (VP)**.
    """

  expected = """
    Contents
      1 Overview  [pinned]
      2 Scoring

    Uses before definition
      old order: 1
      new order: 1

    Reminders
      1 Overview
        victory points (1 use): see 2 Scoring

    """

  expect_report(rules, expected)
}

test "a part in brackets defines nothing, but may use a term" with scenarios {
  rules = """
    # Overview <!-- pinned -->
    Attack ships for VP, and lose HP.
    # Combat
    **Attack (2 actions):** hit **ship(s)** for **victory points (VP)**. They lose **hit points** (**HP**).
    # Turns
    Take three **actions**.
    """

  expected = """
    Contents
      1 Overview  [pinned]
      2 Turns  [written as 3]
      3 Combat  [written as 2]

    Uses before definition
      old order: 4
      new order: 3

    Reminders
      1 Overview
        Attack (1 use): see 3 Combat
        ship (1 use): see 3 Combat
        HP (1 use): see 3 Combat

    """

  expect_report(rules, expected)
}

test "terms that differ only in brackets are one term" with scenarios {
  rules = """
    # Setup
    You move first.
    # Land
    **Move (land)**: one space.
    # Sea
    **Move (sea)**: two spaces.
    """

  expected = """
    Contents
      1 Land  [written as 2]
      2 Setup  [written as 1]
      3 Sea

    Uses before definition
      old order: 0
      new order: 0

    No reminders are needed.

    """

  expect_report(rules, expected)
}
