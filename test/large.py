#!/usr/bin/env python3
"""Runs the built program on rulebooks far larger than a real one, and recounts what it prints."""

import os
import random
import re
import subprocess
from collections import Counter


def run(book, *options):
    command = [os.environ["PROGRAM"], *options]
    return subprocess.check_output(command, input=book, text=True, timeout=60)


def check(size, chapter_size):
    rng = random.Random(size)
    pins = set(rng.sample(range(size), 20))
    uses = [rng.choices(range(size), k=10) for _ in range(size)]
    book = "".join(
        f"{'##' if n % chapter_size else '#'} S{n} {'<!-- pinned -->' * (n in pins)}\n"
        f"**t{n}** {' '.join(f't{term}' for term in uses[n])}\n"
        for n in range(size)
    )
    report = subprocess.check_output([os.environ["PROGRAM"]], input=book, text=True)
    contents, scores, reminders = report.split("\n\n")

    numbers = {int(n): number.split(".") for number, n in re.findall(r"(\S+) S(\d+)", contents)}
    assert sorted(numbers) == list(range(size)) and len(contents.splitlines()) == size + 1
    for n, number in numbers.items():
        chapter, subsection = divmod(n, chapter_size)
        assert number[0] == numbers[n - subsection][0]
        assert n not in pins or int(number[-1]) == (subsection or chapter + 1)

    place = {n: at for at, n in enumerate(numbers)}
    early = Counter((n, term) for n in range(size) for term in uses[n] if place[n] < place[term])
    listed = Counter()
    for n, lines in re.findall(r"^  \S+ S(\d+)\n((?:    .*\n)+)", reminders, re.MULTILINE):
        for term, count in re.findall(r"t(\d+) \((\d+) use", lines):
            listed[int(n), int(term)] += int(count)
    assert listed == early

    old_score, new_score = map(int, re.findall(r"\d+", scores))
    assert early.total() == new_score < old_score

    printed = re.split(r"^(?=#)", run(book, "--book"), flags=re.MULTILINE)[1:]
    written = re.split(r"^(?=#)", book, flags=re.MULTILINE)[1:]
    reminded = []
    for n, section in zip(numbers, printed, strict=True):
        assert re.sub(r"^(> .*)?\n", "", section, flags=re.MULTILINE) == written[n]
        reminded += [(n, int(term)) for term in re.findall(r"t(\d+) \(see S\1\)", section)]
    assert reminded == list(listed)


def check_long_line(piece, uses_in_piece):
    """It would take many minutes to read the rest of this line again at each piece."""
    book = f"# A <!-- pinned -->\n{piece * 200_000}\n# B\n**ship**"
    report = run(book)
    assert f"new order: {uses_in_piece * 200_000}\n" in report


def check_underlined(piece, titles_in_piece):
    """Nor may the rest of the book be read again at each underline or wrapped comment."""
    book = f"A\n===\n\n{piece * 50_000}\nB\n===\n"
    report = run(book)
    assert len(report.split("\n\n")[0].splitlines()) == 3 + titles_in_piece * 50_000


def check_moved(piece, printed_piece, reminders=""):
    """Nor may a line or a section be read again at each repeat or old reminder."""
    definer = f"# A\n**ship** {'port ' * 100_001}\n"
    printed = run(f"{definer}# B\n**port**\n{piece * 100_000}.\n", "--book")
    assert printed == f"# B\n{reminders}**port**\n{printed_piece * 100_000}.\n\n{definer}"


def check_anchored(piece):
    """Nor may the way to the heading be read again at each anchor."""
    first, second = f"{piece * 100_000}# A\nship\n\n", f"{piece * 100_001}# B\n**ship**\n\n"
    assert run(first + second, "--book") == second + first


def check_anchored_pin():
    """Nor the way to a pin."""
    anchors = "<a id='ship'></a>\n" * 100_000
    pin = f"{anchors}<!-- pinned -->\n{anchors}"
    assert "1 A  [pinned]\n  2 B  [pinned]\n" in run(f"{pin}\n# A\n\n{pin}# B\n")


REMINDER = "> Explained later: a (see B). <!-- reminder -->\n"

check_anchored("<a id='ship'></a>\n")
check_anchored("<a id='ship'></a>\n\n")
check_anchored_pin()
check_moved("**ship** ", "__ship__ ", "> Explained later: ship (see A). <!-- reminder -->\n\n")
check_moved(f"a\n{REMINDER}", "a\n")
check_moved(f"<!--\n{REMINDER}", f"<!--\n{REMINDER}")
check_underlined("[a](b) <!-- c\nd --> e\n", titles_in_piece=0)
check_underlined("- a\n---\n<!-- pinned\nb --> c\n", titles_in_piece=0)
check_underlined("<pre>\na\n===\n</pre>\n", titles_in_piece=0)
check_underlined("a\n===\n", titles_in_piece=1)
check_long_line("[ship](#ship)<!-- ship --> \\`` ", uses_in_piece=1)
check_long_line('[ship](ship "', uses_in_piece=2)
check_long_line("<a id='ship'></a><!-- a --><a id='ship ", uses_in_piece=1)
check(size=2_000, chapter_size=1)
check(size=20_000, chapter_size=100)
