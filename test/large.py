#!/usr/bin/env python3
"""Runs the built program on rulebooks far larger than a real one, and recounts what it prints."""

import os
import random
import re
import subprocess
from collections import Counter
from typing import NamedTuple


def run(book, *options):
    command = [os.environ["PROGRAM"], *options]
    return subprocess.check_output(command, input=book, text=True, timeout=60)


class Report(NamedTuple):
    numbers: dict  # the parts of each section's new number, in the new order
    old_score: int
    new_score: int
    reminders: Counter  # of uses, by section and term


def read_report(text):
    contents, scores, reminders = text.split("\n\n")
    numbers = {int(n): number.split(".") for number, n in re.findall(r"(\S+) S(\d+)", contents)}
    assert len(contents.splitlines()) == len(numbers) + 1

    listed = Counter()
    for n, lines in re.findall(r"^  \S+ S(\d+)\n((?:    .*\n)+)", reminders, re.MULTILINE):
        for term, count in re.findall(r"t(\d+) \((\d+) use", lines):
            listed[int(n), int(term)] += int(count)

    old_score, new_score = map(int, re.findall(r"\d+", scores))
    return Report(numbers, old_score, new_score, listed)


def check_contents(report, size, chapter_size, pins):
    assert sorted(report.numbers) == list(range(size))
    for n, number in report.numbers.items():
        chapter, subsection = divmod(n, chapter_size)
        assert number[0] == report.numbers[n - subsection][0]
        assert n not in pins or int(number[-1]) == (subsection or chapter + 1)


def check_reminders(report, uses):
    place = {n: at for at, n in enumerate(report.numbers)}
    early = Counter((n, term) for n in place for term in uses[n] if place[n] < place[term])
    assert report.reminders == early
    assert early.total() == report.new_score < report.old_score


def check_printed_book(book, written, report):
    printed = re.split(r"^(?=#)", book, flags=re.MULTILINE)[1:]
    reminded = []
    for n, section in zip(report.numbers, printed, strict=True):
        assert re.sub(r"^(> .*)?\n", "", section, flags=re.MULTILINE) == written[n]
        reminded += [(n, int(term)) for term in re.findall(r"t(\d+) \(see S\1\)", section)]
    assert reminded == list(report.reminders)


def check_tangled(size, chapter_size):
    """Section n defines the term tn, and uses ten at random."""
    rng = random.Random(size)
    pins = set(rng.sample(range(size), 20))
    uses = [rng.choices(range(size), k=10) for _ in range(size)]
    sections = [
        f"{'##' if n % chapter_size else '#'} S{n} {'<!-- pinned -->' * (n in pins)}\n"
        f"**t{n}** {' '.join(f't{term}' for term in uses[n])}\n"
        for n in range(size)
    ]
    book = "".join(sections)
    report = read_report(run(book))
    check_contents(report, size, chapter_size, pins)
    check_reminders(report, uses)
    check_printed_book(run(book, "--book"), sections, report)


def check_long_line(piece, uses_in_piece):
    """It would take many minutes to read the rest of this line again at each piece."""
    book = f"# A <!-- pinned -->\n{piece * 200_000}\n# B\n**ship**"
    report = run(book)
    assert f"new order: {uses_in_piece * 200_000}\n" in report


def check_underlined(piece, titles_in_piece):
    """Nor may the rest of the book be read again at each underline or wrapped comment."""
    book = f"A\n===\n\n{piece * 50_000}\nB\n===\n"
    report = run(book)
    assert len(report.split("\n\n")[0].splitlines()) == 3 + titles_in_piece * 50_000


def check_moved(piece, printed_piece, reminders=""):
    """Nor may a line or a section be read again at each repeat or old reminder."""
    definer = f"# A\n**ship** {'port ' * 100_001}\n"
    printed = run(f"{definer}# B\n**port**\n{piece * 100_000}.\n", "--book")
    assert printed == f"# B\n{reminders}**port**\n{printed_piece * 100_000}.\n\n{definer}"


def check_anchored(piece):
    """Nor may the way to the heading be read again at each anchor."""
    first, second = f"{piece * 100_000}# A\nship\n\n", f"{piece * 100_001}# B\n**ship**\n\n"
    assert run(first + second, "--book") == second + first


def check_anchored_pin():
    """Nor the way to a pin."""
    anchors = "<a id='ship'></a>\n" * 100_000
    pin = f"{anchors}<!-- pinned -->\n{anchors}"
    assert "1 A  [pinned]\n  2 B  [pinned]\n" in run(f"{pin}\n# A\n\n{pin}# B\n")


def check_hidden(piece):
    """Nor may the rest of a comment be searched again at each code block that it leaves open."""
    assert "1 A\n  2 B\n" in run(f"# A\na <!--\n{piece * 200_000}-->\n# B\n")


REMINDER = "> Explained later: a (see B). <!-- reminder -->\n"

check_anchored("<a id='ship'></a>\n")
check_anchored("<a id='ship'></a>\n\n")
check_anchored_pin()
check_hidden("<pre>\n")
check_hidden("```a\n")
check_moved("**ship** ", "__ship__ ", "> Explained later: ship (see A). <!-- reminder -->\n\n")
check_moved(f"a\n{REMINDER}", "a\n")
check_moved(f"<!--\n{REMINDER}", f"<!--\n{REMINDER}")
check_underlined("[a](b) <!-- c\nd --> e\n", titles_in_piece=0)
check_underlined("- a\n---\n<!-- pinned\nb --> c\n", titles_in_piece=0)
check_underlined("<pre>\na\n===\n</pre>\n", titles_in_piece=0)
check_underlined("a\n===\n", titles_in_piece=1)
check_long_line("[ship](#ship)<!-- ship --> \\`` ", uses_in_piece=1)
check_long_line('[ship](ship "', uses_in_piece=2)
check_long_line("<a id='ship'></a><!-- a --><a id='ship ", uses_in_piece=1)
check_tangled(size=2_000, chapter_size=1)
check_tangled(size=20_000, chapter_size=100)
