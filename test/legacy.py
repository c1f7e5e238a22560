#!/usr/bin/env python3
"""Tests the old Python module by itself."""

import sys
import unittest
from itertools import permutations, product
from pathlib import Path
from string import ascii_uppercase

sys.dont_write_bytecode = True
sys.path.insert(0, str(Path(__file__).resolve().parent.parent / "legacy"))

from rulebook_order import BOLD, Use, count_uses, order_by_citations


def counts(definitions, text):
    return {use.term: use.count for use in count_uses([definitions, text]) if use.section == 1}


def plain_bold(pieces):
    """Lists the bold texts in these pieces, if there's a "**" between each and the next."""
    found, opened = [], None
    for at in range(1, len(pieces)):
        before, after = pieces[at - 1][-1], pieces[at][0]
        may_open = not after.isspace() and (after.isalnum() or not before.isalnum())
        may_close = not before.isspace() and (before.isalnum() or not after.isalnum())
        if may_close and opened is not None:
            found.append("**".join(pieces[opened:at]))
            opened = None
        elif may_open:
            opened = at
    return found


class Counting(unittest.TestCase):
    def test_a_section_does_not_cite_itself(self):
        texts = ["A **ship** sails to a port. Ships sink.", "A **port** holds a ship, or two ships."]
        self.assertEqual(count_uses(texts), [Use(0, "port", 1, 1), Use(1, "ship", 0, 2)])

    def test_whole_words_match_in_any_case(self):
        self.assertEqual(counts("**port**", "PORT, _port_, port's, report, portal"), {"port": 3})
        self.assertEqual(counts("**Café**", "CAFE\u0301"), {"Café": 1})
        self.assertEqual(counts("**king's road**", "King’s Road"), {"king's road": 1})

    def test_plurals_and_singulars_match(self):
        pairs = ["ship ships", "city cities", "box boxes", "base bases", "pass passes", "hero heroes"]
        for one, many in map(str.split, pairs):
            self.assertEqual(counts(f"**{one}**", many), {one: 1})
            self.assertEqual(counts(f"**{many}**", one), {many: 1})
        self.assertEqual(counts("**uses** **planes**", "us plan"), {})

    def test_adding_s_makes_a_plural_just_if_the_word_does_not_end_in_s(self):
        for stem, letter in product(["prince", "needle", "sea pa", "O"], ascii_uppercase):
            word = stem + letter
            for defined, used in permutations([word, word + "s"]):
                expected = {} if letter == "S" else {defined: 1}
                self.assertEqual(counts(f"**{defined}**", used), expected, used)

    def test_the_longest_term_wins(self):
        self.assertEqual(
            counts("**trade** **trade route**", "Trade\nroutes, a trade-route, and trade"),
            {"trade route": 2, "trade": 1},
        )

    def test_a_term_does_not_span_sentences_or_list_items(self):
        for gap in [". ", "\n\n", "\n- ", "\n* "]:
            self.assertEqual(counts("**trade route**", f"trade{gap}route"), {})

    def test_the_first_definition_wins(self):
        self.assertEqual(count_uses(["**Ship:**", "**ships**"]), [Use(1, "Ship", 0, 1)])

    def test_bold_may_wrap_or_be_italic(self):
        self.assertEqual(counts("***sea\nlane***", "sea lanes"), {"sea lane": 1})
        self.assertEqual(counts("**sea *lane***", "sea lanes"), {"sea lane": 1})

    def test_a_short_form_is_a_term_only_in_its_own_bold(self):
        self.assertEqual(counts("**points (VP)**", "points VP"), {"points": 1})
        self.assertEqual(counts("**points** (**VP**)", "points VP"), {"points": 1, "VP": 1})

    def test_only_a_last_pair_of_brackets_after_words_is_dropped(self):
        for name in ["(VP)", "+ (VP)", "(re)roll", "step a)", "roll (twice"]:
            self.assertEqual(counts(f"**{name}**", name), {name: 1})
        self.assertEqual(counts("**Move (sea) (2 actions)**", "move (sea)"), {"Move (sea)": 1})

    def test_a_dash_after_a_term_does_not_hide_it(self):
        self.assertEqual(counts("**Attack —** Roll a die.", "attack"), {"Attack": 1})

    def test_a_sentence_s_punctuation_is_no_part_of_a_term(self):
        quotes = ["{}", '"{}"', "'{}'", "“{}”", "‘{}’", "„{}“", "«{}»"]
        endings = ["", *".,:;!?…–—", "...", " -", "--", " --", " –", " —", ":-", ".—"]
        for name, remark, quote, ending in product(
            ["Attack", "C++", "grade A-", "-1 token", "–1 token"], ["", " (2)"], quotes, endings
        ):
            bold = f"**{quote.format(name + remark)}{ending}**"
            # Three hyphens in a row are one dash.
            expected = "grade A" if "A---" in bold else name
            self.assertEqual(counts(bold, name), {expected: 1}, bold)

    def test_a_footnote_mark_does_not_hide_the_next_definition(self):
        self.assertEqual(counts("Pay 3**, or lose a point (**VP**).", "VP"), {"VP": 1})

    def test_bold_text_defines_its_term_whatever_surrounds_it(self):
        strays = ["", "3** ", "3**, ", "`2**n` ", "|3**|", "2 ** 3 ", "a**.\n", "**b**, "]
        strays += ["(**) ", "`**` "]
        places = ["{}", "({})", "“{}”", "a—{}", "a/{}s", "|{}|", "(*{}*)", "_{}_"]
        for stray, place, bold in product(strays, places, ["**ship**", "**ship:**"]):
            text = stray + place.format(bold)
            # Between a colon and a letter, a mark can only open bold.
            self.assertEqual(counts(text, "ship"), {} if ":**s" in text else {"ship": 1}, text)
        self.assertEqual(counts("**ship:**sail", "ship"), {})
        for text in ["flag**ship**s", "**ship:**_sail_", "`**ship**`", "**a:****ship**"]:
            self.assertEqual(counts(text, "ship"), {"ship": 1}, text)

    def test_a_closing_mark_pairs_with_the_nearest_opening_one(self):
        for sides in product("é2( ", repeat=8):
            pieces = "{}|{}a{}|{}b{}|{}c{}|{}".format(*sides).split("|")
            text = "**".join(pieces)
            self.assertEqual(BOLD.findall(text), plain_bold(pieces), text)

    def test_italics_in_bold_do_not_change_which_marks_pair(self):
        for place, italics in product(["({})", "a{}s", "{}s"], "*_"):
            text = place.format(f"**{italics}ship{italics}**")
            self.assertEqual(counts(text, "ship"), {"ship": 1}, text)
        for mark in ["**", "***"]:
            self.assertEqual(counts(f"sloops{mark}, ships{mark} or", "ship"), {})

    def test_a_hyphen_that_does_not_break_is_a_hyphen(self):
        self.assertEqual(counts("**re-roll**", "re\u2011roll"), {"re-roll": 1})

    def test_a_short_form_may_be_defined_in_the_plural(self):
        self.assertEqual(counts("**VPs**", "Gain 1 VP."), {"VPs": 1})

    def test_each_spelling_of_a_term_finds_all_the_others(self):
        joints = [" ", "\u00a0", "\n", "-", "\u2010", "\u2011"]
        firsts = ["bonus", "BONUS", "bo\u00adnus", "*bonus*", "_bonus_"]
        for last in ["card", "VP", "d6"]:
            spellings = ["".join(parts) for parts in product(firsts, joints, [last, last + "s"])]
            for defined, used in product(spellings, repeat=2):
                self.assertEqual([*counts(f"**{defined}**", used).values()], [1], (defined, used))

    def test_underscores_around_a_term_never_change_its_count(self):
        names = ["ship", "-1 token", "1 token", "A-", "A", "-x-", "+1 card", "C++", "(VP)", "re-roll"]
        definitions = " ".join(f"**{name}**" for name in [*names, "a ship", "ship a"])
        sides = ["", " ", "a ", "a-", "-", "--", "- ", "*", "(", "\n", "\u2011", "a_-"]
        for name, before, after, mark in product(names, sides, sides, ["_", "__", "___"]):
            plain, stressed = (before + m + name + m + after[::-1] for m in ["", mark])
            self.assertEqual(counts(definitions, stressed), counts(definitions, plain), stressed)
        self.assertEqual([*counts("**bonus _VPs_**", "bonus VP").values()], [1])

    def test_other_marks_define_nothing(self):
        for text in ["2 ** ship ** 3", "**ship\n\nship**", "****", "**+**", "**ship", "__ship__"]:
            self.assertEqual(counts(text, "ship ship +"), {})


class Ordering(unittest.TestCase):
    uses = [Use(0, "ship", 1, 1), Use(0, "port", 2, 5)]

    def test_the_most_cited_come_first(self):
        self.assertEqual(order_by_citations([None] * 4, [False] * 4, self.uses), [2, 1, 0, 3])

    def test_a_pinned_section_stays(self):
        self.assertEqual(order_by_citations([None] * 3, [True, False, False], self.uses), [0, 2, 1])

    def test_a_chapter_moves_with_its_subsections(self):
        uses = [Use(0, "port", 3, 1)]
        self.assertEqual(order_by_citations([None, None, 1, 1], [False] * 4, uses), [1, 3, 2, 0])

    def test_a_chapter_gains_nothing_by_citing_itself(self):
        uses = [Use(1, "port", 2, 9)]
        self.assertEqual(order_by_citations([None, None, 1], [False] * 3, uses), [0, 1, 2])


unittest.main()
