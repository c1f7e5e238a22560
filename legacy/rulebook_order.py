"""Counts the uses of a rulebook's defined terms, and puts the most cited sections first.

Sections are known by their indexes in the order that they were written.
"""

import re
import unicodedata
from collections import Counter, defaultdict
from typing import NamedTuple

# A letter or a digit. \w would take in the underscore, which is a mark of emphasis.
ALNUM = r"[^\W_]"


def either(*patterns):
    return f"(?:{'|'.join(patterns)})"


MARK = r"\*\*"

# A mark with a letter or a digit on just one side can only open bold before that, or close it after.
# A third asterisk counts as part of the mark, and an underscore inside the bold may come between.
NO_WORD_BEFORE_MARK = rf"(?<!{ALNUM})(?<!{ALNUM}\*)"
OPENER = either(
    rf"{MARK}(?=_?{ALNUM})",  # before a word, even one in italics
    rf"{NO_WORD_BEFORE_MARK}{MARK}(?=[^\s*])",  # before a sign
)

NO_WORD_AFTER_MARK = rf"(?!{MARK}\*?{ALNUM})"
MAY_CLOSE_HERE = either(
    rf"(?<={ALNUM})",  # after a word
    rf"(?<={ALNUM}_)",  # after a word in italics
    rf"(?<=\S){NO_WORD_AFTER_MARK}",  # after a sign
)
CLOSER = MAY_CLOSE_HERE + MARK

# Bold text holds no mark that could open bold, so a closing one pairs with the nearest.
IN_BOLD = either(
    r"[^*\n]",
    r"\*(?!\*)",  # a mark of italics
    r"(?<=\s)\*\*+(?=\s)",  # asterisks between spaces
    r"\n(?![^\S\n]*\n)",  # a line's end, but not a paragraph's
)

# The first lookahead is only for speed.
BOLD = re.compile(rf"(?=\*){OPENER}({IN_BOLD}+){CLOSER}")

# Within bold text, italics that began just outside it, and italics that end just outside it.
CLOSES_ITALICS = re.compile(r"[^*]*[^\s*]\*(?!\w)")
OPENS_ITALICS = re.compile(r"(?<!\w)\*[^\s*][^*]*\Z")

# Each token but a word keeps a term of several words from matching across it. What's no token is
# passed over: spaces, marks of emphasis, and hyphens between words.
TOKEN = re.compile(
    either(
        rf"{ALNUM}+",  # a word
        r"\n\s*\n",  # a paragraph break
        rf"(?<!{ALNUM})-",  # a hyphen with no word before it
        rf"-(?!{ALNUM})",  # or with none after it
        r"(?<!\S)\*(?!\S)",  # an asterisk by itself, such as a list's marker
        r"[^\w\s*-]",  # any other sign
    )
)

# A typesetter's apostrophe and hyphens. The last is a soft hyphen, which a reader doesn't see.
PLAIN_MARKS = str.maketrans({"’": "'", "\u2010": "-", "\u2011": "-", "\u00ad": None})

HYPHEN_IN_EMPHASIS = re.compile(rf"(?<={ALNUM})[*_]*-[*_]*(?={ALNUM})")

# The command puts this on each side of an image's description. See src/markdown/masks.stet.
IMAGE_EDGE = "![]()"

# These are no part of a term's name, at either end of it.
PUNCTUATION = " .,:;!?…\"'“”‘’„«»`_"

# These are dropped only from its end, since "-1 token" needs its sign.
DASHES = "-–—"

TAKES_ES = ("s", "x", "z", "ch", "sh", "o")

# A shorter singular is likelier to be another word, as "us" is to "uses".
MIN_STEM_SIZE = 3

# But the spelling of "VPs" or "d6s" shows that its stem is no word.
SHORT_FORM = re.compile(rf"(?<!{ALNUM})([A-Z][A-Z]|[A-Za-z]\d)s$")


class Term(NamedTuple):
    name: str
    defined_in: int


class Use(NamedTuple):
    """One section's uses of a term that another section defines."""

    section: int
    term: str
    defined_in: int
    count: int


def tokenize(text):
    plain = unicodedata.normalize("NFC", text.casefold()).translate(PLAIN_MARKS)
    return TOKEN.findall(HYPHEN_IN_EMPHASIS.sub("-", plain))


def plurals(word):
    """Yields a word's regular English plurals. Singulars are found by these rules too."""
    if not word.endswith("s"):
        yield word + "s"
    if word.endswith(TAKES_ES):
        yield word + "es"
    if word.endswith("y"):
        yield word[:-1] + "ies"


def singulars(word, name):
    """Lists what `word` is a plural of. It's the last token of `name`, which still has its case."""
    if not word.endswith("s"):
        return []
    guesses = [(word.removesuffix("ies") + "y", word)]
    for stem in (word.removesuffix("es"), word.removesuffix("s")):
        if len(stem) >= MIN_STEM_SIZE:
            guesses.append((stem, word))
    if short := SHORT_FORM.search(name):
        guesses.append((short[1].casefold(), short[0].casefold()))
    return [singular for singular, plural in guesses if plural in plurals(singular)]


def without_final_punctuation(text):
    """Drops the punctuation at the end, except for one hyphen that's joined on, as in "A-"."""
    size = len(text.rstrip(PUNCTUATION + DASHES))
    has_hyphen = text.startswith("-", size) and not text.startswith("--", size)
    return text[: size + has_hyphen]


def without_remark(text):
    """Drops a part in round brackets from the end of the text, if there are words before it."""
    text = without_final_punctuation(text)
    if not text.endswith(")"):
        return text
    depth = 0
    for at in reversed(range(len(text))):
        depth += (text[at] == ")") - (text[at] == "(")
        if depth == 0:
            return text[:at] if any(map(str.isalnum, text[:at])) else text
    return text


def names_in(bold):
    """Lists what bold text defines. An image's description stands apart from the words around it."""
    text = " ".join(bold.replace("*", "").split()).replace(IMAGE_EDGE, "\n")
    # The last remark goes before the text is split, since it may hold an image.
    *others, last = without_remark(text).split("\n")
    names = [*map(without_remark, others), last]
    return [without_final_punctuation(name).lstrip(PUNCTUATION) for name in names]


def marks_of(bold):
    """Returns where a match's two marks begin, which is outside the italics in "**sea *lane***"."""
    opener, closer = bold.start(), bold.end(1)
    if bold.string.endswith("*", 0, opener) and CLOSES_ITALICS.match(bold[1]):
        opener -= 1
    if bold.string.startswith("*", bold.end()) and OPENS_ITALICS.search(bold[1]):
        closer += 1
    return opener, closer


class Glossary:
    """The terms of a rulebook, each defined by the first section that has it in bold."""

    def __init__(self, texts):
        self.terms = {}  # by each spelling, which is a tuple of tokens
        self.lengths = defaultdict(set)  # of the spellings that begin with each token
        self.repeated = defaultdict(set)  # for bold text that repeats terms, where they're defined
        for section, text in enumerate(texts):
            for bold in BOLD.findall(text):
                self.read_bold(bold, section)

    def read_bold(self, bold, section):
        """Each name in bold text either repeats a term or, if it has a word, defines one."""
        for name in names_in(bold):
            tokens = tuple(tokenize(name))
            if known := self.terms.get(tokens):
                self.repeated[bold].add(known.defined_in)
            elif any(token.isalnum() for token in tokens):
                self.define(Term(name, section), tokens)

    def define(self, term, tokens):
        """Adds a term, under each of its spellings that no earlier term has."""
        word = tokens[-1]
        for last in [word, *plurals(word), *singulars(word, term.name)]:
            spelling = (*tokens[:-1], last)
            self.terms.setdefault(spelling, term)
            self.lengths[spelling[0]].add(len(spelling))

    def definitions(self):
        """Lists each term once, in the order that they're defined."""
        return list(dict.fromkeys(self.terms.values()))

    def repeats_in(self, section, text):
        """Yields each repeat's defining section, and the count of asterisks before each mark."""
        counted_to = count = 0
        for bold in BOLD.finditer(text):
            for defined_in in self.repeated.get(bold[1], ()):
                if defined_in != section:
                    opener, closer = marks_of(bold)
                    count += text.count("*", counted_to, opener)
                    counted_to = opener
                    yield defined_in, count, count + text.count("*", opener, closer)

    def terms_in(self, text):
        """Yields a term for each use. Where several begin at one word, the longest wins."""
        tokens = tuple(tokenize(text))
        at = 0
        while at < len(tokens):
            for length in sorted(self.lengths.get(tokens[at], ()), reverse=True):
                if term := self.terms.get(tokens[at : at + length]):
                    yield term
                    at += length
                    break
            else:
                at += 1


def count_uses(texts, glossary=None):
    """Counts how often each section's text uses each term that another section defines."""
    glossary = glossary or Glossary(texts)
    return [
        Use(section, term.name, term.defined_in, count)
        for section, text in enumerate(texts)
        for term, count in Counter(glossary.terms_in(text)).items()
        if term.defined_in != section
    ]


def count_citations(parents, uses):
    """Counts how often each section, with its subsections, is cited from outside itself."""
    enclosing = []
    for section, parent in enumerate(parents):
        enclosing.append({section} if parent is None else {section} | enclosing[parent])

    citations = Counter()
    for use in uses:
        for section in enclosing[use.defined_in] - enclosing[use.section]:
            citations[section] += use.count
    return citations


def order_by_citations(parents, pinned, uses):
    """Returns the sections in reading order, with the most cited first within each chapter.

    `parents` has each section's parent, or None for a chapter. `pinned` says of each whether it
    keeps its place among its siblings. Ties stay as they were written.
    """
    citations = count_citations(parents, uses)
    children = defaultdict(list)
    for section, parent in enumerate(parents):
        children[parent].append(section)

    def below(parent):
        movable = [child for child in children[parent] if not pinned[child]]
        most_cited = iter(sorted(movable, key=lambda child: -citations[child]))
        for child in children[parent]:
            section = child if pinned[child] else next(most_cited)
            yield section
            yield from below(section)

    return list(below(None))
