"""The Python side of legacy.stet."""

from functools import lru_cache

import rulebook_order
from stet import Definition, Repeat, Use

# Finding the terms is slow, and --book asks several things in a row about the same texts.
glossary_of = lru_cache(maxsize=1)(rulebook_order.Glossary)


def count_uses(texts):
    uses = rulebook_order.count_uses(texts, glossary_of(tuple(texts)))
    return [Use(**use._asdict()) for use in uses]


def list_definitions(texts):
    terms = glossary_of(tuple(texts)).definitions()
    return [Definition(term=term.name, section=term.defined_in) for term in terms]


def find_repeats(texts):
    glossary = glossary_of(tuple(texts))
    return [
        Repeat(section=section, defined_in=defined_in, opener=opener, closer=closer)
        for section, text in enumerate(texts)
        for defined_in, opener, closer in glossary.repeats_in(section, text)
    ]


def order_by_citations(parents, pinned, uses):
    return rulebook_order.order_by_citations(parents, pinned, uses)
