"""The Python side of legacy.stet."""

import rulebook_order
from stet import Use


def count_uses(texts):
    return [Use(**use._asdict()) for use in rulebook_order.count_uses(texts)]


def order_by_citations(parents, pinned, uses):
    return rulebook_order.order_by_citations(parents, pinned, uses)
