# files: legacy/rulebook_order.py
