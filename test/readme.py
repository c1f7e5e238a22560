#!/usr/bin/env python3
"""Checks that README.md shows its example's rulebook, report and printed book as they really are."""

import os
import subprocess
from pathlib import Path
from textwrap import indent

PROJECT = Path(__file__).resolve().parent.parent
EXAMPLE = PROJECT / "examples" / "ships.md"


def run(*options):
    return subprocess.check_output([os.environ["PROGRAM"], *options, EXAMPLE], text=True)


readme = (PROJECT / "README.md").read_text(encoding="utf-8")
for text in [EXAMPLE.read_text(encoding="utf-8"), run(), run("--book")]:
    assert f"\n\n{indent(text.rstrip(), '    ')}\n\n" in readme, text
