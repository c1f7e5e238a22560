#!/bin/sh
# Runs the built program, $PROGRAM, with the Python that's built beside it.
set -eu

printf '# Trading\nSend a ship.\n# Ships\nA **ship** floats.\n' > rules.md
"$PROGRAM" rules.md > out
grep -qxF '  1 Ships  [written as 2]' out
grep -qxF 'No reminders are needed.' out

code=0
"$PROGRAM" missing.md 2> err || code=$?
test "$code" = 2
grep -qF 'no such file or folder' err

"$PROGRAM" --help | grep -qF '<!-- pinned -->'
