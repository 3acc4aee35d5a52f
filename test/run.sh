#!/bin/sh
# Runs the built program, $PROGRAM, with its own copy of Python. It starts in an empty folder.
set -eu

printf '# 1 İÇ. EV\n@AYŞE\nGeldin mi?\n' > draft
test "$("$PROGRAM" lock draft --out white)" = 'locked 1 page'
grep -q 'Geldin mi?' white/sheets.txt
"$PROGRAM" --help | grep -q usage
