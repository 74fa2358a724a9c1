#!/bin/sh
set -eu
# Tries the built program, $PROGRAM, in an empty folder.

printf 'date,version,devices\n2026-01-01,2.10,4\n2026-01-01,2.9,6\n' > counts.csv
"$PROGRAM" counts.csv > out
printf '2.9 6\n2.10 4\n' | diff - out
