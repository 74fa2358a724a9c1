#!/bin/sh
set -eu
# Tries the built program, $PROGRAM, in an empty folder.

printf 'date,version,devices\n2026-01-01,2.10,994\n2026-01-01,2.9,6\n' > counts.csv
printf 'date,version,rollout\n2025-12-30,2.10,100\n' > log.csv
"$PROGRAM" counts.csv log.csv > out
grep -qF 'Suggested minimum: 2.10. It strands 6 devices (0.60%)' out
