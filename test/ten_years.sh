#!/bin/sh
set -eu
# Runs the built program on ten years of weekly releases, where no version ever quite dies out.
# That's about 950,000 rows. Only the last release is slow.

python3 - <<'PY'
import datetime

ramp = [5, 20, 50, 100]
waiting = []  # For each release, the share that doesn't have it or a newer one yet.
with open("counts.csv", "w") as counts, open("log.csv", "w") as log:
    counts.write("date,version,devices\n")
    log.write("date,version,rollout\n")
    for day in range(520 * 7):
        date = datetime.date(2017, 1, 2) + datetime.timedelta(day)
        if day % 7 == 0:
            waiting.append(1.0)
        if day % 7 < len(ramp):
            log.write(f"{date},1.{len(waiting)},{ramp[day % 7]}\n")
        for at in range(len(waiting)):
            offer = ramp[min(day - 7 * at, len(ramp) - 1)] / 100
            waiting[at] *= 1 - offer * (0.1 if at == 519 else 0.3)
        edges = [0.0] + waiting + [1.0]
        for at in range(len(waiting) + 1):
            counts.write(f"{date},1.{at},{1 + round(1e9 * (edges[at + 1] - edges[at]))}\n")
PY

"$PROGRAM" counts.csv log.csv --out chart.svg > report
test "$(head -n 1 report)" = '1.520 is spreading slowly.'
test "$(grep -c ' on pace ' report)" = 517
grep -q '^Suggested minimum: 1.518\.' report
python3 -c 'import xml.dom.minidom; xml.dom.minidom.parse("chart.svg")'

# The same on two platforms, with their rows mixed. Only Android's last release is paused.
awk 'NR == 1 { print "platform," $0; next } { print "iOS," $0; print "Android," $0 }' counts.csv > both.csv
awk 'NR == 1 { print "platform," $0; next } { print "," $0; last = $0 }
  END { sub(/100$/, "pause", last); print "Android," last }' log.csv > both_log.csv
"$PROGRAM" both.csv both_log.csv --out chart.svg > both
grep -q '^Minimum for all platforms: 1.518, set by Android, iOS\.' both
test "$(grep -c '^1\.520 .* paused at 100% ' both)" = 1
sed '1,/^== iOS ==$/d' both | cmp - report
python3 -c 'import xml.dom.minidom; xml.dom.minidom.parse("chart.svg")'

# The longest average looks back over thirteen releases.
"$PROGRAM" both.csv both_log.csv --average 90 --out chart.svg > averaged
grep -q '^Minimum for all platforms: 1.507, set by Android, iOS\.' averaged
test "$(grep -c '^  Over 90 counted days from 2026-09-22, ' averaged)" = 2
python3 -c 'import xml.dom.minidom; xml.dom.minidom.parse("chart.svg")'
