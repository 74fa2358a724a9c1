# Reviews

## 2027-01-07, at 6b4fb20
Three bugs were found. None is in the choice of the minimum.

### Tried
- 2,500 generated exports of one to three platforms, with shuffled rows, uncounted days, `--as-of`, `--allow` from 0 to 100, `--average` from 1 to 90, and both ends of the calendar. The minimum, its average and the minimum for all matched a separate model of NOTES.md's rules. Each platform's report matched that of its own files, `--average` changed no verdict, and every chart was valid XML.
- 600 simulated fleets of one pace, with random holds, pauses and overlapping releases. No release was called slow.
- Bad values of `--average`, files doubled or cut short, stray quotes, CRLF and a BOM, markup in a platform's name, pipes, a full disk, and `--out` through a link to an input. No input was replaced, and nothing panicked.
- Ten years of releases with a chart took 1 to 2 s, and 15 s with `--window 3650`.

### Bugs, worst first
**1. A release that was found slow before its pause is excused by that pause, and the report says that it wasn't found slow.**

    date,version,devices        date,version,rollout
    2027-01-01,1.0,5000         2027-01-01,1.1,100
    2027-01-01,1.1,5000         2027-01-03,1.2,100
    2027-01-02,1.0,2500         2027-01-05,1.3,20
    2027-01-02,1.1,7500         2027-01-10,1.3,pause
    2027-01-03,1.1,5000         2027-01-11,1.3,100
    2027-01-03,1.2,5000
    2027-01-04,1.1,2500
    2027-01-04,1.2,7500
    2027-01-05,1.2,9500
    2027-01-05,1.3,500
    2027-01-09,1.2,8500
    2027-01-09,1.3,1500
    2027-01-11,1.2,6400
    2027-01-11,1.3,3600

With `--as-of 2027-01-05` it says "1.3 is spreading slowly", and with `--as-of 2027-01-10`, "It was last found slow on 2027-01-05."

*Right answer,* with no options: "1.3 is spreading slowly." Its 36% is far below both its band (75%) and its sure share (50%). README.md keeps "interrupted" for a release that "wasn't found slow before it was first paused", and NOTES.md for one that "only fell behind after a pause".

*What it did:* the verdict is "interrupted", and the report and the chart say this, whose last line is false.

    1.3 is below the band, but a pause or a newer release may be why.
      ...
      It wasn't found slow before 2027-01-10, when it was paused or a newer one was on offer.

A simulated release at half the usual pace, held at 20%, then paused for a day and opened, got the same words after ten days running of "spreading slowly".

**2. One incomplete day in the past makes minimums that are weeks away "expected" tomorrow, with no warning.** Cut one day's export short, a week before the example's last day:

    grep -v '^2026-12-30,2\.2[0-4],' example/counts.csv > cut.csv
    tmp/main cut.csv example/rollout.csv

*Right answer:* dates near those of the whole file, or else no date, or a warning. The other 93 days are untouched, and they show that it takes about six weeks to go from 8% stranded to 1%. The whole file gives 2027-02-19 for 2.23.

*What it did:* all seven minimums from 2.17 to 2.23 are expected on the day after the last count. Nothing mentions 2026-12-30.

    2.23      42,921   8.21%  expected about 2027-01-07

**3. Versions with a build number overlap in the chart.** Rename the example's versions, so that 2.24 is 2026.24.0.10452:

    for f in counts rollout; do sed -E 's/,2\.([0-9]+),/,2026.\1.0.10452,/' example/$f.csv > long-$f.csv; done
    tmp/main long-counts.csv long-rollout.csv --average 7 --out chart.svg

*Right answer:* every name can be read. These versions are valid, and the ticket says "Nothing in the chart may overlap."

*What it did,* in Chromium: in the second panel, each row's line runs through the last two digits of its version, and the oldest row's dot hides a digit. In the first small tile, the name runs into "held back".

### For the owner to decide
README.md or NOTES.md names each of these, so they look deliberate. Each was tried, and could hurt a user.

1. **`--average` doesn't always suggest what the ticket asks** (the open question in NOTES.md). With 30 and then 150 of 10,000 devices on 1.0, version 1.1 averages 0.90%, so the ticket would suggest it. The program suggests 1.0, which keeps SPEC.md's rule on the last day.
2. **Old versions' lines that are missing for two days give an unsafe minimum, with no warning.** Drop 2.0 to 2.15 from the example's last two days. It suggests 2.18 at 0.54%, which really strands 1.38%.
3. **So does a file that's cut inside its last number.** With 9,500 devices on 1.1, and 1.0's 500 cut to 5, it suggests 1.1 at 0.06%. That really strands 5%.
4. **Lines that are missing on earlier days can make a release slow.** Drop 2.23's lines for 2026-12-27 and 28 from the example. It goes from "on pace" to "slow", with no warning.
5. **So can a typo in a pause line.** In the example's log, type 2.18 for 2.19 on 2026-11-25. With `--as-of 2026-11-26`, the report begins "2.19 is spreading slowly", and nothing points at the line.
6. **So can a change within one day.** A release with a poor first day, logged as 100, pause, 100, reads "interrupted". Logged as 100, 0, 100, or as 10 and then 100, it reads "slow". It's also slow if a hotfix replaced it that day, whether that's left out of the log, or logged as opened and then paused.
7. **A beta in the log changes verdicts.** With 3.0 at 0.1% from 2026-10-01, the example's slow 2.21 reads "unclear", and 2.24 reads "on pace" from a point that's a week old. The report does warn of the beta. Devices that get a release outside its rollout bring no warning: at a 1% rollout, 0.3% reads "slow" if testers lifted the earlier releases to 0.9%.
8. **A platform that's left out isn't mentioned.** If TV's counts, all on 1.0, begin the day after `--as-of`, the report says "Minimum for all platforms: 2.0", and that it strands 0 devices.
