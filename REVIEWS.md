# Reviews

## 2027-01-07, at 6b4fb20
Three bugs were found. None is in the choice of the minimum.

### Tried
- 2,500 generated exports of one to three platforms, with shuffled rows, uncounted days, `--as-of`, `--allow` from 0 to 100, `--average` from 1 to 90, and both ends of the calendar. The minimum, its average and the minimum for all matched a separate model of NOTES.md's rules. Each platform's report matched that of its own files, `--average` changed no verdict, and every chart was valid XML.
- 600 simulated fleets of one pace, with random holds, pauses and overlapping releases. No release was called slow.
- Bad values of `--average`, files doubled or cut short, stray quotes, CRLF and a BOM, markup in a platform's name, pipes, a full disk, and `--out` through a link to an input. No input was replaced, and nothing panicked.
- Ten years of releases with a chart took 1 to 2 s, and 15 s with `--window 3650`.

### Bugs, worst first
**1. A release that was found slow before its pause is excused by that pause, and the report says that it wasn't found slow.**

    date,version,devices        date,version,rollout
    2027-01-01,1.0,5000         2027-01-01,1.1,100
    2027-01-01,1.1,5000         2027-01-03,1.2,100
    2027-01-02,1.0,2500         2027-01-05,1.3,20
    2027-01-02,1.1,7500         2027-01-10,1.3,pause
    2027-01-03,1.1,5000         2027-01-11,1.3,100
    2027-01-03,1.2,5000
    2027-01-04,1.1,2500
    2027-01-04,1.2,7500
    2027-01-05,1.2,9500
    2027-01-05,1.3,500
    2027-01-09,1.2,8500
    2027-01-09,1.3,1500
    2027-01-11,1.2,6400
    2027-01-11,1.3,3600

With `--as-of 2027-01-05` it says "1.3 is spreading slowly", and with `--as-of 2027-01-10`, "It was last found slow on 2027-01-05."

*Right answer,* with no options: "1.3 is spreading slowly." Its 36% is far below both its band (75%) and its sure share (50%). README.md keeps "interrupted" for a release that "wasn't found slow before it was first paused", and NOTES.md for one that "only fell behind after a pause".

*What it did:* the verdict is "interrupted", and the report and the chart say this, whose last line is false.

    1.3 is below the band, but a pause or a newer release may be why.
      ...
      It wasn't found slow before 2027-01-10, when it was paused or a newer one was on offer.

A simulated release at half the usual pace, held at 20%, then paused for a day and opened, got the same words after ten days running of "spreading slowly".

**2. One incomplete day in the past makes minimums that are weeks away "expected" tomorrow, with no warning.** Cut one day's export short, a week before the example's last day:

    grep -v '^2026-12-30,2\.2[0-4],' example/counts.csv > cut.csv
    tmp/main cut.csv example/rollout.csv

*Right answer:* dates near those of the whole file, or else no date, or a warning. The other 93 days are untouched, and they show that it takes about six weeks to go from 8% stranded to 1%. The whole file gives 2027-02-19 for 2.23.

*What it did:* all seven minimums from 2.17 to 2.23 are expected on the day after the last count. Nothing mentions 2026-12-30.

    2.23      42,921   8.21%  expected about 2027-01-07

**3. Versions with a build number overlap in the chart.** Rename the example's versions, so that 2.24 is 2026.24.0.10452:

    for f in counts rollout; do sed -E 's/,2\.([0-9]+),/,2026.\1.0.10452,/' example/$f.csv > long-$f.csv; done
    tmp/main long-counts.csv long-rollout.csv --average 7 --out chart.svg

*Right answer:* every name can be read. These versions are valid, and the ticket says "Nothing in the chart may overlap."

*What it did,* in Chromium: in the second panel, each row's line runs through the last two digits of its version, and the oldest row's dot hides a digit. In the first small tile, the name runs into "held back".

### For the owner to decide
README.md or NOTES.md names each of these, so they look deliberate. Each was tried, and could hurt a user.

1. **`--average` doesn't always suggest what the ticket asks** (the open question in NOTES.md). With 30 and then 150 of 10,000 devices on 1.0, version 1.1 averages 0.90%, so the ticket would suggest it. The program suggests 1.0, which keeps SPEC.md's rule on the last day.
2. **Old versions' lines that are missing for two days give an unsafe minimum, with no warning.** Drop 2.0 to 2.15 from the example's last two days. It suggests 2.18 at 0.54%, which really strands 1.38%.
3. **So does a file that's cut inside its last number.** With 9,500 devices on 1.1, and 1.0's 500 cut to 5, it suggests 1.1 at 0.06%. That really strands 5%.
4. **Lines that are missing on earlier days can make a release slow.** Drop 2.23's lines for 2026-12-27 and 28 from the example. It goes from "on pace" to "slow", with no warning.
5. **So can a typo in a pause line.** In the example's log, type 2.18 for 2.19 on 2026-11-25. With `--as-of 2026-11-26`, the report begins "2.19 is spreading slowly", and nothing points at the line.
6. **So can a change within one day.** A release with a poor first day, logged as 100, pause, 100, reads "interrupted". Logged as 100, 0, 100, or as 10 and then 100, it reads "slow". It's also slow if a hotfix replaced it that day, whether that's left out of the log, or logged as opened and then paused.
7. **A beta in the log changes verdicts.** With 3.0 at 0.1% from 2026-10-01, the example's slow 2.21 reads "unclear", and 2.24 reads "on pace" from a point that's a week old. The report does warn of the beta. Devices that get a release outside its rollout bring no warning: at a 1% rollout, 0.3% reads "slow" if testers lifted the earlier releases to 0.9%.
8. **A platform that's left out isn't mentioned.** If TV's counts, all on 1.0, begin the day after `--as-of`, the report says "Minimum for all platforms: 2.0", and that it strands 0 devices.

## 2027-01-07, a second review, at 23eb444
Two more bugs were found, both in the verdicts. The code hasn't changed since the review above, so its three are still open.

### Tried
- 1,500 simulated fleets of mixed paces, with holds, pauses, rollbacks and uncounted days, under several values of `--window`, `--history` and `--margin`. `--as-of` gave the same report and chart as files cut at that day. Restating the log every day changed no report, and turning it upside down changed none that was accepted. Nothing panicked.
- Slow releases on seven-day ramps, on ramps that stop at 99%, and with weekly counts. Each read slow in its first week.
- Fleets of 100 to 2,000 devices that update by chance, at one pace. None of 1,260 reports led with a slow release.
- Odd numbers and dates, blank lines, CR line ends, and `--out` as a hard link to an input, or as the file behind /dev/stdin. No input was replaced.
- Nine charts, measured in Chromium, with warnings, half a billion devices, `--allow` of 0 and 100, and Hebrew and Chinese platforms. No text was cut off, or ran into other text or a dot.
- Five years of daily releases, a log of 950,000 lines, and `--history 1000`. Each took under 4 s, with a chart.

### Bugs, worst first
**4. A slow release is called "ahead of earlier releases" because it's held at a low percentage.**

    date,version,devices        date,version,rollout
    2027-01-01,1.0,9000         2027-01-01,1.1,100
    2027-01-01,1.1,1000         2027-01-04,1.2,100
    2027-01-03,1.0,2000         2027-01-07,1.3,20
    2027-01-03,1.1,8000
    2027-01-04,1.1,9000
    2027-01-04,1.2,1000
    2027-01-06,1.1,2000
    2027-01-06,1.2,8000
    2027-01-09,1.2,9200
    2027-01-09,1.3,800

*Right answer:* slow, or at least neither ahead nor on pace. In three days, 1.1 and 1.2 each reached 80% of the devices that were offered them, and 1.3 reached 40%. SPEC.md's purpose is to tell a slow release from a held one. The answer does follow README.md's table, where "ahead" only means above the band, but it tells a crew that a release at half the usual pace is doing well.

*What it did,* in the report and the chart:

    1.3 is ahead of earlier releases.
      On 2027-01-09, 8.0% of devices were on it or newer, after 0.60 days of exposure.

With 500 devices on 1.3 and 9,500 on 1.2, it says "spreading slowly", and "sure to reach 16.0%". So the 8% that's "ahead" is half of the program's own sure share. The same pace with no hold, 4,000 of 10,000 devices at 100%, reads slow too. In a simulated weekly fleet whose updates peak on the second day, a release at half the pace, held at 10%, read "ahead" on days 2, 3, 5, 7 and 10.

**5. If the log closes each release when the next one starts, the verdict sticks at an old day.** A release that has reached 99% "is spreading slowly", and one that has stopped dead "is on pace".

    date,version,devices        date,version,rollout
    2027-01-01,1.0,5000         2027-01-01,1.1,100
    2027-01-01,1.1,5000         2027-01-02,1.1,0
    2027-01-02,1.1,5000         2027-01-02,1.2,100
    2027-01-02,1.2,5000         2027-01-03,1.2,0
    2027-01-03,1.2,7000         2027-01-03,1.3,100
    2027-01-03,1.3,3000
    2027-01-07,1.2,100
    2027-01-07,1.3,9900

*Right answer:* "no band". README.md says that a release is "judged at its latest point in the first seven days of exposure", and has no band if "fewer than two earlier releases cover its exposure". 1.3's latest point is 99% at 5 days, which neither covers. It hasn't been paused or overtaken. Without the two lines of 0, it's on pace.

*What it did:* it judged the first day. The report gives that date, but doesn't say that it passed over a later count, or why.

    1.3 is spreading slowly.
      On 2027-01-03, 30.0% of devices were on it or newer, after 1.00 days of exposure.

The other way round is worse. Simulated weekly releases went through 1, 2, 5, 10, 20, 50 and 100%, and the last stopped at 45% of devices for five days. With each one logged as 0 when the next began, it read "on pace for its rollout". Without those lines, it read slow, against a band of 91.6%.

### For the owner to decide
Each follows from a rule or a limit in README.md or NOTES.md. Each was tried, and could hurt a user.

9. **If the counts have build numbers and the log doesn't, no release can be slow, and nothing warns of it.** Write the example's counts as 2.21.0.512 and so on, and leave its log alone. The curves and bands look right, but the slow 2.21 is "outside the band, for no clear reason", and was "sure to reach 0.00%".
10. **Devices that can't update make a minimum "expected" tomorrow, for ever.** In a simulated weekly fleet, 20,000 devices stayed on 1.8, as when an old OS is dropped. 1.9 stranded the same 1.97% on three days, four weeks apart, and each time it was "expected about" the next day.
11. **A counts file that has lost its last line can make a release slow, with no warning.** Take the example up to 2026-11-10, and drop the last line, which is 2.17's. With `--allow 5`, 2.17 goes from "on pace" to "spreading slowly", at 0.00%. The warning about missing lines shows at `--allow 1`, since it only asks whether the minimum is at risk.
12. **Devices that go on installing during a pause make a later release slow.** Five simulated releases spread at the very same pace by the calendar, and the first four were logged as paused on their second and third days. The fifth, never paused, read "spreading slowly" on its days 2 to 4. Nothing warns that the earlier ones grew while paused.
