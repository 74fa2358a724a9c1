# Notes

## Open questions
1. Should any change that's undone on its own day restart the date in "Its rollout has been at 20% since"? A pause does, as one of the owner's cases shows, though no rule says so. Going to 0% or 50% and back within a day doesn't.

## Rules that must always hold
1. Versions are ordered by their numeric parts, so 2.10 follows 2.9.
2. A release is never called slow because users moved to a newer one, whether from it or from the releases that it's compared with.
3. A release is never called slow because its rollout was paused, or was held at a low percentage, whichever day updates peak on and however the store draws each release's group.
4. The suggested minimum version strands no more than the allowed share of the last counted day, and no newer one would do. With `--average`, its average has to be within that share too, and if no version's is, it's the oldest in the table.
5. Input that can't be understood is refused with its line, and never skipped or guessed at.
6. Turning a log upside down, if it's in date order and has two dates or more, never changes a verdict. The verdicts are the same, or it's refused.
7. A release that's newer than anything in the counts is never called slow.
8. The report never says "no sign that it's slow" of a release that was slow earlier on its curve. A point that would be "interrupted" doesn't count.
9. Each platform gets exactly the verdicts and the minimum that files of its own would give. Another platform's counts, pauses and releases never change them.
10. The minimum for all platforms strands no more than the allowed share of any one of them, however small it is.
11. With `--average`, counts from outside its days never change the suggested minimum.
12. `--average` never changes a release's verdict.
13. A release that's below its sure share by more than the margin and chance is never on pace or ahead.
14. A verdict is always about the release's latest point in the window.

## Other rules
- A version is numbers with dots, and may begin with a v. 2.9 and 2.9.0 are one version. A suffix such as -beta is refused.
- A platform's name is trimmed of ASCII whitespace, in `--platform` too. Its characters are Unicode code points, and the control characters are U+0000 to U+001F and U+007F to U+009F.
- A platform is spelled as its first line in the counts has it, even if that line has 0 devices or is after `--as-of`.
- A line is refused even if it's for a platform that's left out, or that `--platform` doesn't choose. So a pause for every platform needs an earlier percentage on each one in the counts. A refusal that comes from one platform's log lines names the platform.
- With `--platform`, `--release` is refused unless it has started on that platform, since there's no overview to say so.
- Two counts for one platform, version and day are refused, and not added up. So is a day with over a trillion devices on one platform.
- A day with no devices at all is treated as not counted, and a version that's missing on a counted day has none.
- If the last day has under three quarters of the devices of the one before, the report and the chart warn that it may be incomplete. They also do if it has no line for versions that the day before had, and the minimum would be unsafe if it stranded their devices too.
- If a version has several log lines on one day, the last in the file holds for the whole day. A pause line interrupts the release even so. A percentage ends a pause. A pause or resume before any percentage is refused.
- Where lines run backward, the refusal names the first line in the file that differs from one above it for its version and day on any one platform, even if that's after `--as-of`. 20 and 20% say the same, and so do pause and paused.
- If the whole log runs backward, two different lines for one platform, version and day are refused, even if all of that platform's lines are for that day and a file of its own would be accepted.
- A release starts on its first day above 0%. Log lines after the last counted day have no effect, and a version that isn't in the log has no curve.
- A release's curve ends for good when a newer one is offered to more devices, which includes any that's open while it's paused. It has no curve if a newer one was already offered as widely when it started. It's then shown as overtaken.
- A release that's newer than anything in the counts still overtakes and interrupts lower ones, as the log says. A line on a day with no devices at all doesn't put it in the counts.
- Of releases that started last on the same day, the warning about a beta is for the highest. It names the highest version that was on offer that day, leaving out any that was paused or at 0%.
- For "The counts never list", a line of 0 devices on a counted day lists its version too. The version that it names is spelled as on the first counted day that lists it.
- A band only uses releases that have a lower version and started earlier. With two or three of them, it's their whole range.
- The share that a release was sure to reach comes only from the devices on each earlier release itself. It uses the days from its start until a newer release was on offer while that one was short of 100%, and none on which it had more devices than it was offered to.
- It's better to miss a slow release than to blame one unfairly. The sure share stops growing soon after an earlier release's successor is out, so a mildly slow release can read "slow" in its first week and "unclear" after it.
- A paused release keeps the verdict of its last unpaused day, even if that's slow, and the pause is shown beside it.
- A release that only fell behind after a pause, or after a newer one was out, reads "interrupted" and never "slow", however far it falls. Only the first interruption counts, so catching up after it doesn't excuse a later slow point.
- A release isn't held back if over a quarter of the earlier ones did better by more than the margin without being opened sooner.
- An interrupted release is "below the band" if it's under the band's low edge at all, even within the margin.
- The chart has a line for the sure share whenever the first paragraph gives it, though it takes two points to show.
- A gap from the band or the sure share only counts if it's over three times the square root of the larger number of devices.
- An expected date is the median time that the last two to eight safe minimums took to become safe, from the same stranded share. With fewer than two, no date is given. If an older minimum's date is later, it takes that one.
- A stranded share or an average is rounded up, so it never looks allowed when it isn't.
- The chart never replaces an input file.
