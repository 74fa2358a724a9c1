# Notes

## Rules that must always hold
1. Versions are ordered by their numeric parts, so 2.10 follows 2.9.
2. A release is never called slow because users moved to a newer one, whether from it or from the releases that it's compared with.
3. A release is never called slow because its rollout was paused, or was held at a low percentage, whichever day updates peak on and however the store draws each release's group.
4. A minimum never strands more than the allowed share of the last counted day. The suggested one is the newest that doesn't, and the one for all platforms keeps to that share on each of them, however small it is. With `--average`, the suggested one's average has to be within that share too, and if no version's is, it's the oldest in the table.
5. `--average` never changes a verdict, and counts from outside its days never change the suggested minimum.
6. Each platform gets exactly the verdicts and the minimum that files of its own would give. Another platform's counts, pauses and releases never change them.
7. A verdict is always about the release's latest point in the window.
8. A release that's below its sure share by more than the margin and chance is never on pace or ahead.
9. A release that's newer than anything in the counts is never called slow.
10. The report never says "no sign that it's slow" of a release that was slow earlier on its curve. A point that would be "interrupted" doesn't count.
11. Input that can't be understood is refused with its line, and never skipped or guessed at.
12. Turning a log upside down, if it's in date order and has two dates or more, never changes a verdict. The verdicts are the same, or it's refused.

## Other rules
These are the rules that neither SPEC.md nor README.md gives.

### Versions and counts
- A version may begin with a v, and 2.9 and 2.9.0 are one version. A suffix such as -beta is refused.
- Two counts for one platform, version and day are refused, and not added up. So is a day with over a trillion devices on one platform.
- A day with no devices at all isn't counted, so its lines list no version. On a counted day, a line of 0 devices lists its version, and a version that's missing has no devices.

### The log
- A release starts on its first day above 0%. A version that isn't in the log has no curve, and log lines after the last counted day have no effect.
- A percentage ends a pause. A pause or resume before any percentage is refused.
- A pause that ends on its own day still interrupts the release, and restarts the date in "Its rollout has been at 20% since". No other change that's undone within a day restarts that date.
- The refusal of lines that run backward names the first in the file that differs from one above it for its platform, version and day, even if that's after `--as-of`. 20 and 20% say the same, and so do pause and paused. If the whole log runs backward, it's refused even where all of that platform's lines are for that day, and a file of its own would be accepted.

### Platforms
- A platform's name is trimmed of ASCII whitespace, in `--platform` too. Its characters are Unicode code points, and the control characters are U+0000 to U+001F and U+007F to U+009F. It's spelled as its first line in the counts has it, even if that line has 0 devices or is after `--as-of`.
- A bad line is refused even if it's for a platform that's left out, or that `--platform` doesn't choose. So a pause for every platform needs an earlier percentage on each one in the counts. A refusal that comes from one platform's log lines names the platform.
- With `--platform`, `--release` is refused unless it has started on that platform, since there's no overview to say so.

### Verdicts
- A release's curve ends for good when a newer one is offered to more devices, which includes any that's open while it's paused. It has no curve if a newer one was already offered as widely when it started. It's then shown as overtaken.
- A release that's newer than anything in the counts still overtakes and interrupts lower ones, as the log says.
- A band that's made of two or three releases is their whole range.
- The sure share uses an earlier release's days from its start until a newer release was on offer while it was short of 100%, and none on which it had more devices than it was offered to. So it stops growing soon after that release's successor is out, and a mildly slow release can read "slow" in its first week and "unclear" after it. It's better to miss a slow release than to blame one unfairly.
- A gap from the band or the sure share is more than chance if it's over three times the square root of the larger number of devices.
- A release isn't held back if over a quarter of the earlier ones did better by more than the margin without being opened sooner.
- A paused release keeps the verdict of its last unpaused day, even if that's slow, and the pause is shown beside it.
- Only a release's first interruption counts, so catching up after it doesn't excuse a later slow point.

### The report and the chart
- An interrupted release is "below the band" if it's under the band's low edge at all, even within the margin.
- The chart has a line for the sure share whenever the first paragraph gives it, though it takes two points to show.
- Of releases that started last on the same day, the warning about a beta is for the highest. It names the highest version that was on offer that day, leaving out any that was paused or at 0%.
- The version that "The counts never list" points to is spelled as on the first counted day that lists it.
- If the last day has under three quarters of the devices of the one before, the report and the chart warn that it may be incomplete. They also do if it has no line for versions that the day before had, and the minimum would be unsafe if it stranded their devices too.
- An expected date is the median time that the last two to eight safe minimums took to become safe, from the same stranded share. With fewer than two, no date is given. If an older minimum's date is later, it takes that one.
- A stranded share or an average is rounded up, so it never looks allowed when it isn't.
