# Notes

## Open questions
- **What is "similar exposure"?** The spec doesn't say. Here it's days of rollout, weighted by the percentage, so two days at 50% equal one at 100%. A paused day adds nothing.
- **Is a release that was slow before its pause still slow?** Here it is. It keeps the verdict of its last unpaused day, and the pause is shown beside it.
- **Which day's devices does the minimum version protect?** Here, those of the latest day in the counts. A device that wasn't counted that day isn't seen.
- **What share may be stranded?** The spec gives no number, so it's an option, and 1% by default.

## Rules that must always hold
1. Versions are ordered by their numeric parts, so 2.10 follows 2.9.
2. A release is never called slow because users moved to a newer one.
3. A release is never called slow because its rollout was paused, or was held at a low percentage.
4. The suggested minimum version strands no more than the allowed share, and no newer one would do.
5. Input that can't be understood is refused with its line, and never skipped or guessed at.
