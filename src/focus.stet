// The release that the report and the chart lead with, and what they point out beside it.
import ./pace { Release }
import ./rollout { Rollout }
import ./version { Version }

pub data Focus {
  release: Release,
  uncounted: Rollout?,  // The highest release that's newer than anything in the counts.
  overlap: Overlap?,
}

// A higher version was on offer on a release's first day, so it was interrupted from the start.
pub data Overlap { release: Version, higher: Version }

// Leads with the release that's `wanted`, or else the newest. `releases` has the oldest first.
pub fn Focus.choose(releases: [Release], wanted: Version?) -> Focus? {
  claim if result is some(focus) { releases.has(focus.release) }

  chosen = try releases.last_where(release => {
    wanted is not some(version) or release.rollout.version.is_same_as(version)
  })

  // An open beta is the newest release, and so it leads, but it's the others that it affects.
  watched = if wanted is none { last_started(releases) } else { chosen.rollout }
  Focus {
    release: chosen,
    uncounted: releases.last_where(release => not release.is_counted)?.rollout,
    overlap: overlap_at_start(watched, releases),
  }
}

fn last_started(releases: [Release]) -> Rollout {
  releases.max_by(release => (release.rollout.start(), release.rollout.version.parts[..]))?.rollout
    else panic("one of them was chosen")
}

fn overlap_at_start(rollout: Rollout, releases: [Release]) -> Overlap? {
  highest = try releases.last_where(other => {
    rollout.version.is_older_than(other.rollout.version)
      and other.rollout.offer_on(rollout.start()) > 0
  })

  Overlap { release: rollout.version, higher: highest.rollout.version }
}
