// The release that the report and the chart lead with, and what they point out beside it.
import ./pace { Release }
import ./rollout { Rollout }
import ./version { Version }

pub data Focus {
  release: Release,
  uncounted: Rollout?,  // The highest release that's newer than anything in the counts.
}

// Leads with the release that's `wanted`, or else the newest. `releases` has the oldest first.
pub fn Focus.choose(releases: [Release], wanted: Version?) -> Focus? {
  claim if result is some(focus) { releases.has(focus.release) }

  chosen = try releases.last_where(release => {
    wanted is not some(version) or release.rollout.version.is_same_as(version)
  })

  Focus {
    release: chosen,
    uncounted: releases.last_where(release => not release.is_counted)?.rollout,
  }
}
