// The release that the report and the chart lead with, and what they point out beside it.
import time
import ./census { Census }
import ./pace { Release }
import ./rollout { Rollout }
import ./verdict { Comparison }
import ./version { Version }

pub data Focus {
  release: Release,
  last_slow: time.Date?,     // When it would last have been slow, if it's now held back or unclear.
  last_judged: Comparison?,  // Its latest verdict, if it now has no band.
  uncounted: Rollout?,       // The highest release that's newer than anything in the counts.
  overlap: Overlap?,
  listed_as: Version?,  // What the counts seem to call the release, if it isn't what the log does.
}

// A higher version was on offer on a release's first day, so it was interrupted from the start.
pub data Overlap { release: Version, higher: Version }

// Leads with the release that's `wanted`, or else the newest. `releases` has the oldest first.
pub fn Focus.choose(releases: [Release], days: [Census], wanted: Version?) -> Focus? {
  claim if result is some(focus) { releases.has(focus.release) }

  // A held-back or unclear release has a last slow day exactly if it was ever slow.
  claim if result is some(focus) {
    own = focus.release
    (focus.last_slow is not none)
      == (own.comparison?.verdict is some(:held_back | :unclear) and own.timeline.was_ever_slow())
  }

  chosen = try releases.last_where(release => {
    wanted is not some(version) or release.rollout.version.is_same_as(version)
  })

  // An open beta is the newest release, and so it leads, but it's the others that it affects.
  watched = if wanted is none { last_started(releases) } else { chosen.rollout }
  Focus {
    release: chosen,
    last_slow: last_slow_day(chosen),
    last_judged: if chosen.comparison is none { chosen.timeline.last_judged() } else { none },
    uncounted: releases.last_where(release => not release.is_counted)?.rollout,
    overlap: overlap_at_start(watched, releases),
    listed_as: listed_as(chosen.rollout.version, releases, days),
  }
}

fn last_slow_day(release: Release) -> time.Date? {
  if release.comparison?.verdict is not some(:held_back | :unclear) { return none }
  release.timeline.last_slow_point()?.reading.date
}

fn last_started(releases: [Release]) -> Rollout {
  releases.max_by(release => (release.rollout.start(), release.rollout.version.parts[..]))?.rollout
    else panic("one of them was chosen")
}

fn overlap_at_start(rollout: Rollout, releases: [Release]) -> Overlap? {
  highest = try releases.last_where(other => {
    rollout.version.is_older_than(other.rollout.version)
      and other.rollout.offer_on(rollout.start()) > 0
  })

  Overlap { release: rollout.version, higher: highest.rollout.version }
}

fn listed_as(version: Version, releases: [Release], days: [Census]) -> Version? {
  listed = days.filter_map(day => day.lowest_from(version))
  lowest = try listed.min_by(each => each.parts[..])
  if releases.any(release => release.rollout.version.is_same_as(lowest)) { none } else { lowest }
}
