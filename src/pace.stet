// Lines up all the releases, and compares each with those before it.
import time
import ./band
import ./census { Census, is_earliest_first }
import ./curve { Curve, Exposure, Point, full_day }
import ./rollout { Rollout, Step, is_before, is_oldest_first }
import ./share { Share, whole }
import ./timeline { Timeline }
import ./uptake { Uptake, reach }
import ./verdict { Comparison }
import ./version { Version }

pub type History = Int where it >= band.min_releases, "must be at least 2"
pub type Window = Int where 1 <= it <= 3650, "must be from 1 to 3650"

pub data Settings {
  history: History,  // How many earlier releases make a band.
  window: Window,    // Releases are compared over this many days at full rollout.
  margin: Share,     // How far outside the band still counts as on pace.
}

pub fn Settings.max_exposure(self) -> Exposure { @window * full_day }

pub data Release {
  rollout: Rollout,
  step: Step,        // The state of the rollout on the last counted day.
  since: time.Date,  // When it came to be in that state.
  is_counted: Bool,  // The counts have a line for it, or for a newer version.
  is_overtaken: Bool,
  timeline: Timeline,
  comparison: Comparison?,
}

pub spec fn Release.is_slow(self) -> Bool { @comparison is some(found) and found.verdict is :slow }

// No more devices were ever on this release than its rollout reaches with this uptake.
pub spec fn is_no_faster(rollout: Rollout, uptake: [Share], days: [Census]) -> Bool {
  every day in days {
    if day.total > 0 {
      day.share_on(rollout.version) <= reach(uptake, rollout.offers_through(day.date))
    }
  }
}

// On some day before anything interrupted it, the share on this release or newer was more than the
// margin below what its rollout reaches with this uptake.
pub spec fn is_slower(
  rollout: Rollout,
  rollouts: [Rollout],
  uptake: [Share],
  days: [Census],
  margin: Share,
) -> Bool {
  any day in days {
    day.total > 0
      and rollout.offer_on(day.date) > 0
      and rollout.is_uninterrupted(rollouts, day.date)
      and day.adoption_of(rollout.version) * whole
        < reach(uptake, rollout.offers_through(day.date)) * (whole - margin)
  }
}

// No uptake explains both the releases that started before this one and how little this one spread.
// So neither its holds, its pauses nor a newer release can be the reason.
pub spec fn is_truly_slow(
  rollout: Rollout,
  rollouts: [Rollout],
  days: [Census],
  margin: Share,
) -> Bool {
  every uptake: Uptake {
    if every other in rollouts {
      if other.start() < rollout.start() { is_no_faster(other, uptake, days) }
    } {
      is_slower(rollout, rollouts, uptake, days, margin)
    }
  }
}

// Some day has a line for this version or a newer one, even if it's for 0 devices.
spec fn is_in_counts(version: Version, days: [Census]) -> Bool {
  any day in days {
    any count in day.counts { version.parts <= count.version.parts }
  }
}

// Returns the releases that had started by the last of `days`, oldest version first.
pub fn study(days: [Census], rollouts: [Rollout], settings: Settings) -> List<Release> {
  require days.size > 0
  proved require is_earliest_first(days), is_oldest_first(rollouts)

  claim every at, release in result {
    every older in result[..at] { older.rollout.version.parts < release.rollout.version.parts }
  }

  // Each release is judged by its own curve, against those of releases before it.
  claim every at, release in result {
    rollouts.has(release.rollout)
      and release.timeline.curve.follows(release.rollout, days)
      and are_before(release.timeline.earlier, result[..at], release.rollout.start())
      and release.timeline.window == settings.max_exposure()
      and release.timeline.margin == settings.margin
      and release.comparison == release.timeline.assess()
  }

  // No verdict is out of date.
  claim every release in result {
    every point in release.timeline.curve.points {
      if release.comparison is some(found) and point.exposure <= settings.max_exposure() {
        point.reading.date <= found.point.reading.date
      }
    }
  }

  // So a slow release was slow before any pause or newer release, even if no uptake fits the fleet.
  claim every release in result {
    every date: time.Date {
      if is_before(date, release.timeline.interrupted) {
        release.rollout.is_uninterrupted(rollouts, date)
      }
    }
  }

  claim every release in result {
    if release.is_slow() {
      is_truly_slow(release.rollout, rollouts, days, settings.margin)
    }
  }

  // A release that's newer than anything in the counts has no verdict, so it's never slow.
  claim every release in result {
    release.is_counted == is_in_counts(release.rollout.version, days)
      and (release.is_counted
        or release.timeline.curve.points.is_empty() and release.comparison is none)
  }

  today = days[days.size - 1].date
  var releases = List<Release>()
  for at, rollout in rollouts {
    invariant every release in releases { rollouts[..at].has(release.rollout) }
    invariant every release in releases { release.timeline.curve.follows(release.rollout, days) }
    invariant every release in releases {
      if release.is_slow() {
        is_truly_slow(release.rollout, rollouts, days, settings.margin)
      }
    }

    step = rollout.step_on(today) else continue
    overtaken = rollouts[at + 1..].filter_map(newer => rollout.overtaken_on(newer)).min()
    joined = rollouts[at + 1..].filter_map(newer => rollout.joined_on(newer)).min()

    // A version that's above all the counts may be a typo, so its share isn't taken to be 0%.
    is_counted = days.any(day => day.has_as_new_as(rollout.version))
    traced = if is_counted {
      // The curve goes on past the window, so that later releases can be compared right up to it.
      curve.trace(rollout, days, overtaken, joined, 2 * settings.max_exposure())
    } else {
      Curve.new()
    }

    timeline = Timeline {
      curve: traced,
      earlier: earlier_curves(releases, rollout.start(), settings),
      window: settings.max_exposure(),
      margin: settings.margin,
      interrupted: rollout.interrupted_on(rollouts),
    }

    release = Release {
      rollout,
      step,
      since: rollout.unchanged_since(step, today),
      is_counted,
      is_overtaken: overtaken is some(date) and date <= today,
      comparison: timeline.assess(),
      timeline,
    }

    proof slow_is_truly_slow(release, releases, rollouts, days, settings.margin)
    releases.push(release)
  }

  releases
}

proof fn slow_is_truly_slow(
  release: Release,
  older: [Release],
  rollouts: [Rollout],
  days: [Census],
  margin: Share,
) {
  require release.timeline.curve.follows(release.rollout, days),
    are_before(release.timeline.earlier, older, release.rollout.start())
  require every each in older {
    rollouts.has(each.rollout) and each.timeline.curve.follows(each.rollout, days)
  }

  require every date: time.Date {
    if is_before(date, release.timeline.interrupted) {
      release.rollout.is_uninterrupted(rollouts, date)
    }
  }

  require release.timeline.margin == margin
  require if release.is_slow() { release.timeline.fell_short() }

  claim if release.is_slow() { is_truly_slow(release.rollout, rollouts, days, margin) }
}

// If all releases have one uptake, of any shape, none is called slow, whatever their holds and
// pauses, and however many devices a newer release takes from them or adds to them.
pub proof fn one_pace_is_never_slow(
  days: [Census],
  rollouts: [Rollout],
  settings: Settings,
  uptake: Uptake,
) {
  require days.size > 0, days.all(day => day.total > 0)
  require is_earliest_first(days), is_oldest_first(rollouts)
  require every rollout in rollouts {
    every day in days {
      reached = reach(uptake, rollout.offers_through(day.date))
      day.share_on(rollout.version) <= reached <= day.adoption_of(rollout.version)
    }
  }

  claim every release in study(days, rollouts, settings) { not release.is_slow() }
}

// The latest point within the window.
pub fn Release.last_point(self) -> Point? { @timeline.curve.last_within(@timeline.window) }

pub spec fn are_before(curves: [Curve], older: [Release], start: time.Date) -> Bool {
  every peer in curves {
    any release in older {
      release.timeline.curve == peer and release.rollout.start() < start
    }
  }
}

fn earlier_curves(older: [Release], start: time.Date, settings: Settings) -> List<Curve> {
  claim result.size <= settings.history and are_before(result, older, start)

  var curves = List<Curve>()
  for release in reverse older {
    if curves.size == settings.history { break }
    if release.rollout.start() < start and release.last_point() is not none {
      curves.push(release.timeline.curve)
    }
  }

  curves
}
