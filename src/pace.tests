import ./fixtures { day, defaults }
import ./fleet { Fleet, Launch, after_four_usual, usual_ramp }
import ./focus { Focus }
import ./input { BadLine }
import ./verdict { Verdict }

fn studied(fleet: Fleet) -> List<Release> { study(fleet.censuses(), fleet.rollouts(), defaults) }
fn fifth_verdict(fleet: Fleet) -> Verdict? { studied(fleet)[4].comparison?.verdict }

test "releases with the same rollout are told apart by their pace, on every day" {
  (uptake, expected) = each((0.15, Verdict.slow), (0.29, Verdict.on_pace))
  expect fifth_verdict(after_four_usual(usual_ramp, each(1..=14), uptake)) == expected
}

expect fifth_verdict(after_four_usual(usual_ramp, 4, 0.5)) == :ahead

test "a band takes two earlier releases, and at most the history" {
  fleet = after_four_usual(usual_ramp, 7)
  releases = study(fleet.censuses(), fleet.rollouts(), Settings { ..defaults, history: 3 })
  expect releases.map(release => release.comparison is not none) == [false, false, true, true, true]
  expect releases[4].timeline.earlier
    == [releases[3].timeline.curve, releases[2].timeline.curve, releases[1].timeline.curve]
}

test "a gap of a few devices isn't a verdict" {
  expect fifth_verdict(Fleet { ..after_four_usual(usual_ramp, 1, 0.15), devices: 400 }) == :unclear
}

test "a pause of any length, on any day, changes only the date of the verdict" {
  uptake = each(0.15, 0.3)
  ramp: List<Int> = [5, 20, 50, 100, 100]
  (at, length) = (each(1..5), each(1, 30))
  paused = ramp[..at] + List.filled(length, 0) + ramp[at..]
  plain = studied(after_four_usual(ramp, 6, uptake))[4].comparison else panic("no band")
  late = studied(after_four_usual(paused, 6 + length, uptake))[4].comparison else panic("no band")
  expect (late.verdict, late.band) == (plain.verdict, plain.band)
  expect late.point.reading == curve.Reading { ..plain.point.reading, date: day(33 + length) }
}

// Three releases go straight to 100%. The third's log is `lines`, whose days count from its start.
fn verdict_with_log(percentages: [Int], lines: [(Int, Str)]) -> Verdict? {
  usual = List.filled_by(2, week => Launch { start: week * 7, percentages: [100] })
  fleet = Fleet {
    launches: usual + [Launch { start: 14, percentages }],
    days: 14 + percentages.size,
  }

  own = lines.map(((number, value)) => (14 + number, "1.3", value))
  rollouts = fixtures.log([(0, "1.1", "100"), (7, "1.2", "100")] + own)
  study(fleet.censuses(), rollouts, defaults)[2].comparison?.verdict
}

test "a release isn't slow for a pause that ended on the day that it began" {
  expect verdict_with_log([100, 30], [(0, "100"), (1, "pause"), (1, "resume")]) != :slow
}

test "a release isn't slow for a pause that lasted for most of the day that it was resumed" {
  expect verdict_with_log([100, 0, 30], [(0, "100"), (1, "pause"), (2, "resume")]) != :slow
}

test "a release isn't slow for a pause that a log with its newest line first hides" {
  newest_first = [(15, "1.3", "pause"), (15, "1.3", "100"), (14, "1.3", "50")]
  text = fixtures.log_text([(0, "1.1", "100"), (7, "1.2", "100")] + newest_first[..])
  expect fixtures.parse_log(text) fails BadLine { line: 5, .. }

  // With a later line at the end, the dates don't run backward, so the log is accepted.
  expect verdict_with_log([50, 0, 0], [(1, "pause"), (1, "100"), (0, "50"), (9, "resume")]) != :slow
}

test "a release isn't slow when a newer one takes its users the next day" {
  var fleet = after_four_usual([100], 7)
  fleet.launches.push(Launch { start: 29, percentages: [100] })
  expect fleet.censuses()[34].counts[5].devices < 40_000
  expect fifth_verdict(fleet) == :on_pace
}

type Percentage = Int where 0 <= it <= 100

test "however many of a release's users move to a newer one each day, it's judged the same" (
  moved: [Percentage; 7],
  is_slow: Bool,
) {
  fleet = after_four_usual(usual_ramp, 7, if is_slow { 0.15 } else { 0.3 })
  var days = fleet.censuses()
  for at, percentage in moved {
    counts = days[28 + at].counts
    names = counts.map(count => "{count.version}")
    leaving = counts[5].devices * percentage / 100
    older = List.filled_by(5, index => (names[index][..], Int(counts[index].devices)))
    days[28 + at] =
      fixtures.census(28 + at, older + [("1.5", counts[5].devices - leaving), ("1.10", leaving)])
  }

  expect study(days, fleet.rollouts(), defaults)[4].comparison == studied(fleet)[4].comparison
}

test "a paused release isn't blamed for the slow one that replaces it" {
  var fleet = after_four_usual([5, 20, 0, 0, 0, 0, 0, 100], 12)
  fleet.launches.push(Launch { start: 31, percentages: [100], daily_uptake: 0.02 })
  releases = studied(fleet)
  expect releases[4].is_overtaken and releases[4].timeline.curve.points.size == 2
  expect releases[4..].map(release => release.comparison?.verdict) == [some(:on_pace), some(:slow)]
}

test "a release isn't blamed for a slow one that replaces it at the same percentage" {
  var fleet = after_four_usual([100], each(2..=7))
  fleet.launches.push(Launch { start: 29, percentages: [100], daily_uptake: 0.05 })
  expect fifth_verdict(fleet) != :slow
}

test "a release that's far behind after it's replaced is only slow if it already was" {
  (uptake, expected) = each((0.3, Verdict.interrupted(:never_slow)), (0.1, Verdict.slow))
  var fleet = after_four_usual([100], 7, uptake)
  fleet.launches.push(Launch { start: 30, percentages: [100], daily_uptake: 0.05 })
  expect fifth_verdict(fleet) == expected
}

test "log lines after the last count change nothing" {
  var fleet = after_four_usual(usual_ramp, 2)
  fleet.launches.push(Launch { start: 30, percentages: [100] })
  releases = studied(fleet)
  expect releases.size == 5 and not releases[4].is_overtaken
  expect releases[4].step.percentage == 200_000
}

test "a release that's left at a low percentage is held back, unless it's slow as well" {
  held: List<Int> = [5, 20]
  expect fifth_verdict(after_four_usual(held, each(8, 14, 60))) == :held_back
  expect fifth_verdict(after_four_usual(held, each(3, 8, 14), 0.1)) == :slow
}

test "a release on the usual ramp isn't held back because one earlier release skipped the ramp" {
  launches = List.filled_by(9, week => Launch {
    start: week * 7,
    percentages: if week == 3 { [100] } else { usual_ramp },
    daily_uptake: if week == 8 { 0.2 } else { 0.3 },
  })

  expect studied(Fleet { launches, days: 56 + 9 })[8].comparison?.verdict == :unclear
}

test "a release that's opened up after a long hold isn't slow while it catches up" {
  opened = List.filled(20, 10) + [100]
  expect fifth_verdict(after_four_usual(opened, each(21, 22))) == :held_back
  expect fifth_verdict(after_four_usual(opened, 25)) == :on_pace
}

// Few devices update before the third day that they're offered a release, and most on that or the
// next.
const late_peak: List<F64> = [0.02, 0.05, 0.6, 1.0, 0.3]

fn peaking_late(percentages: [Int], days: Int, daily_uptake: F64) -> Fleet {
  var fleet = Fleet { ..after_four_usual(percentages, days, daily_uptake), weights: late_peak }
  for edit launch in fleet.launches[..4] { launch.daily_uptake = 0.7 }
  fleet
}

test "a release that's opened up after a hold isn't slow, even if updates peak late" {
  opened = List.filled(10, 5) + [100]
  expect fifth_verdict(peaking_late(opened, each(11..=16), 0.7)) != :slow
}

test "a slow release is still found if updates peak late" {
  expect fifth_verdict(peaking_late(usual_ramp, each(3..=14), 0.2)) == :slow
}

test "a slow release is found even if it skips the usual ramp" {
  expect fifth_verdict(after_four_usual([100], each(2..8), 0.12)) == :slow
}

test "a slow release is still found after a higher version was tried and pulled" {
  fleet = after_four_usual(usual_ramp, 7, 0.05)
  pulled = fixtures.log([(-30, "2.0", "5"), (-28, "2.0", "pause")])
  expect study(fleet.censuses(), fleet.rollouts() + pulled, defaults)[4].comparison?.verdict
    == :slow
}

test "a release isn't slow beside ones that were lifted by the devices their successors reached" {
  launches = List.filled_by(4, week => Launch { start: week * 7, percentages: [50] })
  fleet = Fleet { launches, days: 21 + each(1..=14), draw: 1, is_prompted_anew: each(false, true) }
  comparison = studied(fleet)[3].comparison else panic("no band")
  expect comparison.verdict != :slow
  expect comparison.sure_share <= comparison.point.reading.share
}

test "a slow release is still found when the store draws a new group for each" {
  launches = List.filled_by(4, week => {
    Launch { start: week * 7, percentages: [50], daily_uptake: if week < 3 { 0.3 } else { 0.08 } }
  })

  fleet = Fleet { launches, days: 21 + each(1..=14), draw: 1 }
  expect studied(fleet)[3].comparison?.verdict == :slow
}

test "a release isn't slow beside ones that were lifted by hotfixes that the log leaves out" {
  var launches = List<Launch>()
  for week in 0..3 {
    launches.push(Launch { start: week * 7, percentages: [50] })
    launches.push(Launch { start: week * 7 + 1, percentages: [30], is_logged: false })
  }

  launches.push(Launch { start: 21, percentages: [50] })
  fleet = Fleet { launches, days: 21 + each(1..=7), draw: 1, is_prompted_anew: true }
  comparison = studied(fleet)[3].comparison else panic("no band")
  expect comparison.verdict != :slow
}

test "a release isn't slow beside ones whose devices did their waiting on a paused successor" {
  ramp: List<Int> = [50, 50, 50, 100]
  var launches = List<Launch>()
  for week in 0..3 {
    launches.push(Launch { start: week * 7, percentages: ramp, daily_uptake: 0.7 })
    launches.push(Launch { start: week * 7 + 1, percentages: [50, 50, 0], daily_uptake: 0.7 })
  }

  launches.push(Launch { start: 21, percentages: ramp, daily_uptake: 0.7 })
  fleet = Fleet { launches, days: 21 + each(1..=7), draw: 1, weights: late_peak }
  comparison = studied(fleet)[6].comparison else panic("no band")
  expect comparison.verdict != :slow
  expect comparison.sure_share <= comparison.point.reading.share
}

test "the first newer release to join a rollout ends its sightings, and to overtake it, its curve" {
  launches = [(0, 20), (2, 10), (4, 50), (6, 100)].map(((start, percentage)) => {
    Launch { start, percentages: [percentage] }
  })

  first = studied(Fleet { launches, days: each(5, 9) })[0]
  expect first.is_overtaken
  expect (first.timeline.curve.sightings.size, first.timeline.curve.points.size) == (2, 4)
}

test "a release with no counts doesn't use up a place in the history" {
  var fleet = after_four_usual(usual_ramp, 3)
  fleet.launches[3].percentages = [5, 0]
  days = fleet.censuses().filter(census => census.date != day(21))
  releases = study(days, fleet.rollouts(), Settings { ..defaults, history: 2 })
  expect releases[4].timeline.earlier == [releases[2].timeline.curve, releases[1].timeline.curve]
}

test "an earlier release that wasn't counted at the window's end still covers it" {
  launches = List.filled_by(3, week => Launch { start: week * 7, percentages: [100] })
  fleet = Fleet { launches, days: 18 }
  days = fleet.censuses().filter(census => census.date != day(3) and census.date != day(10))
  releases = study(days, fleet.rollouts(), Settings { ..defaults, window: 4 })
  expect releases[2].comparison?.point.exposure == 4 * full_day
}

table Offer | percentage: Int {
  paused    | 0
  tiny      | 1
  small     | 10
  half      | 50
  full      | 100
}

type Hold = Int where 1 <= it <= 9
type Gap = Int where 1 <= it <= 14
type Tenths = Int where 1 <= it <= 9
type Weight = Int where 0 <= it <= 10
data Stage { offer: Offer, days: Hold }
data Schedule { gap: Gap, stages: [Stage; 4] }

fn percentages(schedule: Schedule) -> List<Int> {
  all = schedule.stages.flat_map(stage => List.filled(stage.days, stage.offer.percentage))
  [max(all[0], 1)] + all[1..]  // A log can't begin with a pause.
}

test "if devices update at one pace, no schedule of holds, pauses and newer releases looks slow" (
  schedules: [Schedule; 6],
  uptake: Tenths,
  weights: [Weight; 6],
  draw: u64?,
  is_prompted_anew: Bool,
) {
  var launches = List<Launch>(), start = 0
  for schedule in schedules {
    launches.push(Launch {
      start,
      percentages: percentages(schedule),
      daily_uptake: F64(uptake) / 10.0,
    })

    start += schedule.gap
  }

  by_day = weights.map(weight => F64(weight) / 10.0)
  fleet = Fleet { launches, days: start + 5, weights: by_day, draw, is_prompted_anew }
  days = fleet.censuses()
  releases = study(days, fleet.rollouts(), defaults)
  for release in releases {
    comparison = release.comparison else continue
    expect comparison.verdict != :slow
    expect Focus.choose(releases, days, release.rollout.version)?.last_slow is none

    // The margin could hide a sure share that's a little high. Rounding can cost a device or two.
    expect comparison.sure_share <= comparison.point.reading.share + 2
  }
}

test "whatever a higher version did before it was pulled, later releases are judged the same" (
  schedule: Schedule,
  is_paused: Bool,
  uptake: Tenths,
) {
  offers = percentages(schedule).map(percentage => "{percentage}")
    + [if is_paused { "pause" } else { "0" }]
  first = 1 - schedule.gap - (offers.size - 1)
  pulled = fixtures.log(List.filled_by(offers.size, at => (first + at, "2.0", offers[at])))
  fleet = after_four_usual(usual_ramp, 7, F64(uptake) / 10.0)
  expect study(fleet.censuses(), fleet.rollouts() + pulled, defaults)[..5] == studied(fleet)
}

type Week = Int where 0 <= it <= 4

fn verdicts_with(days: [Census], entries: [(Int, Text, Text)]) -> List<Verdict?> {
  rollouts = fixtures.parse_log(fixtures.log_text(entries))
  study(days, rollouts, defaults).map(release => release.comparison?.verdict)
}

test "a log in date order gives the same verdicts upside down, or is refused" (
  changes: List<(Week, Gap, Offer)>,
  uptake: Tenths,
) {
  fleet = after_four_usual(usual_ramp, 7, F64(uptake) / 10.0)
  var entries = fleet.log_entries()
  for (week, gap, offer) in changes {
    value: Text = if offer is :paused { "pause" } else { "{offer.percentage}%" }
    entries.push((week * 7 + gap - 1, "1.{week + 1}", value))
  }

  entries.sort_by(entry => entry.0)
  days = fleet.censuses()
  expected = verdicts_with(days, entries)
  turned = verdicts_with(days, entries.reversed()) catch _ { return }
  expect turned == expected
}
