import ./fixtures { day }
import ./fleet { Fleet, Launch, after_four_usual, usual_ramp }
import ./verdict { Verdict }

const defaults = Settings { history: 8, window: 7, margin: 100_000 }

fn studied(fleet: Fleet) -> List<Release> { study(fleet.censuses(), fleet.rollouts(), defaults) }
fn fifth_verdict(fleet: Fleet) -> Verdict? { studied(fleet)[4].comparison?.verdict }

test "releases with the same rollout are told apart by their pace, on every day" {
  (uptake, expected) = each((0.15, Verdict.slow), (0.29, Verdict.on_pace))
  expect fifth_verdict(after_four_usual(usual_ramp, each(1..=14), uptake)) == expected
}

expect fifth_verdict(after_four_usual(usual_ramp, 4, 0.5)) == :ahead

test "a band takes two earlier releases, and at most the history" {
  fleet = after_four_usual(usual_ramp, 7)
  releases = study(fleet.censuses(), fleet.rollouts(), Settings { ..defaults, history: 3 })
  expect releases.map(release => release.comparison is not none) == [false, false, true, true, true]
  expect releases[4].earlier == [releases[3].curve, releases[2].curve, releases[1].curve]
}

test "a gap of a few devices isn't a verdict" {
  expect fifth_verdict(Fleet { ..after_four_usual(usual_ramp, 1, 0.15), devices: 400 }) == :unclear
}

test "a pause of any length, on any day, changes only the date of the verdict" {
  uptake = each(0.15, 0.3)
  ramp: List<Int> = [5, 20, 50, 100, 100]
  (at, length) = (each(1..5), each(1, 30))
  paused = ramp[..at] + List.filled(length, 0) + ramp[at..]
  plain = studied(after_four_usual(ramp, 6, uptake))[4].comparison else panic("no band")
  late = studied(after_four_usual(paused, 6 + length, uptake))[4].comparison else panic("no band")
  expect (late.verdict, late.band) == (plain.verdict, plain.band)
  expect late.point.reading == curve.Reading { ..plain.point.reading, date: day(33 + length) }
}

test "a release isn't slow when a newer one takes its users the next day" {
  var fleet = after_four_usual([100], 7)
  fleet.launches.push(Launch { start: 29, percentages: [100] })
  expect fleet.censuses()[34].counts[5].devices < 40_000
  expect fifth_verdict(fleet) == :on_pace
}

test "a paused release isn't blamed for the slow one that replaces it" {
  var fleet = after_four_usual([5, 20, 0, 0, 0, 0, 0, 100], 12)
  fleet.launches.push(Launch { start: 31, percentages: [100], daily_uptake: 0.02 })
  releases = studied(fleet)
  expect releases[4].is_overtaken and releases[4].curve.points.size == 2
  expect releases[4..].map(release => release.comparison?.verdict) == [some(:on_pace), some(:slow)]
}

test "log lines after the last count change nothing" {
  var fleet = after_four_usual(usual_ramp, 2)
  fleet.launches.push(Launch { start: 30, percentages: [100] })
  releases = studied(fleet)
  expect releases.size == 5 and not releases[4].is_overtaken
  expect releases[4].step.percentage == 200_000
}
