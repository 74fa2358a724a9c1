import time
import ./curve { Curve }
import ./fixtures { Word, defaults, judged }
import ./fleet { Fleet, Launch, after_four_usual }
import ./timeline { Timeline }

type Day = Int where 0 <= it <= 6
type Length = Int where 1 <= it <= 6
type Position = Int where 0 <= it <= 3

// A version is on offer for `length` days from `start`, and then it's paused or put back to 0%.
data Spell { start: Day, length: Length, ends_in_pause: Bool }

test "the report names the highest version that was on offer when the release started" (
  spells: [Spell; 4],
  wanted: Position?,
) {
  names = ["1.8", "1.9", "1.10", "3.0"]
  last_day = 5
  var entries = List<(Int, Str, Str)>(), latest: Int? = none
  for at, spell in spells {
    entries.push((spell.start, names[at], "0.1"))
    entries.push(
      (spell.start + spell.length, names[at], if spell.ends_in_pause { "pause" } else { "0" })
    )
    if spell.start <= last_day
        and (latest is not some(other) or spells[other].start <= spell.start) {
      latest = at
    }
  }

  // If the wanted release hasn't started, the report is as without it.
  watched = if wanted is some(at) and spells[at].start <= last_day { some(Int(at)) } else { latest }
  var expected = List<Text>()
  if watched is some(own) {
    for at, spell in spells {
      if at > own and spell.start <= spells[own].start < spell.start + spell.length {
        expected = [
          "  {names[at]} was on offer when {names[own]} started, so {names[own]} can't be called slow.",
          "  If {names[at]} is a beta, leave it out of the log.",
        ]
      }
    }
  }

  days = [fixtures.census(last_day, [("1.0", 100), ("3.0", 0)])]
  version = wanted.map(at => fixtures.version(names[at]))
  found = judged(days, fixtures.log(entries), wanted: version, allowed: 0)
  lines = write(found).lines().map(line => "{line}")
  expect lines.filter(line => line.contains("called slow") or line.contains("beta")) == expected
}

// Replays the curve a day at a time, and judges it on each. A fleet is counted every day.
fn slow_days(release: Release) -> List<time.Date> {
  var so_far = Curve.new(), found = List<time.Date>()
  for at, point in release.timeline.curve.points {
    so_far.add_day(release.timeline.curve.offers[at], point.reading, none)
    then = Timeline { ..release.timeline, curve: so_far }.assess() else continue
    if then.verdict is :slow { found.push(then.point.reading.date) }
  }

  found
}

type Percentage = Int where 1 <= it <= 100
type Hundredths = Int where 5 <= it <= 30
type Age = Int where 1 <= it <= 30

test "a release that's held back or unclear has the last day on which it would have been slow" (
  percentages: [Percentage; 2],
  hold: Age,
  is_paused: Bool,
  uptake: Hundredths,
  age: Age,
) {
  var offers = List.filled(hold, Int(percentages[0]))
  if is_paused { offers.push(0) }
  offers.push(percentages[1])
  fleet = after_four_usual(offers, age, F64(uptake) / 100.0)
  found = judged(fleet.censuses(), fleet.rollouts(), allowed: 0)
  printed = write(found)

  today = found.releases[4].comparison?.verdict
  if today is some(:held_back | :unclear) and slow_days(found.releases[4]).last() is some(date) {
    expect not printed.contains("no sign that it's slow")
    expect printed.contains("\n  It was last found slow on {date}.\n\n")
  } else {
    expect printed.contains("no sign that it's slow") == (today == :held_back)
    expect not printed.contains("last found slow")
  }
}

fn opening_of(fleet: Fleet) -> List<Text> {
  focus = judged(fleet.censuses(), fleet.rollouts()).focus else panic("no release")
  summary(focus).lines().map(line => "{line}")
}

test "a slow day after a pause counts, if the release was already slow before it" {
  offers: List<Int> = [20, 20, 0, 20]
  expect opening_of(after_four_usual(offers, 9, 0.15))[0] == "1.5 is spreading slowly."
  lines = opening_of(after_four_usual(offers, each(10, 14), 0.15))
  expect lines[0] == "1.5 was held back."
  expect lines.last() == "  It was last found slow on {fixtures.day(28 + 8)}."
}

test "an unclear release keeps its headline, and says when it was last slow" {
  lines = opening_of(after_four_usual([5, 20, 50, 100], 40, 0.2))
  expect lines[0] == "1.5 is outside the band, for no clear reason."
  expect lines.last() == "  It was last found slow on {fixtures.day(28 + 7)}."
}

test "a rollout has been as it is since it last changed, or a pause last ended" (
  lines: List<(Length, Word)>,
  last_day: Day,
) {
  var percentage = Word.fifth, is_paused = false, since = 0
  for today in 1..=last_day {
    before = (percentage, is_paused)
    for (number, word) in lines {
      if number != today { continue }
      if word.percentage is not none { percentage = word }
      is_paused = word is :pause
    }

    if (percentage, is_paused) != before or not is_paused and lines.has((today, :pause)) {
      since = today
    }
  }

  log = fixtures.log([(0, "1", "20")] + lines.map(line => (Int(line.0), "1", line.1.text)))
  release = judged([fixtures.census(last_day, [("1", 1)])], log).releases[0]
  expect wording.evidence(release)
    .join(" ")
    .ends_with(" at {percentage.text}% since {fixtures.day(since)}.")
}

type Tenths = Int where 0 <= it <= 7
data Tally { reached: Tenths, is_tiny: Bool }

// 1.1 and 1.2 go straight to 100%. From day 14, 1.3 is at 50%, and has one of these on each day.
fn third_release(tallies: [Tally], more_log: [(Int, Str, Str)]) -> Focus {
  launches = List.filled_by(2, week => Launch { start: week * 7, percentages: [100] })
  var days = Fleet { launches, days: 14 }.censuses()
  for at, tally in tallies {
    scale = if tally.is_tiny { 1 } else { 1_000 }
    days.push(fixtures.census(14 + at, [
      ("1.2", (10 - tally.reached) * scale),
      ("1.3", tally.reached * scale),
    ]))
  }

  log = fixtures.log([(0, "1.1", "100"), (7, "1.2", "100"), (14, "1.3", "50")] + more_log)
  judged(days, log, wanted: fixtures.version("1.3")).focus else panic("no release")
}

test "an interruption only excuses a release that no earlier day's report had left as slow" (
  tallies: [Tally; 7],
  calm_days: Day,
  is_pause: Bool,
) {
  date = 14 + calm_days
  interruption: List<(Int, Str, Str)> = if is_pause {
    [(date, "1.3", "pause"), (date, "1.3", "resume")]
  } else {
    [(date, "1.4", "1")]
  }

  var excuse: Str? = "It wasn't found slow", last_slow: time.Date? = none
  for at in 0..tallies.size {
    plain = third_release(tallies[..at + 1], []).release.comparison?.verdict else panic("no band")
    if at < calm_days and plain is :slow { excuse = none }
    if at < calm_days and plain is :on_pace | :ahead and excuse is none {
      excuse = "It had caught up"
    }

    focus = third_release(tallies[..at + 1], interruption)
    if plain is :slow and excuse is some(words) {
      expect focus.release.comparison?.verdict is some(:interrupted(_))
      expect summary(focus).contains("\n  {words} before {fixtures.day(date)}, when ")
    } else {
      if plain is :slow { last_slow = fixtures.day(14 + at) }
      expect focus.release.comparison?.verdict == plain
      expect focus.last_slow == if plain is :held_back | :unclear { last_slow } else { none }
    }
  }
}

type Covered = Int where 1 <= it <= 3

test "once its band runs out, a release has no verdict, and its last one is given with its date" (
  tallies: [Tally; 7],
  covered: Covered,
  calm_days: Day,
) {
  // 1.1 is closed after `covered` days of exposure, which take 1.3 twice as long.
  log = [
    (Int(covered), "1.1", "0"),
    (14 + calm_days, "1.3", "pause"),
    (14 + calm_days, "1.3", "resume"),
  ]
  var sentence = ""
  for at in 0..tallies.size {
    focus = third_release(tallies[..at + 1], log)
    label = wording.verdict_label(focus.release)
    printed = summary(focus)
    expect printed.contains("\n  On {fixtures.day(14 + at)}, ")
    if at < 2 * covered {
      expect label != "no band" and not printed.contains("last judged")
      sentence = "\n  It was last judged on {fixtures.day(14 + at)}, as \"{label}\".\n"
    } else {
      expect label == "no band" and printed.ends_with(sentence)
    }
  }
}
