// Short ways for tests to write their inputs.
import time
import ./average { Span }
import ./census { Census, Count }
import ./counts { Counted }
import ./curve { Curve, Reading }
import ./findings { Findings }
import ./pace { Settings }
import ./platform { Platform }
import ./rollout { Rollout }
import ./share { Share, one_percent }
import ./version { Version }

pub const defaults = Settings { history: 8, window: 7, margin: 100_000 }

pub fn version(name: Str) -> Version { Version.parse(name) else panic("not a version") }

// Day 0 is 2026-01-01.
pub fn day(number: Int) -> time.Date {
  time.Date.of(2026, 1, 1)?.plus_days(number) else panic("not a date")
}

pub fn census(number: Int, counts: [(Str, Int)]) -> Census {
  var made = Census.new(day(number))
  for (name, devices) in counts {
    made.add(Count { version: version(name), devices }) catch _ { panic("not a census") }
  }

  made
}

// What a line in the log can say.
pub table Word | text: Str | percentage: Share? {
  nobody       | "0"       | 0
  fewest       | "0.0001"  | 1
  few          | "5"       | 50_000
  fifth        | "20"      | 200_000
  half         | "50"      | 500_000
  all          | "100"     | 1_000_000
  pause        | "pause"   | none
  resume       | "resume"  | none
}

// Each entry is a day's number, a version and what the log says.
pub fn log_text<Name: Shown, Value: Shown>(entries: [(Int, Name, Value)]) -> Text {
  lines = entries.map(((number, name, value)) => "{day(number)},{name},{value}\n")
  "date,version,rollout\n{lines.join("")}"
}

// The same, with a platform before each version.
pub fn platform_log_text(entries: [(Int, Str, Str, Str)]) -> Text {
  lines = entries.map(((number, on, name, value)) => "{day(number)},{on},{name},{value}\n")
  "date,platform,version,rollout\n{lines.join("")}"
}

// Reads a log for counts that have no platform column.
pub fn parse_log(text: Str) -> List<Rollout> { rollout.parse(text, [Platform.unnamed()])[0] }

pub fn log<Name: Shown, Value: Shown>(entries: [(Int, Name, Value)]) -> List<Rollout> {
  parse_log(log_text(entries)) catch _ { panic("not a log") }
}

// Each day has an offer, and the share that was then on the release. Both are percentages.
pub fn traced(days: [(Int, Int)]) -> Curve {
  var made = Curve.new()
  for at, (offer, reached) in days {
    reading = Reading { date: day(at), share: reached * 10_000, total: 1_000_000 }
    made.add_day(offer * 10_000, reading, reading.share)
  }

  made
}

// Judges counts that have no platform column.
pub fn judged(
  days: [Census],
  rollouts: [Rollout] = [],
  settings: Settings = defaults,
  wanted: Version? = none,
  allowed: Share = one_percent,
  span: Span? = none,
) -> Findings {
  own = Counted { platform: Platform.unnamed(), days }
  findings.judge(own, rollouts, settings, wanted, allowed, span)
}
