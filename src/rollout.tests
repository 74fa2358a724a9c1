import ./fixtures { Word, day, log, log_text, parse_log, platform_log_text }
import ./input { BadLine }

fn offers(rollout: Rollout, days: Int) -> Text {
  day(0).through(day(days - 1)).map(date => share.exact(rollout.offer_on(date))).join(" ")
}

test "a percentage holds until the next line, and a paused release is offered to nobody" {
  rollouts = log([
    (6, "2.10", "pause"),
    (1, "2.10", "0.5"),
    (3, "2.10.0", "Paused"),
    (5, "2.10", "resume"),
    (7, "2.10", "50%"),
    (0, "2.9", "100"),
  ])
  expect rollouts.map(rollout => "{rollout.version}") == ["2.9", "2.10"]
  expect offers(rollouts[1], 9) == "0% 0.5% 0.5% 0% 0% 0.5% 0% 50% 50%"
}

test "the last line for a day holds for that day" {
  rollouts = log([(0, "1", "5"), (1, "1", "20"), (1, "1", "pause"), (2, "1", "resume")])
  expect offers(rollouts[0], 3) == "5% 0% 20%"
}

test "a line that repeats the state isn't a new step" {
  rollouts = log([(0, "1", "5"), (1, "1", "resume"), (2, "1", "pause"), (3, "1", "pause")])
  expect rollouts[0].steps.map(step => step.date) == [day(0), day(2)]
}

test "a release starts when it leaves 0%" {
  rollouts = log([(0, "1", "0"), (2, "1", "5"), (0, "2", "0")])
  expect rollouts.map(rollout => rollout.start()) == [day(2)]
}

test "a release is overtaken when a newer one is offered more widely, or got there first" {
  overtaken = each(0..5)
  rollouts = log(match overtaken {
    0 => [(0, "1", "100"), (-7, "2", "100"), (1, "2", "100")]
    1 => [(0, "1", "20"), (1, "1", "pause"), (1, "2", "1")]
    2 => [(0, "1", "20"), (1, "2", "20"), (2, "2", "50")]
    3 => [(0, "1", "100"), (1, "2", "5"), (3, "1", "0")]
    else => [(0, "1", "5"), (-7, "2", "1"), (4, "2", "10")]
  })

  expect rollouts[0].overtaken_on(rollouts[1]) == day(overtaken)
}

test "a full rollout isn't overtaken by a later one" {
  rollouts = log([(0, "1", "100"), (7, "2", "100")])
  expect rollouts[0].overtaken_on(rollouts[1]) is none
}

test "a release is joined when a newer one is on offer while it's short of 100%" {
  (entries, joined) = each(
    ([(0, "1", "50"), (3, "2", "1"), (4, "1", "100")], some(day(3))),
    ([(0, "1", "100"), (3, "2", "1"), (5, "1", "pause")], some(day(5))),
    ([(0, "1", "50"), (-2, "2", "1"), (1, "2", "pause")], some(day(0))),
    ([(0, "1", "100"), (-2, "2", "1"), (-1, "2", "pause")], none),
    ([(0, "1", "50"), (3, "2", "1"), (3, "1", "100")], none),
  )
  rollouts = log(entries)
  expect rollouts[0].joined_on(rollouts[1]) == joined
}

test "a release is interrupted on its first day that a newer one is on offer" {
  (entries, interrupted) = each(
    ([(3, "3", "1"), (5, "2", "100"), (6, "2", "0")], some(day(3))),
    ([(-2, "2", "1"), (2, "2", "0"), (4, "2", "5")], some(day(0))),
    ([(-2, "2", "1"), (-1, "2", "pause"), (4, "2", "resume")], some(day(4))),
    ([(-2, "2", "1"), (-1, "2", "5"), (0, "2", "0")], none),
  )
  rollouts = log([(0, "1", "100")] + entries[..])
  expect rollouts[0].interrupted_on(rollouts) == interrupted
}

test "a release is interrupted by its first pause or return to 0%, once it has started" {
  (entries, interrupted) = each(
    ([(0, "1", "5"), (2, "1", "pause"), (2, "1", "resume")], some(day(2))),
    ([(0, "1", "5"), (3, "1", "0"), (4, "1", "pause")], some(day(3))),
    ([(-2, "1", "0"), (-1, "1", "pause"), (0, "1", "5")], none),
  )
  rollouts = log(entries)
  expect rollouts[0].interrupted_on(rollouts) == interrupted
}

test "an older release doesn't interrupt a newer one" {
  rollouts = log([(0, "2.10", "5"), (3, "2.9", "100")])
  expect rollouts[1].interrupted_on(rollouts) is none
}

test "a bad row is refused with its line" {
  (row, message) = each(
    ((2, "2.9", "101"), `"101" isn't pause, resume or a percentage from 0 to 100`),
    ((2, "2.9", "stop"), `"stop" isn't pause, resume or a percentage from 0 to 100`),
    ((0, "2.9", "pause"), "2.9 has no percentage before this line"),
    ((2, "2.8", "resume"), "2.8 has no percentage before this line"),
  )
  expect parse_log(log_text([(1, "2.9", "5"), row])) fails BadLine { line: 3, message }
}

// Reads a log for Android and iOS.
fn parse_for_both(rows: [(Int, Str, Str, Str)]) -> List<List<Rollout>> {
  platforms = [Platform.parse("Android"), Platform.parse("iOS")] catch _ { panic("not a name") }
  parse(platform_log_text(rows), platforms)
}

test "a line reaches its own platform in any case, or every platform if it names none" {
  both = parse_for_both([
    (0, "", "1", "5"),
    (1, "IOS", "1", "pause"),
    (2, "android", "1", "50"),
    (3, " ", "1", "100"),
  ])
  expect both.map(rollouts => offers(rollouts[0], 4)) == ["5% 5% 50% 100%", "5% 0% 0% 100%"]
}

test "a line for a platform that the counts lack is refused" {
  expect parse_for_both([(0, "iOS", "1", "5"), (0, "andriod", "1", "5")]) fails BadLine {
    line: 3,
    message: `the counts have no line for the platform "andriod"`,
  }

  text = platform_log_text([(0, "", "1", "5"), (1, "iOS", "1", "9")])
  expect parse_log(text) fails BadLine { line: 3, .. }
}

test "a pause for every platform needs a percentage on each" {
  expect parse_for_both([(0, "Android", "1", "5"), (1, "", "1", "pause")]) fails BadLine {
    line: 3,
    message: "1 has no percentage before this line (on iOS)",
  }
}

fn refused_line(rows: [(Int, Str, Str)]) -> Int? {
  _ = parse_log(log_text(rows)) catch e { return e.line }
  none
}

fn runs_backward(rows: [(Int, Str, Str)]) -> Bool {
  var has_fallen = false
  for at in 1..rows.size {
    if rows[at].0 > rows[at - 1].0 { return false }
    if rows[at].0 < rows[at - 1].0 { has_fallen = true }
  }

  has_fallen
}

// The first line that differs from one above it for its day, in lines that run backward.
fn ambiguous_line(rows: [(Int, Str, Str)]) -> Int? {
  for at, (number, name, word) in rows {
    if rows[..at].any(above => above.0 == number and above.1 == name and above.2 != word)
        and (runs_backward(rows) or runs_backward(rows.filter(row => row.1 == name))) {
      return at + 2
    }
  }

  none
}

type Day = Int where 1 <= it <= 5

test "each day's offer is what replaying the log day by day gives, in any order of lines" (
  lines: List<(Day, Bool, Word)>,
) {
  entries = lines.map(line => (Int(line.0), if line.1 { "2.10" } else { "2.9" }, line.2))
    + [(0, "2.10", Word.nobody), (0, "2.9", Word.nobody)]
  rows = entries.map(((number, name, word)) => (number, name, word.text))
  if ambiguous_line(rows) is some(line) {
    expect refused_line(rows) == line
    return
  }

  rollouts = log(rows)
  for name in ["2.9", "2.10"] {
    found = rollouts.first_where(rollout => "{rollout.version}" == name)
    var percentage = 0, is_paused = false
    for today in 0..=6 {
      for (number, version, word) in entries {
        if number != today or version != name { continue }
        percentage = word.percentage else percentage
        is_paused = word is :pause
      }

      expect (found?.offer_on(day(today)) else 0) == if is_paused { 0 } else { percentage }
    }
  }
}

test "a day's lines can't differ if the whole log runs backward, or their version's lines do" {
  expect refused_line([(1, "2", "20"), (1, "2.0", "100"), (0, "1", "100")]) == 3
  expect refused_line([(1, "2", "pause"), (1, "2", "100"), (0, "1", "100")]) == 3
  expect refused_line([(1, "2", "5"), (1, "1", "9"), (1, "2", "5%"), (1, "2", "9"), (0, "1", "5")])
    == 5
  expect refused_line([(0, "1", "100"), (3, "2", "20"), (3, "2", "100"), (2, "2", "5")]) == 4
}

test "other logs are accepted, whatever their order" {
  // The lines say the same, or the dates never fall, or they also rise.
  expect refused_line([(1, "1", "pause"), (1, "1", "Paused"), (0, "1", "5")]) is none
  expect refused_line([(0, "1", "100"), (0, "1", "20")]) is none
  expect refused_line([(1, "1", "100"), (1, "1", "20"), (0, "1", "5"), (2, "1", "50")]) is none

  // Only another version's lines run backward.
  expect refused_line([(1, "1", "100"), (0, "1", "5"), (2, "2", "100"), (2, "2", "20")]) is none
}

test "lines for different platforms never conflict, even if the whole log runs backward" {
  expect parse_for_both([
    (1, "iOS", "2", "20"),
    (1, "Android", "2", "100"),
    (0, "", "1", "100"),
  ]) succeeds
}

test "a day's lines for a platform can't differ if its own lines run backward" {
  // The whole log's dates rise and fall, and so do those of version 2.
  expect parse_for_both([
    (0, "Android", "2", "5"),
    (1, "iOS", "2", "20"),
    (1, "", "2", "100"),
    (0, "iOS", "1", "100"),
  ]) fails BadLine { line: 4, .. }
}

test "nor if the whole log does, since turning it upside down would change which one holds" {
  rows = [(0, "Android", "1", "100"), (1, "iOS", "2", "100"), (1, "iOS", "2", "20")]
  expect offers(parse_for_both(rows)[1][0], 2) == "0% 20%"
  expect parse_for_both(rows.reversed()) fails BadLine { line: 3, .. }
}

test "the first conflict in the file is named, whichever platform it's on" {
  rows = [
    (1, "Android", "2", "5"),
    (1, "iOS", "2", "5"),
    (1, "iOS", "2", "9"),
    (1, "Android", "2", "9"),
    (0, "", "1", "100"),
  ]
  expect parse_for_both(rows) fails BadLine { line: 4, .. }
}
