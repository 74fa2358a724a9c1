import ./fixtures

const defaults = Settings { history: 8, window: 7, margin: 100_000 }

type Day = Int where 0 <= it <= 6
type Length = Int where 1 <= it <= 6
type Position = Int where 0 <= it <= 3

// A version is on offer for `length` days from `start`, and then it's paused or put back to 0%.
data Spell { start: Day, length: Length, ends_in_pause: Bool }

test "the report names the highest version that was on offer when the release started" (
  spells: [Spell; 4],
  wanted: Position?,
) {
  names = ["1.8", "1.9", "1.10", "3.0"]
  last_day = 5
  var entries = List<(Int, Str, Str)>(), latest: Int? = none
  for at, spell in spells {
    entries.push((spell.start, names[at], "0.1"))
    entries.push(
      (spell.start + spell.length, names[at], if spell.ends_in_pause { "pause" } else { "0" })
    )
    if spell.start <= last_day
        and (latest is not some(other) or spells[other].start <= spell.start) {
      latest = at
    }
  }

  var expected = List<Text>()
  if (wanted.map(at => Int(at)) else latest) is some(own) and spells[own].start <= last_day {
    for at, spell in spells {
      if at > own and spell.start <= spells[own].start < spell.start + spell.length {
        expected = [
          "  {names[at]} was on offer when {names[own]} started, so {names[own]} can't be called slow.",
          "  If {names[at]} is a beta, leave it out of the log.",
        ]
      }
    }
  }

  days = [fixtures.census(last_day, [("1.0", 100), ("3.0", 0)])]
  releases = pace.study(days, fixtures.log(entries), defaults)
  focus = Focus.choose(releases, wanted.map(at => fixtures.version(names[at])))
  lines = write(releases, focus, defaults, retirement.plan(days, 0)).lines().map(line => "{line}")
  expect lines.filter(line => line.contains("called slow") or line.contains("beta")) == expected
}
