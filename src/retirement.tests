import ./fixtures { census }
import ./fleet { Fleet, Launch }
import ./wording

test "a version that strands exactly the allowed share is suggested, and one device more isn't" {
  (oldest, suggested) = each((10, "2.10"), (11, "2.9"))
  made = plan([census(0, [("2.10", 500), ("2.9", oldest), ("2.11", 500 - oldest)])], 10_000)
  expect "{made.minimum()}" == suggested
}

test "with nothing allowed, only versions that nobody uses are retired" {
  made = plan([census(0, [("1", 0), ("2", 0), ("3", 1), ("4", 999_999_999_999)])], 0)
  expect "{made.minimum()}" == "3"
}

test "a printed share is over the allowed share exactly when the devices are" (
  older: u32,
  newer: u32,
  allowed: Share,
) {
  made = plan([census(0, [("1", older), ("2", Int(newer) + 1)])], allowed)
  printed = share.parse(wording.stranded_share(made, made.candidates[1])) else panic("a share")
  expect (printed <= allowed) == (made.suggested == 1)
}

test "a last day has far fewer devices if it has under three quarters of the one before" {
  (devices, is_short) = each((750, false), (749, true))
  expect plan([census(0, [("1", 1_000)]), census(1, [("1", devices)])], 0).last_day_has_far_fewer()
    == is_short
}

data Line { devices: u8, is_lost: Bool }

test "whichever of the last day's lines are lost, the minimum is still safe or there's a warning" (
  lines: [Line; 5],
  allowed: Share,
) {
  names = ["2.8", "2.9", "2.10", "2.11", "2.12"]
  full = List.filled_by(5, at => (names[at], Int(lines[at].devices) + 1))
  kept =
    full.filter(((name, _)) => not lines[names.find(name) else panic("it's one of them")].is_lost)
  if kept.is_empty() { return }

  // No device has updated since the day before, so that day is the truth.
  truth = census(0, full)
  made = plan([truth, census(1, kept)], allowed)
  stranded = truth.stranded_by(made.minimum())
  expect stranded * whole <= allowed * truth.total or wording.caution(made) is not none
  if kept == full { expect wording.caution(made) is none }
}

test "a version that dies out is no reason for a warning, if it's within the allowed share or says 0" {
  before = census(0, [("1", 10), ("2", 990)])
  expect wording.caution(plan([before, census(1, [("2", 990)])], 10_000)) is none
  expect wording.caution(plan([before, census(1, [("1", 0), ("2", 990)])], 0)) is none
}

test "a version whose average is exactly the allowed share is suggested, and one device more isn't" {
  (older, suggested) = each((15, "2.10"), (16, "2.9"))
  days = [
    census(0, [("2.9", older), ("2.10", 1_000 - older)]),
    census(1, [("2.8", 0), ("2.9", 5), ("2.10", 995)]),
  ]
  expect "{plan(days, 10_000, 2).minimum()}" == suggested
}

test "one device decides, even in ninety days of a trillion" {
  (extra, suggested) = each((0, "2"), (1, "1"))
  days = List.filled_by(90, number => {
    older = 500_000_000_000 + if number == 0 { extra } else { 0 }
    census(number, [("1", older), ("2", 1_000_000_000_000 - older)])
  })

  expect "{plan(days, 500_000, 90).minimum()}" == suggested
}

test "if no average is allowed, the last day's oldest version is suggested" {
  made = plan([census(0, [("1", 100)]), census(1, [("2", 0), ("3", 100)])], 10_000, 2)
  expect "{made.minimum()}" == "2" and made.average?.stranded == 500_000
}

test "a good average doesn't excuse stranding too many on the last day" {
  days = [
    census(0, [("2.8", 10), ("2.9", 20), ("2.10", 9_970)]),
    census(1, [("2.8", 50), ("2.9", 100), ("2.10", 9_850)]),
  ]
  expect average.of(fixtures.version("2.10"), days).stranded == 9_000
  made = plan(days, 10_000, 2)
  expect "{made.minimum()}" == "2.9" and made.average?.stranded == 3_000
  expect wording.caution(made) is none
}

data Cut { is_made: Bool, lost: [Bool; 7] }

test "whichever lines some cut-short days lose, the outlooks are as if they weren't counted" (
  cuts: [Cut; 11],
) {
  launches = List.filled_by(6, at => Launch { start: at * 4, percentages: [100] })
  var with_cuts = List<Census>(), without = List<Census>()
  for at, day in Fleet { launches, days: 23 }.censuses() {
    // Only every other day can be cut, so that each has whole ones on both sides.
    var short = Census.new(day.date)
    if at % 2 == 1 and cuts[at / 2].is_made {
      for line, count in day.counts {
        if not cuts[at / 2].lost[line] { short.add(count) }
      }
    }

    if 0 < short.total < 750_000 {
      with_cuts.push(short)
    } else {
      with_cuts.push(day)
      without.push(day)
    }
  }

  expect plan(with_cuts, 10_000).candidates == plan(without, 10_000).candidates
}
