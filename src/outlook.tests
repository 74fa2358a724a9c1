import ./fixtures { census, day }
import ./fleet { Fleet, Launch, usual_ramp }
import ./share { one_percent }

test "a version is safe since the start of its last safe run" {
  stranded = [5, 50, 10, 11, 10, 3]
  censuses =
    List.filled_by(6, at => census(at, [("1", stranded[at]), ("2", 990 - stranded[at]), ("3", 10)]))
  expect for_each_version(censuses, one_percent)
    == [:safe_throughout, :safe_since(day(4)), :unknown]
}

test "in a steady fleet, each forecast is the day that it then happens, or the next" {
  launches = List.filled_by(16, week => {
    Launch { start: week * 7, percentages: usual_ramp, daily_uptake: 0.15 }
  })

  days = Fleet { launches, days: 16 * 7 }.censuses()
  happened = for_each_version(days, one_percent)
  forecasts = for_each_version(days[..each(60..67)], one_percent)
  for at in 7..=9 {  // These have been released, and aren't safe yet.
    :expected(guess) = forecasts[at] else panic("1.{at} has no forecast")
    :safe_since(actual) = happened[at] else panic("1.{at} never became safe")
    expect 0 <= time.days_between(actual, guess) <= 1
  }
}

test "a forecast is the median wait of the last eight minimums that became safe" {
  // Everyone is on version 1 on day 0, and they all move to the next on each of these days.
  moves: List<Int> = [1, 2, 4, 8, 16, 32, 64, 128, 256, 512]
  names = List.filled_by(12, at => "{at + 1}")
  counted = ([0] + moves).map(number => {
    current = moves.count(move => move <= number)
    census(number, List.filled_by(12, at => (names[at][..], Int(at == current))))
  })

  // The last eight waits are 2, 4, and so on up to 256 days.
  expect for_each_version(counted, 0)[11] == :expected(day(512 + 32))
}

test "a minimum isn't expected to be safe before an older one is" {
  // 2 and 3 took 20 days from 60%, and were never counted lower. 4 and 5 took two days from 0%.
  counted = [
    census(0, [("1", 40), ("3", 60)]),
    census(18, [("1", 20), ("3", 80)]),
    census(20, [("2", 0), ("3", 0), ("4", 0), ("5", 30), ("6", 60), ("7", 10)]),
  ]
  expect for_each_version(counted, 0)[4..] == [:expected(day(40)), :expected(day(40))]
}

test "a day is skipped if it has under three quarters of the devices of each counted neighbor" {
  (totals, skipped) = each<(List<Int>, Int?)>(
    ([1_000, 749, 2_000], 1),
    ([1_000, 750, 2_000], none),
    ([2_000, 750, 1_000], none),
    ([1], none),
    ([1, 1_000, 1], none),
    ([1_000, 10, 10, 1_000], none),
    ([1_000, 10, 100, 1_000], 1),  // A skipped day is still the next one's neighbor.
    ([1_000, 10, 1_000, 10, 1_000], 3),
  )
  counted = List.filled_by(totals.size, at => census(7 * at, [("1", totals[at])]))
  expect last_skipped(counted) == skipped.map(at => day(7 * at))
}
