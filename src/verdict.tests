import ./curve { full_day }
import ./fixtures { day, traced }

const tenth = 100_000

fn beside_two(own: Curve, earlier: [(Int, Int)]) -> Verdict? {
  compare(own, [traced(earlier), traced(earlier)], 7 * full_day, tenth)?.verdict
}

test "a gap counts once it's over three times the root of the larger number of devices" {
  // Of 144 devices, 25% is 36, and a gap of 12.5% is 18, which is just three times its root.
  for (total, is_clear) in [(144, false), (145, true)] {
    low = Reading { date: day(0), share: 125_000, total }
    high = Reading { ..low, share: 250_000 }
    expect judge(low, level(high.share), high.share, false, tenth)
      == if is_clear { :slow } else { :unclear }
    expect judge(high, level(low.share), low.share, false, tenth)
      == if is_clear { :ahead } else { :unclear }
  }
}

test "a release is ahead once it's more than the margin above the band" {
  (share, margin, expected) = each(
    (330_000, tenth, Verdict.on_pace),
    (330_001, tenth, Verdict.ahead),
    (480_000, 5 * tenth, Verdict.ahead),
  )
  reading = Reading { date: day(0), share, total: 1_000_000 }
  expect judge(reading, level(300_000), 0, false, margin) == expected
}

fn level(share: Share) -> Band { Band { low: share, median: share, high: share } }

test "a release is only held back if an earlier one had its exposure in fewer days" {
  expect beside_two(traced([(50, 10), (50, 20)]), [(100, 40)]) == :held_back

  // These took as long, but reached more devices on their second day.
  expect beside_two(traced([(50, 10), (50, 20)]), [(10, 1), (90, 40)]) == :unclear
}

test "a release isn't held back if over a quarter of the earlier ones did better, opened no sooner" {
  own = traced([(50, 10), (50, 20)])
  (sooner, same_days) = (traced([(100, 40)]), traced([(10, 1), (90, 40)]))
  (count, expected) = each((2, Verdict.held_back), (3, Verdict.unclear))
  earlier = List.filled(8 - count, sooner) + List.filled(count, same_days)
  expect compare(own, earlier, 7 * full_day, tenth)?.verdict == expected
}

test "a release is still held back beside ones that were held as long, and did no better" {
  own = traced([(50, 10), (50, 20)])
  earlier = List.filled(6, traced([(100, 40)])) + [own, own, traced([(10, 1), (90, 40)])]
  expect compare(own, earlier, 7 * full_day, tenth)?.verdict == :held_back
}

test "the sure share is the low edge of those at each earlier release's pace, leaving out a quarter" {
  own = traced([(50, 1)])
  earlier = [40, 10, 30, 20].map(reached => traced([(100, reached)]))
  expect sure_share_at(own, own.points[0], earlier) == 100_000
  expect sure_share_at(own, own.points[0], earlier[..2]) == 50_000
}

type Gain = Int where 1 <= it <= 20
type Tenths = Int where 1 <= it <= 10
type Age = Int where 1 <= it <= 5

test "a release at half the usual pace is slow, however it's held and whenever updates peak" (
  gains: [Gain; 5],
  hold: Tenths,
  age: Age,
) {
  usual = List.filled_by(5, at => gains[..at + 1].sum(gain => Int(gain)))
  own = traced(usual[..age].map(reached => (10 * hold, reached * hold / 20)))
  expect beside_two(own, usual.map(reached => (100, reached))) == :slow
}
