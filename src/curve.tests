import ./fixtures { census, day, log }

// Release 2 is offered to 50% from day 0, and paused on days 2 and 3. Day 5 wasn't counted.
fn sample(
  first_day: Int = 0,
  overtaken: Int = 9,
  joined: Int = 9,
  enough: Exposure = 7 * full_day,
) -> Curve {
  days = [
    census(0, [("1", 90), ("2", 10)]),
    census(1, [("1", 80), ("2", 20)]),
    census(2, [("1", 79), ("2", 21)]),
    census(3, [("1", 79), ("2", 21)]),
    census(4, [("1", 70), ("2", 25), ("3", 5)]),
    census(6, [("1", 120), ("2", 10), ("10", 70)]),
  ]
  rollouts = log([(0, "2", "50"), (2, "2", "pause"), (4, "2", "resume")])
  trace(rollouts[0], days[first_day..], day(overtaken), day(joined), enough)
}

fn outline(curve: Curve) -> List<(Int, Int)> {
  curve.points.map(point => (Int(point.exposure), Int(point.reading.share)))
}

test "a curve counts newer releases, skips paused days, and is exposed on uncounted ones" {
  expect outline(sample())
    == [(500_000, 100_000), (1_000_000, 200_000), (1_500_000, 300_000), (2_500_000, 400_000)]
}

test "a curve stops when it's overtaken, or when it has had enough exposure" {
  expect sample(overtaken: 4).points.size == 2
  expect sample(enough: full_day).points.size == 2
}

test "sightings leave out the devices on newer releases, and end when one joins the rollout" {
  expect sample().sightings.map(seen => (Int(seen.open_days), Int(seen.share)))
    == [(1, 100_000), (2, 200_000), (3, 250_000), (5, 50_000)]
  expect sample(joined: 4).sightings == sample().sightings[..2]
  expect sample(joined: 4).points == sample().points
}

test "shares between points are interpolated, and none is guessed beyond them" {
  expect sample().share_at(250_000) == 50_000
  expect sample().share_at(2_000_000) == 350_000
  expect sample().share_at(2_500_000) == 400_000
  expect sample().share_at(2_500_001) is none
  expect sample(first_day: 1).share_at(999_999) is none
  expect sample(first_day: 1).share_at(1_000_000) == 200_000
}
