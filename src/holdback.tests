import ./fixtures { traced }

fn sure_after(offers: [Int], earlier: [(Int, Int)]) -> Share {
  own = traced(offers.map(offer => (offer, 0)))
  sure_share(own, own.points[offers.size - 1], traced(earlier))
}

test "half the offer is sure of half the share, and twice the offer only of the same" {
  expect sure_after([25, 25], [(50, 10), (50, 30)]) == 150_000
  expect sure_after([100, 100], [(50, 10), (50, 30)]) == 300_000
}

test "a rollout isn't sure of the devices that may wait for more days than it has had" {
  // All 30% might have updated on their second day.
  expect sure_after([100], [(50, 0), (50, 30)]) == 0

  // At most 20% can have waited for two days, so at least three in eight took only one.
  expect sure_after([100], [(20, 0), (100, 50)]) == 375_000
}

test "a share that's more than its rollout was offered to is no evidence" {
  expect sure_after([50], [(50, 50)]) == 500_000
  expect sure_after([50], [(50, 51)]) == 0
}
