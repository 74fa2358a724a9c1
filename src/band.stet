// The range that earlier releases make normal.
import ./curve { Curve, Exposure }
import ./share { Share }

pub const min_releases = 2

pub data Band { low: Share, median: Share, high: Share } where low <= median <= high

// Returns the band at one exposure, from those of the earlier releases that were counted there.
pub fn at_exposure(earlier: [Curve], exposure: Exposure) -> Band? {
  claim (result is none)
    == (earlier.count(curve => curve.share_at(exposure) is not none) < min_releases)

  // Each edge is what one of the earlier releases had at this exposure.
  claim if result is some(band) {
    earlier.any(curve => curve.share_at(exposure) == band.low)
      and earlier.any(curve => curve.share_at(exposure) == band.high)
  }

  // At most a quarter of them are beyond each edge.
  spec shares = earlier.filter_map(curve => curve.share_at(exposure))

  claim if result is some(band) {
    shares.count(share => share < band.low) <= shares.size / 4
      and shares.count(share => share > band.high) <= shares.size / 4
  }

  middle_half(earlier.filter_map(curve => curve.share_at(exposure)))
}

// Leaves out the lowest and the highest quarter, so that one odd release doesn't move the band.
pub fn middle_half(shares: [Share]) -> Band? {
  claim (result is none) == (shares.size < min_releases)
  claim if result is some(band) { shares.has(band.low) and shares.has(band.high) }
  claim if result is some(band) {
    shares.count(share => share < band.low) <= shares.size / 4
      and shares.count(share => share > band.high) <= shares.size / 4
  }

  if shares.size < min_releases { return none }
  sorted = shares.sorted()
  last = sorted.size - 1
  Band {
    low: sorted[sorted.size / 4],
    median: (sorted[last / 2] + sorted[sorted.size / 2]) / 2,
    high: sorted[last - sorted.size / 4],
  }
}

expect middle_half([5]) is none
expect middle_half([30, 10]) == Band { low: 10, median: 20, high: 30 }
expect middle_half([30, 10, 11]) == Band { low: 10, median: 11, high: 30 }
expect middle_half([8, 1, 700, 2, 6, 3, 5, 4]) == Band { low: 3, median: 4, high: 6 }
