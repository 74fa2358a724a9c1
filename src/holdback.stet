// Tells a slow release from one that was held back.
//
// Exposure alone can't. Twenty days at 10% are as much exposure as two at 100%, but can never reach
// more than a tenth of the fleet. So before a release is called slow, this works out the share that
// it was sure to reach with its own rollout, had devices taken it up as they did an earlier
// release.
//
// If a fraction f[n] of devices update on the nth day that they're offered a release, its share is
// the sum of f[n] times its nth widest offer. We don't know f, but take it that it peaks on the
// first or second day and then falls. Any such f is a sum of flat runs of days that start on one of
// those two. So if one rollout has at least half of another's exposure over each of those runs, it
// reaches at least half of the other's share, and the same goes for any other ratio.
import ./curve { Curve, Point }
import ./share { Share }

// Returns the share that `curve` was sure to have at `point`, at the pace of `earlier`.
pub fn sure_share(curve: Curve, point: Point, earlier: Curve) -> Share {
  // It never asks for more than the earlier release was seen to reach.
  claim result == 0 or earlier.sightings.any(seen => result <= seen.share)

  own = widest_first(curve, point.open_days)
  var best: Share = 0
  for seen in earlier.sightings {
    theirs = widest_first(earlier, seen.open_days)

    // More devices than it was offered to can't have come from its rollout.
    if seen.share <= theirs[0] { best = max(best, scaled(seen.share, theirs, own)) }
  }

  best
}

fn widest_first(curve: Curve, open_days: Size) -> List<Share> {
  curve.offers[..open_days].sorted().reversed()
}

// Scales down the share that one rollout reached, by the other's worst ratio of exposure to it. It
// isn't scaled up, which would multiply the noise in a small share.
fn scaled(reached: Share, theirs: [Share], own: [Share]) -> Share {
  claim result <= reached

  var least = reached
  for first in 0..2 {
    var their_run = 0, own_run = 0
    for day in first..theirs.size {
      their_run += theirs[day]
      if day < own.size { own_run += own[day] }
      if own_run < their_run {
        least = min(least, reached.mul_div(own_run, their_run, :floor) else panic("it's smaller"))
      }
    }
  }

  least
}

// Returns whether `earlier` had the exposure of this point in fewer unpaused days.
pub fn was_opened_sooner(earlier: Curve, point: Point) -> Bool {
  earlier.offers.first_items(point.open_days - 1).sum(offer => offer) >= point.exposure
}
