// Tells a slow release from one that was held back.
//
// Exposure alone can't. Twenty days at 10% are as much exposure as two at 100%, but can never reach
// more than a tenth of the fleet. So before a release is called slow, this works out the share that
// it was sure to reach with its own rollout, had devices taken it up as they did an earlier
// release.
//
// If a fraction f[n] of devices update on the nth day that they're offered a release, its share is
// the sum of f[n] times its nth widest offer. We don't know f, and assume nothing about its shape,
// so the sure share has to hold for every f that explains what the earlier release reached.
import ./curve { Curve, Point }
import ./share { Share }

// Returns the share that `curve` was sure to have at `point`, at the pace of `earlier`.
pub fn sure_share(curve: Curve, point: Point, earlier: Curve) -> Share {
  // It never asks for more than the earlier release was seen to reach.
  claim result == 0 or earlier.sightings.any(seen => result <= seen.share)

  own = widest_first(curve, point.open_days)
  var best: Share = 0
  for seen in earlier.sightings {
    theirs = widest_first(earlier, seen.open_days)

    // More devices than it was offered to can't have come from its rollout.
    if seen.share <= theirs[0] { best = max(best, scaled(seen.share, theirs, own)) }
  }

  best
}

fn widest_first(curve: Curve, open_days: Size) -> List<Share> {
  curve.offers[..open_days].sorted().reversed()
}

// Scales down the share that one rollout reached, by the other's worst ratio to it in any of their
// widest offers. It isn't scaled up, which would multiply the noise in a small share.
fn scaled(reached: Share, theirs: [Share], own: [Share]) -> Share {
  claim result <= reached

  // Devices that wait for more days than `own` has had could account for this much, so only what's
  // above it counts.
  late = theirs.get(own.size) else 0
  if reached <= late { return 0 }

  var least = reached
  for day, offer in theirs {
    if offer <= late { break }
    part = (reached - late).mul_div(own[day], offer - late, :floor) else panic("they're shares")
    least = min(least, part)
  }

  least
}

// Returns whether `earlier` had the exposure of this point in fewer unpaused days.
pub fn was_opened_sooner(earlier: Curve, point: Point) -> Bool {
  earlier.offers.first_items(point.open_days - 1).sum(offer => offer) >= point.exposure
}
