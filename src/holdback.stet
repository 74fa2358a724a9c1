// Tells a slow release from one that was held back.
//
// Exposure alone can't. Twenty days at 10% are as much exposure as two at 100%, but can never reach
// more than a tenth of the fleet. So before a release is called slow, this works out the share that
// it was sure to reach with its own rollout, had devices taken it up as they did an earlier
// release. We don't know the true uptake, so that has to hold for any that explains the earlier
// one.
part proofs/holdback

import ./curve { Curve, Point }
import ./share { Share, whole }
import ./uptake { Uptake, nth, reach, weighted }

// The earlier release spread no faster than this uptake would have taken it.
pub spec fn explains(uptake: [Share], earlier: Curve) -> Bool {
  every seen in earlier.sightings {
    seen.share <= reach(uptake, earlier.offers[..seen.open_days])
  }
}

// Returns the share that `curve` was sure to have at `point`, at the pace of `earlier`.
pub fn sure_share(curve: Curve, point: Point, earlier: Curve) -> Share {
  require point.open_days <= curve.offers.size

  spec offers = curve.offers[..point.open_days]

  // It never asks for more than the earlier release was seen to reach, or than this was offered to.
  claim result == 0 or earlier.sightings.any(seen => result <= seen.share)
  claim result == 0 or offers.any(offer => result <= offer)

  // Whatever uptake the earlier release had, this rollout reaches at least the result with it.
  claim every uptake: Uptake {
    if explains(uptake, earlier) { result <= reach(uptake, offers) }
  }

  own = widest_first(curve, point.open_days)
  var best: Share = 0
  for seen in earlier.sightings {
    // Each sighting gives a sure share by itself, so the best of them is sure too.
    invariant every uptake: Uptake {
      if explains(uptake, earlier) { best * whole <= weighted(uptake, own) }
    }

    theirs = widest_first(earlier, seen.open_days)

    // More devices than it was offered to can't have come from its rollout.
    if seen.share <= theirs[0] { best = max(best, scaled(seen.share, theirs, own)) }
  }

  best
}

fn widest_first(curve: Curve, open_days: Size) -> List<Share> {
  require open_days <= curve.offers.size

  claim result == curve.offers[..open_days].sorted().reversed()
  claim is_widest_first(result)

  curve.offers[..open_days].sorted().reversed()
}

spec fn is_widest_first(offers: [Share]) -> Bool {
  every i in 0..offers.size {
    every j in i..offers.size { offers[j] <= offers[i] }
  }
}

// Scales down the share that one rollout reached, by the other's worst ratio to it in any of their
// widest offers. It isn't scaled up, which would multiply the noise in a small share.
fn scaled(reached: Share, theirs: [Share], own: [Share]) -> Share {
  proved require is_widest_first(theirs)

  claim result <= reached
  claim if reached <= nth(theirs, 0) { result <= nth(own, 0) }
  claim every uptake: Uptake {
    if reached * whole <= weighted(uptake, theirs) { result * whole <= weighted(uptake, own) }
  }

  // Devices that wait for more days than `own` has had could account for this much, so only what's
  // above it counts.
  late = theirs.get(own.size) else 0
  if reached <= late { return 0 }

  var least = reached
  for day, offer in theirs {
    invariant 0 <= least <= reached
    invariant is_above_line(own, theirs[..day], late, least, reached - late)

    if offer <= late { continue }
    part = (reached - late).mul_div(own[day], offer - late, :floor) else panic("they're shares")
    least = min(least, part)
  }

  prove is_above_line(own, theirs, late, least, reached - late)
  prove every uptake: Uptake {
    if reached * whole <= weighted(uptake, theirs) { least * whole <= weighted(uptake, own) }
  } by {
    line_gives_sure_share(uptake, own, theirs, late, least, reached)
  }

  least
}

// Returns whether `earlier` had the exposure of this point in fewer unpaused days.
pub fn was_opened_sooner(earlier: Curve, point: Point) -> Bool {
  claim if result and 1 <= point.open_days <= earlier.offers.size {
    earlier.offers[..point.open_days].sum() > point.exposure
  }

  earlier.offers.first_items(point.open_days - 1).sum(offer => offer) >= point.exposure
}
