// Judges one point of a release's curve against earlier releases. Curves have no paused days, so
// it's timeline.stet that turns a verdict of slow into interrupted.
import ./band { Band }
import ./census { Devices }
import ./curve { Curve, Exposure, Point, Reading }
import ./holdback
import ./rollout { is_before }
import ./share { Share, whole }
import ./uptake { Uptake, reach }

pub type Verdict = slow | held_back | interrupted(Excuse) | unclear | on_pace | ahead

// How a release stood before its interruption, if that may be why it has fallen behind since.
pub type Excuse = never_slow | had_caught_up

pub fn Verdict.label(self) -> Str {
  match self {
    :slow => "slow"
    :held_back => "held back"
    :interrupted(_) => "interrupted"
    :unclear => "unclear"
    :on_pace => "on pace"
    :ahead => "ahead"
  }
}

pub data Comparison { point: Point, band: Band, sure_share: Share, verdict: Verdict }

pub fn Comparison.is_below_band(self) -> Bool { @point.reading.share < @band.low }

pub fn Comparison.rests_on_sure_share(self) -> Bool {
  @is_below_band() or @verdict is :slow | :interrupted(_)
}

// The share is within what the rollout was offered to, and the rollout reaches it with any uptake
// that explains the earlier releases.
pub spec fn is_sure(sure_share: Share, offers: [Share], earlier: [Curve]) -> Bool {
  (sure_share == 0 or offers.any(offer => sure_share <= offer)) and every uptake: Uptake {
    if every peer in earlier { holdback.explains(uptake, peer) } {
      sure_share <= reach(uptake, offers)
    }
  }
}

// At this point, it was more than the margin below a share that it was sure to reach.
pub spec fn fell_short_at(curve: Curve, point: Point, earlier: [Curve], margin: Share) -> Bool {
  sure_share_at(curve, point, earlier) is some(sure_share)
    and is_sure(sure_share, curve.offers[..point.open_days], earlier)
    and point.reading.share * whole < sure_share * (whole - margin)
}

// The earlier release had the same offers up to this point, and got more than the margin further.
spec fn is_ahead_on_same_offers(peer: Curve, curve: Curve, point: Point, margin: Share) -> Bool {
  point.open_days <= min(peer.offers.size, curve.offers.size)
    and peer.offers[..point.open_days] == curve.offers[..point.open_days]
    and peer.share_at(point.exposure) is some(theirs)
    and point.reading.share * whole < theirs * (whole - margin)
}

// It's below its sure share by more than the margin, and by over three times the root of that
// share's devices.
pub spec fn Comparison.misses_sure_share(self, margin: Share) -> Bool {
  seen = @point.reading
  gap = @sure_share - seen.share
  gap * whole > @sure_share * margin and gap * gap * seen.total > 9 * @sure_share * whole
}

// Compares the release at its latest point within `window`, if that has a band.
pub fn compare(curve: Curve, earlier: [Curve], window: Exposure, margin: Share) -> Comparison? {
  claim if result is some(found) {
    curve.points.has(found.point) and compare_at(curve, found.point, earlier, margin) == found
  }

  claim if result is some(found) { (found.verdict is :slow) == found.misses_sure_share(margin) }

  // Otherwise it's on pace exactly if it's within the margin of the band, on either side.
  claim if result is some(found) and found.verdict is not :slow {
    (found.verdict is :on_pace)
      == (found.band.low * (whole - margin)
        <= found.point.reading.share * whole
        <= found.band.high * (whole + margin))
  }

  // Its rollout is no excuse if over a quarter of the earlier releases did better with the same
  // one.
  claim if result is some(found) and found.verdict is :held_back {
    earlier.count(peer => is_ahead_on_same_offers(peer, curve, found.point, margin))
      <= earlier.size / 4
  }

  // It's about the last point in the window, and only a missing band leaves that with no verdict.
  claim if curve.last_within(window) is some(last)
      and band.at_exposure(earlier, last.exposure) is not none {
    result?.point == last
  } else {
    result is none
  }

  // The band and the sure share are those of the earlier releases, at that point.
  claim if result is some(found) {
    found.point.exposure <= window
      and band.at_exposure(earlier, found.point.exposure) == found.band
      and is_sure(found.sure_share, curve.offers[..found.point.open_days], earlier)
  }

  compare_at(curve, try curve.last_within(window), earlier, margin)
}

// Compares the release at one of its points, if that has a band.
pub fn compare_at(curve: Curve, point: Point, earlier: [Curve], margin: Share) -> Comparison? {
  proved require curve.points.has(point)

  // It's only slow if it's more than the margin short of what it was offered to.
  claim if result?.verdict == :slow {
    curve.offers[..point.open_days].any(offer => falls_short(point.reading.share, offer, margin))
  }

  claim if result?.verdict == :slow { fell_short_at(curve, point, earlier, margin) }

  usual = try band.at_exposure(earlier, point.exposure)
  sure_share = sure_share_at(curve, point, earlier) else panic("the same releases made a band")
  was_held = is_held_back(curve, point, earlier, margin)
  verdict = judge(point.reading, usual, sure_share, was_held, margin)
  Comparison { point, band: usual, sure_share, verdict }
}

pub fn is_slow_at(curve: Curve, point: Point, earlier: [Curve], margin: Share) -> Bool {
  proved require curve.points.has(point)

  claim result == (compare_at(curve, point, earlier, margin)?.verdict == :slow)

  // A sure share is costly, and never above the widest offer. This saves most of a long hold's.
  curve.offers[..point.open_days].any(offer => falls_short(point.reading.share, offer, margin))
    and compare_at(curve, point, earlier, margin)?.verdict == :slow
}

pub fn keeps_pace_at(curve: Curve, point: Point, earlier: [Curve], margin: Share) -> Bool {
  proved require curve.points.has(point)

  claim result == (compare_at(curve, point, earlier, margin)?.verdict is some(:on_pace | :ahead))

  // Here it's the band that saves most of a long hold's sure shares.
  band.at_exposure(earlier, point.exposure) is some(usual)
    and not falls_short(point.reading.share, usual.low, margin)
    and compare_at(curve, point, earlier, margin)?.verdict is some(:on_pace | :ahead)
}

// Returns the low edge of a second band, of the shares that this rollout was sure to reach at each
// earlier release's pace.
pub fn sure_share_at(curve: Curve, point: Point, earlier: [Curve]) -> Share? {
  require point.open_days <= curve.offers.size

  claim (result is none) == (band.at_exposure(earlier, point.exposure) is none)
  claim if result is some(sure_share) {
    is_sure(sure_share, curve.offers[..point.open_days], earlier)
  }

  peers = earlier.filter(peer => peer.share_at(point.exposure) is not none)
  band.middle_half(peers.map(peer => holdback.sure_share(curve, point, peer)))?.low
}

// A later opening doesn't explain the gap to a release that wasn't opened any sooner. As in the
// band, a quarter of the earlier releases may be odd ones.
fn is_held_back(curve: Curve, point: Point, earlier: [Curve], margin: Share) -> Bool {
  proved require curve.points.has(point)

  claim if result {
    earlier.count(peer => is_ahead_on_same_offers(peer, curve, point, margin)) <= earlier.size / 4
  }

  prove every peer in earlier {
    if is_ahead_on_same_offers(peer, curve, point, margin) {
      not holdback.was_opened_sooner(peer, point)
    }
  }

  unexplained = earlier.count(peer => {
    peer.share_at(point.exposure) is some(theirs)
      and falls_short(point.reading.share, theirs, margin)
      and not holdback.was_opened_sooner(peer, point)
  })

  unexplained <= earlier.count(peer => peer.share_at(point.exposure) is not none) / 4
}

fn judge(
  reading: Reading,
  usual: Band,
  sure_share: Share,
  was_held: Bool,
  margin: Share,
) -> Verdict {
  seen = reading.share
  if falls_short(seen, sure_share, margin)
      and is_more_than_chance(seen, sure_share, reading.total) {
    // The band can't clear it. A hold's many days are set against the others' first few hours.
    :slow
  } else if falls_short(seen, usual.low, margin) {
    if was_held and not falls_short(seen, sure_share, margin) { :held_back } else { :unclear }
  } else if seen * whole > usual.high * (whole + margin) {
    if is_more_than_chance(usual.high, seen, reading.total) { :ahead } else { :unclear }
  } else {
    :on_pace
  }
}

fn falls_short(lower: Share, higher: Share, margin: Share) -> Bool {
  lower * whole < higher * (whole - margin)
}

// A count of about n devices varies by about √n by chance, and this asks for three times that.
fn is_more_than_chance(lower: Share, higher: Share, total: Devices) -> Bool {
  gap = i128(higher - lower)
  gap * gap * total > 9 * higher * whole
}
