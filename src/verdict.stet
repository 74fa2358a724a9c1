// Judges one release against earlier ones. It sees only curves, so it can't see a paused day.
import ./band { Band }
import ./census { Devices }
import ./curve { Curve, Exposure, Point }
import ./share { Share, whole }

pub table Verdict | label: Str {
  slow            | "slow"
  unclear         | "unclear"
  on_pace         | "on pace"
  ahead           | "ahead"
}

pub data Comparison { point: Point, band: Band, verdict: Verdict }

// Judges the release at its latest point within `window` that has a band.
pub fn compare(curve: Curve, earlier: [Curve], window: Exposure, margin: Share) -> Comparison? {
  claim if result is some(found) { curve.points.has(found.point) }
  claim if result is some(found) and found.verdict is :slow {
    found.point.reading.share * whole < found.band.low * (whole - margin)
  }

  for point in reverse curve.points {
    if point.exposure > window { continue }
    usual = band.at_exposure(earlier, point.exposure) else continue
    return Comparison { point, band: usual, verdict: judge(point, usual, margin) }
  }

  none
}

fn judge(point: Point, usual: Band, margin: Share) -> Verdict {
  (seen, total) = (point.reading.share, point.reading.total)
  if falls_short(seen, usual.low, margin) {
    if is_more_than_chance(seen, usual.low, total) { :slow } else { :unclear }
  } else if falls_short(usual.high, seen, margin) {
    if is_more_than_chance(usual.high, seen, total) { :ahead } else { :unclear }
  } else {
    :on_pace
  }
}

fn falls_short(lower: Share, higher: Share, margin: Share) -> Bool {
  lower * whole < higher * (whole - margin)
}

// A count of about n devices varies by about √n by chance, and this asks for three times that.
fn is_more_than_chance(lower: Share, higher: Share, total: Devices) -> Bool {
  gap = i128(higher - lower)
  gap * gap * total > 9 * higher * whole
}
