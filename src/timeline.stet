// Reads a release's verdicts along its curve, to decide what an interruption can excuse.
import time
import ./band
import ./curve { Curve, Exposure, Point }
import ./rollout { is_before }
import ./share { Share }
import ./verdict { Comparison, compare, compare_at, is_slow_at, keeps_pace_at }

// A release's curve, with all that it's judged by.
pub data Timeline {
  curve: Curve,
  earlier: List<Curve>,  // The curves that make its band.
  window: Exposure,      // No point beyond this is judged.
  margin: Share,
  interrupted: time.Date?,  // When it was first stopped, or a newer release was on offer.
}

// How a release stood before any interruption, with its last slow point until then.
type Standing = never_slow | caught_up(Point) | still_slow(Point)

// Before any interruption, it was more than the margin below a share that it was sure to reach.
pub spec fn Timeline.fell_short(self) -> Bool {
  any point in @curve.points {
    is_before(point.reading.date, @interrupted)
      and verdict.fell_short_at(@curve, point, @earlier, @margin)
  }
}

// The release was slow at some point in the window, before anything interrupted it.
pub spec fn Timeline.was_ever_slow(self) -> Bool {
  any point in @curve.points {
    point.exposure <= @window
      and is_before(point.reading.date, @interrupted)
      and compare_at(@curve, point, @earlier, @margin)?.verdict == :slow
  }
}

// It was slow at such a point, and wasn't on pace or ahead between that and the interruption.
spec fn Timeline.was_still_slow(self) -> Bool {
  any at, point in @curve.points {
    point.exposure <= @window
      and is_before(point.reading.date, @interrupted)
      and compare_at(@curve, point, @earlier, @margin)?.verdict == :slow
      and every later in @curve.points[at + 1..] {
        if later.exposure <= @window and is_before(later.reading.date, @interrupted) {
          compare_at(@curve, later, @earlier, @margin)?.verdict is not some(:on_pace | :ahead)
        }
      }
  }
}

// Judges the release at its latest point in the window.
pub fn Timeline.assess(self) -> Comparison? {
  spec latest = compare(@curve, @earlier, @window, @margin)

  // Wherever its band lies, the sure share decides. So one that misses it is never on pace or
  // ahead.
  claim if result is some(found) {
    (found.verdict is :slow | :interrupted(_)) == found.misses_sure_share(@margin)
  }

  // After an interruption, a slow point stays slow exactly if the release was still slow before it.
  claim (result?.verdict == :slow)
    == (latest is some(found)
      and found.verdict is :slow
      and (is_before(found.point.reading.date, @interrupted) or @was_still_slow()))

  claim if result?.verdict == :slow { @fell_short() }

  // It changes nothing but a verdict of slow, and doesn't hide that the release was slow before.
  claim result == latest
    or result is some(found)
      and found.verdict is :interrupted(excuse)
      and (excuse is :had_caught_up) == @was_ever_slow()
      and latest == Comparison { ..found, verdict: :slow }

  @allow_for_interruption(try compare(@curve, @earlier, @window, @margin))
}

// An interruption may be why a release fell behind. So from then on, it's only called slow if it
// was still slow before.
fn Timeline.allow_for_interruption(self, found: Comparison) -> Comparison {
  if found.verdict is not :slow or is_before(found.point.reading.date, @interrupted) {
    return found
  }

  match @standing() {
    :still_slow(_) => found
    :caught_up(_) => Comparison { ..found, verdict: :interrupted(:had_caught_up) }
    :never_slow => Comparison { ..found, verdict: :interrupted(:never_slow) }
  }
}

fn Timeline.standing(self) -> Standing {
  claim (result is not :never_slow) == @was_ever_slow()
  claim (result is :still_slow(_)) == @was_still_slow()
  claim if result is not :never_slow { @fell_short() }

  points = @curve.points
  at = points.find_last_where(point => {
    @counts_for_standing(point) and is_slow_at(@curve, point, @earlier, @margin)
  }) else return :never_slow

  has_caught_up = points[at + 1..].any(point => {
    @counts_for_standing(point) and keeps_pace_at(@curve, point, @earlier, @margin)
  })

  if has_caught_up { :caught_up(points[at]) } else { :still_slow(points[at]) }
}

// Judges the release at its latest point in the window that has a band.
pub fn Timeline.last_judged(self) -> Comparison? {
  last = try @curve.points.last_where(point => {
    point.exposure <= @window and band.at_exposure(@earlier, point.exposure) is not none
  })

  @allow_for_interruption(try compare_at(@curve, last, @earlier, @margin))
}

// Returns the latest point at which `assess` would call the release slow, had its curve ended
// there.
pub fn Timeline.last_slow_point(self) -> Point? {
  claim (result is not none) == @was_ever_slow()
  claim if result is some(point) {
    @curve.points.has(point) and compare_at(@curve, point, @earlier, @margin)?.verdict == :slow
  }

  match @standing() {
    :still_slow(point) => @last_slow_since_interruption() else point
    :caught_up(point) => point
    :never_slow => none
  }
}

fn Timeline.last_slow_since_interruption(self) -> Point? {
  @curve.points.last_where(point => {
    point.exposure <= @window
      and not is_before(point.reading.date, @interrupted)
      and is_slow_at(@curve, point, @earlier, @margin)
  })
}

fn Timeline.counts_for_standing(self, point: Point) -> Bool {
  point.exposure <= @window and is_before(point.reading.date, @interrupted)
}
