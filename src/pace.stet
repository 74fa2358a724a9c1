// Lines up all the releases, and compares each with those before it.
import time
import ./band
import ./census { Census }
import ./curve { Curve, Exposure, Point, full_day }
import ./rollout { Rollout, Step }
import ./share { Share }
import ./verdict { Comparison }

pub type History = Int where it >= band.min_releases, "must be at least 2"
pub type Window = Int where 1 <= it <= 3650, "must be from 1 to 3650"

pub data Settings {
  history: History,  // How many earlier releases make a band.
  window: Window,    // Releases are compared over this many days at full rollout.
  margin: Share,     // How far outside the band still counts as on pace.
}

pub fn Settings.max_exposure(self) -> Exposure { @window * full_day }

pub data Release {
  rollout: Rollout,
  step: Step,  // The state of the rollout on the last counted day.
  is_overtaken: Bool,
  curve: Curve,
  earlier: List<Curve>,  // The curves that make its band.
  comparison: Comparison?,
}

// Returns the releases that had started by the last of `days`, oldest version first.
pub fn study(days: [Census], rollouts: [Rollout], settings: Settings) -> List<Release> {
  require days.size > 0

  today = days[days.size - 1].date
  var releases = List<Release>()
  for at, rollout in rollouts {
    step = rollout.step_on(today) else continue
    overtaken = rollouts[at + 1..].filter_map(newer => rollout.overtaken_on(newer)).min()
    joined = rollouts[at + 1..].filter_map(newer => rollout.joined_on(newer)).min()

    // The curve goes on past the window, so that later releases can be compared right up to it.
    traced = curve.trace(rollout, days, overtaken, joined, 2 * settings.max_exposure())
    earlier = earlier_curves(releases, rollout.start(), settings)
    comparison = verdict.compare(traced, earlier, settings.max_exposure(), settings.margin)
    releases.push(Release {
      rollout,
      step,
      is_overtaken: overtaken is some(date) and date <= today,
      curve: traced,
      earlier,
      comparison,
    })
  }

  releases
}

// The latest point within the window.
pub fn Release.last_point(self, settings: Settings) -> Point? {
  @curve.points.last_where(point => point.exposure <= settings.max_exposure())
}

// The point that it was judged at, or else its latest.
pub fn Release.shown_point(self, settings: Settings) -> Point? {
  @comparison?.point else @last_point(settings)
}

fn earlier_curves(older: [Release], start: time.Date, settings: Settings) -> List<Curve> {
  var curves = List<Curve>()
  for release in reverse older {
    if curves.size == settings.history { break }
    if release.rollout.start() < start and release.last_point(settings) is not none {
      curves.push(release.curve)
    }
  }

  curves
}
