// The chart's first panel: one release against its band, and then every release in small.
import markup
import time
import unicode/wrapping
import ./curve { Exposure, Point, full_day }
import ./focus { Focus }
import ./lead { Line }
import ./pace { Release }
import ./plot { Frame }
import ./share { Share, one_percent, whole }
import ./svg { Panel }
import ./verdict { Verdict }
import ./wording

pub const width = 760.0
const digit_width = 7.3  // In a line below the headline. Its words are narrower on average.
const usual_lines = 5    // More than these push the rest of the panel down.
const plot_left = 44.0
const plot_height = 280.0
const tiles_per_row = 5
const tile_width = 140.0
const tile_height = 104.0
const sure_share_class = "floor"

pub fn draw(releases: [Release], focus: Focus, today: time.Date) -> Panel {
  chosen = focus.release
  lines = wording.details(focus).flat_map(detail => {
    wrapping.at_spaces(detail, width, word => digit_width * F64(word.size))
  })

  var shapes: List<Html> = [lead.heading(wording.headline(focus))]
  shapes.append(lead.labels(lines.map(words => Line { words })))

  plot_top = lead.last_baseline(max(lines.size, usual_lines)) + 40.0
  legend_y = plot_top + plot_height + 58.0
  tiles_top = legend_y + 50.0
  sure_shares = sure_shares_of(chosen)
  frame = zoomed_frame(chosen, sure_shares, plot_top)
  shapes.append(axes(frame, chosen))
  shapes.append(frame.band(chosen.timeline.earlier))
  for traced in chosen.timeline.earlier { shapes.push(frame.curve(traced, "earlier")) }
  if not sure_shares.is_empty() {
    shapes.push(
      svg.line(sure_shares.map(sure => frame.spot(sure.exposure, sure.share)), sure_share_class)
    )
  }

  shapes.append(curve_marks(frame, chosen, today))
  shapes.append(legend(chosen, legend_y))

  window = (chosen.timeline.window / full_day).with_noun("day")
  tiles_title = "Each release against its own band, over {window} of exposure"
  shapes.push(svg.label(0.0, tiles_top - 12.0, "strong", tiles_title))
  for at, release in releases.reversed() { shapes.append(tile(release, at, tiles_top)) }
  Panel {
    shapes,
    width,
    height: tiles_top + tile_height * F64(releases.size.ceil_div(tiles_per_row)),
  }
}

fn color_of(release: Release) -> Str { class_of(release.comparison?.verdict else :unclear) }

fn class_of(found: Verdict) -> Str {
  match found {
    :slow => "slow"
    :held_back => "held_back"
    :interrupted(_) => "interrupted"
    :unclear => "unclear"
    :on_pace => "on_pace"
    :ahead => "ahead"
  }
}

// A young release would be a speck in the whole window, so this shows about twice its exposure.
fn zoomed_frame(release: Release, sure_shares: [SureShare], top: F64) -> Frame {
  reached = release.last_point()?.exposure else release.timeline.window
  max_exposure = min((2 * reached).round_up(full_day), release.timeline.window)
  var highest: Share = 0
  for sure in sure_shares { highest = max(highest, sure.share) }
  for traced in release.timeline.earlier + [release.timeline.curve] {
    highest = max(highest, traced.share_at(max_exposure) else 0)
    for point in traced.points {
      if point.exposure <= max_exposure { highest = max(highest, point.reading.share) }
    }
  }

  max_share = if highest == 0 {
    whole
  } else {
    highest.round_up(if highest > whole / 2 { whole } else { whole / 10 })
  }

  Frame {
    left: plot_left,
    top,
    width: width - plot_left - 12.0,
    height: plot_height,
    max_exposure,
    max_share,
  }
}

fn axes(frame: Frame, release: Release) -> List<Html> {
  bottom = frame.top + frame.height
  var shapes: List<Html> = [
    svg.label(
      0.0,
      frame.top - 14.0,
      "strong",
      "Share of devices on {release.rollout.version} or newer",
    ),
    svg.label(
      frame.left + frame.width / 2.0,
      bottom + 36.0,
      "middle",
      "Exposure, in days at full rollout (two days at 50% count as one, and a paused day as none)",
    ),
  ]
  for step in 0..=5 {
    tick = frame.max_share * step / 5
    y = frame.spot(0, tick).y
    shapes.push(svg.segment(frame.left, y, frame.left + frame.width, y, "grid"))
    shapes.push(svg.label(frame.left - 8.0, y + 4.0, "end", share.exact(tick)))
  }

  days = frame.max_exposure / full_day
  spacing = if days <= 2 { full_day / 4 } else { days.ceil_div(14) * full_day }
  for step in 0..=frame.max_exposure / spacing {
    x = frame.spot(step * spacing, 0).x
    shapes.push(svg.segment(x, frame.top, x, bottom, "grid"))
    shapes.push(svg.label(x, bottom + 17.0, "middle", "{F64(step * spacing) / F64(full_day)}"))
  }

  shapes
}

fn curve_marks(frame: Frame, release: Release, today: time.Date) -> List<Html> {
  color = color_of(release)
  var shapes: List<Html> = [frame.curve(release.timeline.curve, "curve {color}")]
  for point in release.timeline.curve.points {
    if point.exposure > frame.max_exposure { break }
    tooltip = "{point.reading.date}: {wording.percent(point.reading.share)}"
    shapes.push(svg.dot(frame.spot_of(point), 3.5, "ink {color}", tooltip))
  }

  for point in points_before_pauses(release, today) {
    if point.exposure > frame.max_exposure { break }
    spot = frame.spot_of(point)
    shapes.append(pause_mark(spot.x, spot.y - 16.0))
  }

  shapes
}

// A pause takes no room on the chart, so it's marked on the last point before it.
fn points_before_pauses(release: Release, today: time.Date) -> List<Point> {
  pauses = release.rollout.steps.filter(step => step.is_paused and step.date <= today)
  var points = pauses.filter_map(pause => {
    release.timeline.curve.points.last_where(point => point.reading.date < pause.date)
  })

  points.dedup()
  points
}

fn pause_mark(x: F64, y: F64) -> List<Html> {
  [svg.box(x - 4.0, y - 5.0, 3.0, 10.0, "pause"), svg.box(x + 1.0, y - 5.0, 3.0, 10.0, "pause")]
}

data SureShare { exposure: Exposure, share: Share }

// Returns the sure shares up to the point that was judged, if its verdict rests on one. Each is
// costly to work out, so a very long hold gets one for only some of its days.
fn sure_shares_of(release: Release) -> List<SureShare> {
  judged = release.comparison else return []
  if not judged.rests_on_sure_share() { return [] }

  before = release.timeline.curve.points.filter(point => point.exposure < judged.point.exposure)
  sampled = before.chunks(before.size / 30 + 1).map(chunk => chunk[0]) + [judged.point]
  sampled.filter_map(point => {
    SureShare {
      exposure: point.exposure,
      share: try verdict.sure_share_at(release.timeline.curve, point, release.timeline.earlier),
    }
  })
}

fn legend(release: Release, y: F64) -> List<Html> {
  [
    svg.segment(44.0, y, 64.0, y, "curve {color_of(release)}"),
    svg.label(70.0, y + 4.0, "plain", "This release"),
    svg.segment(156.0, y, 176.0, y, "earlier"),
    svg.label(182.0, y + 4.0, "plain", release.timeline.earlier.size.with_noun("earlier release")),
    svg.box(298.0, y - 6.0, 20.0, 12.0, "band"),
    svg.segment(298.0, y, 318.0, y, "median"),
    svg.label(324.0, y + 4.0, "plain", "Their middle half and median"),
    svg.segment(498.0, y, 518.0, y, sure_share_class),
    svg.label(524.0, y + 4.0, "plain", "Sure to reach at their pace"),
    svg.label(692.0, y + 4.0, "plain", "Pause"),
  ] + pause_mark(682.0, y)
}

fn tile(release: Release, at: Size, tiles_top: F64) -> List<Html> {
  left = F64(at % tiles_per_row) * (width - tile_width) / F64(tiles_per_row - 1)
  top = tiles_top + tile_height * F64(at / tiles_per_row)
  frame = Frame {
    left,
    top: top + 20.0,
    width: tile_width,
    height: tile_height - 32.0,
    max_exposure: release.timeline.window,
    max_share: whole,
  }

  color = color_of(release)
  var shapes: List<Html> = [
    svg.label(left, top + 14.0, "strong", "{release.rollout.version}"),
    svg.label(left + tile_width, top + 14.0, "end ink {color}", wording.verdict_label(release)),
    svg.box(frame.left, frame.top, frame.width, frame.height, "tile"),
  ]
  shapes.append(frame.band(release.timeline.earlier))
  shapes.push(frame.curve(release.timeline.curve, "curve small {color}"))
  if release.last_point() is some(point) {
    tooltip = wording.evidence(release).join(" ")
    shapes.push(svg.dot(frame.spot_of(point), 3.0, "ink {color}", tooltip))
  }

  shapes
}
