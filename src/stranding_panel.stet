// The chart's second panel: how many devices each minimum supported version would strand.
import markup
import ./lead { Line }
import ./retirement { Candidate, Plan }
import ./share { Share, whole }
import ./svg { Panel, Spot }
import ./wording

pub const width = 590.0
const row_height = 21.0
const axis_left = 84.0
const axis_right = 284.0
const devices_right = 362.0
const share_right = 426.0
const outlook_left = 438.0

pub fn draw(plan: Plan) -> Panel {
  heading: Text = if plan.suggested == 0 {
    "No counted version can be retired yet"
  } else {
    "Versions before {plan.minimum()} can be retired"
  }

  // There's always room for one note. Any further line pushes the rows down.
  (facts, notes) = (facts_of(plan), notes_on(plan))
  rows_top = lead.last_baseline(facts.size + max(notes.size, 1)) + 48.0
  bottom = rows_top + row_height * F64(plan.candidates.size)
  suggested_top = bottom - row_height * F64(plan.suggested + 1)
  highlight = svg.box(0.0, suggested_top, width, row_height, "suggested")

  // The order of the shapes is part of the output, which has the highlight before the notes.
  var labels = lead.labels(facts + notes)
  labels.insert(facts.size, highlight)
  var shapes = [lead.heading(heading)] + labels
  shapes.append(axis(plan.allowed, rows_top, bottom))
  for at, candidate in plan.candidates {
    shapes.append(row(plan, candidate, at, bottom - row_height * (F64(at) + 0.5)))
  }

  Panel { shapes, width, height: bottom + 40.0 }
}

fn facts_of(plan: Plan) -> List<Line> {
  var lines: List<Line> = [Line { words: wording.advice(plan) }]
  if wording.average(plan) is some(words) { lines.push(Line { words }) }
  lines.push(Line { words: "Out of {plan.total.with_noun("device")} counted on {plan.date}." })
  lines
}

fn notes_on(plan: Plan) -> List<Line> {
  var lines = List<Line>()
  if wording.caution(plan) is some(words) { lines.push(Line { words, tone: :warning }) }
  if wording.skipped_days(plan) is some(words) { lines.push(Line { words }) }
  lines
}

// The shares that matter are far too small for a linear scale. This one has a step for each power
// of ten, down to 0.01% or the allowed share, and anything less is at its left edge.
fn steps(allowed: Share) -> Int {
  if 0 < allowed < 100 { 6 } else { 4 }
}

fn x_of(part: Share, allowed: Share) -> F64 {
  powers = (F64(part) / F64(whole)).log10()
  axis_right + (axis_right - axis_left) * max(powers / F64(steps(allowed)), -1.0)
}

fn axis(allowed: Share, rows_top: F64, bottom: F64) -> List<Html> {
  titles_y = rows_top - 8.0
  limit_x = x_of(allowed, allowed)
  var shapes: List<Html> = [
    svg.label(6.0, titles_y, "strong", "Minimum"),
    svg.label(devices_right, titles_y, "strong end", "Stranded"),
    svg.label(share_right, titles_y, "strong end", "Share"),
    svg.label(outlook_left, titles_y, "strong", "Safe"),
    svg.label(
      (axis_left + axis_right) / 2.0,
      bottom + 34.0,
      "middle",
      "Share stranded (log scale)",
    ),
  ]
  for step in 0..=steps(allowed) {
    tick = whole / 10.pow(step)
    x = x_of(tick, allowed)
    shapes.push(svg.segment(x, rows_top, x, bottom, "grid"))
    if step % 2 == 0 {
      shapes.push(svg.label(x, bottom + 16.0, "middle", share.exact(tick)))
    }
  }

  shapes.push(svg.segment(limit_x, rows_top - 18.0, limit_x, bottom, "limit"))
  shapes.push(
    svg.label(limit_x, rows_top - 23.0, "strong middle", "{share.exact(allowed)} allowed")
  )
  shapes
}

fn row(plan: Plan, candidate: Candidate, at: Size, y: F64) -> List<Html> {
  stranded = share.of(candidate.stranded, plan.total, :ceiling)
  color = if stranded <= plan.allowed { "safe" } else { "unsafe" }
  weight = if at == plan.suggested { "strong" } else { "plain" }
  x = x_of(stranded, plan.allowed)
  devices = candidate.stranded.with_commas()
  baseline = y + 4.0
  [
    svg.label(6.0, baseline, weight, "{candidate.version}"),
    svg.segment(axis_left, y, x, y, "stem {color}"),
    svg.dot(Spot { x, y }, 4.5, "ink {color}", "{candidate.version} would strand {devices}"),
    svg.label(devices_right, baseline, "{weight} end", devices),
    svg.label(share_right, baseline, "{weight} end", wording.stranded_share(plan, candidate)),
    svg.label(outlook_left, baseline, weight, wording.outlook(candidate)),
  ]
}
