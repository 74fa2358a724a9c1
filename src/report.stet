// The printed report.
import unicode
import ./findings { Findings }
import ./focus { Focus }
import ./overview
import ./pace { Release }
import ./retirement { Plan }
import ./wording

// With two or more platforms, an overview comes first, and each one's report is under its name.
pub fn write_all(all: [Findings]) -> Text {
  require all.size > 0

  claim if all is [only] { result == write(only) }
  claim if all.size > 1 { result.contains(overview.advice(overview.minimum_for(all))) }

  if all is [only] { return write(only) }
  headlines = all.map(own => "{overview.headline(own)}\n").join("")
  advice = overview.advice(overview.minimum_for(all))
  cautions = overview.cautions(all).map(line => "  {line}\n").join("")
  reports = all.map(own => "\n== {own.platform} ==\n{write(own)}").join("")
  "{headlines}{advice}\n{cautions}{reports}"
}

pub fn write(own: Findings) -> Text {
  claim if own.focus is some(chosen) { result.starts_with(wording.headline(chosen)) }
  claim result.contains(wording.advice(own.plan))

  pace_part = if own.focus is some(chosen) {
    "{summary(chosen)}\n{release_table(own.releases)}"
  } else {
    "{wording.no_releases(own.plan)}.\n"
  }

  "{pace_part}\n{retirement_section(own.plan)}"
}

fn summary(focus: Focus) -> Text {
  details = wording.details(focus).map(sentence => "  {sentence}\n")
  "{wording.headline(focus)}.\n{details.join("")}"
}

fn release_table(releases: [Release]) -> Text {
  var rows: List<List<Text>> = [
    ["Release", "Verdict", "Rollout", "As of", "Exposure", "On it or newer", "Band"],
  ]
  for release in reverse releases {
    var row: List<Text> = [
      "{release.rollout.version}",
      wording.verdict_label(release),
      wording.rollout_state(release) + if release.is_overtaken { ", overtaken" } else { "" },
    ]
    if release.last_point() is some(point) {
      row.push("{point.reading.date}")
      row.push(wording.exposure(point.exposure))
      row.push(wording.percent(point.reading.share))
    }

    if release.comparison is some(comparison) { row.push(wording.band_range(comparison)) }
    rows.push(row)
  }

  unicode.format_table(rows, [:left, :left, :left, :left, :right, :right])
}

fn retirement_section(plan: Plan) -> Text {
  var rows: List<List<Text>> = [["Minimum", "Strands", "Share", "Safe", ""]]
  for at, candidate in reverse plan.candidates {
    rows.push([
      "{candidate.version}",
      candidate.stranded.with_commas(),
      wording.stranded_share(plan, candidate),
      wording.outlook(candidate),
      if at == plan.suggested { "suggested" } else { "" },
    ])
  }

  notes =
    note(wording.average(plan)) + note(wording.caution(plan)) + note(wording.skipped_days(plan))
  "{wording.advice(plan)}\n{notes}\n{unicode.format_table(rows, [:left, :right, :right])}"
}

fn note(sentence: Text?) -> Text {
  if sentence is some(words) { "  {words}\n" } else { "" }
}
