// The printed report.
import unicode
import ./pace { Release, Settings }
import ./retirement { Plan }
import ./wording

// `focus` is the release that the report leads with.
pub fn write(releases: [Release], focus: Release?, settings: Settings, plan: Plan) -> Text {
  claim if focus is some(release) { result.starts_with(wording.headline(release, settings)) }
  claim result.contains(wording.advice(plan))

  pace_part = if focus is some(release) {
    "{summary(release, settings)}\n{release_table(releases, settings)}"
  } else {
    "{wording.no_releases(plan)}.\n"
  }

  "{pace_part}\n{retirement_section(plan)}"
}

fn summary(release: Release, settings: Settings) -> Text {
  evidence = wording.evidence(release, settings).map(sentence => "  {sentence}\n")
  "{wording.headline(release, settings)}.\n{evidence.join("")}"
}

fn release_table(releases: [Release], settings: Settings) -> Text {
  var rows: List<List<Text>> = [
    ["Release", "Verdict", "Rollout", "As of", "Exposure", "On it or newer", "Band"],
  ]
  for release in reverse releases {
    var row: List<Text> = [
      "{release.rollout.version}",
      wording.verdict_label(release, settings),
      wording.rollout_state(release) + if release.is_overtaken { ", overtaken" } else { "" },
    ]
    if release.shown_point(settings) is some(point) {
      row.push("{point.reading.date}")
      row.push(wording.exposure(point.exposure))
      row.push(wording.percent(point.reading.share))
    }

    if release.comparison is some(comparison) { row.push(wording.band_range(comparison)) }
    rows.push(row)
  }

  unicode.format_table(rows, [:left, :left, :left, :left, :right, :right])
}

fn retirement_section(plan: Plan) -> Text {
  var rows: List<List<Text>> = [["Minimum", "Strands", "Share", "Safe", ""]]
  for at, candidate in reverse plan.candidates {
    rows.push([
      "{candidate.version}",
      candidate.stranded.with_commas(),
      wording.stranded_share(plan, candidate),
      wording.outlook(candidate),
      if at == plan.suggested { "suggested" } else { "" },
    ])
  }

  caution = if wording.caution(plan) is some(sentence) { "  {sentence}\n" } else { "" }
  "{wording.advice(plan)}\n{caution}\n{unicode.format_table(rows, [:left, :right, :right])}"
}
