// The printed report.
import unicode
import ./retirement { Plan }
import ./wording

pub fn retirement_section(plan: Plan) -> Text {
  var rows: List<List<Text>> = [["Minimum", "Strands", "Share", ""]]
  for at, candidate in reverse plan.candidates {
    rows.push([
      "{candidate.version}",
      candidate.stranded.with_commas(),
      wording.stranded_share(plan, candidate),
      if at == plan.suggested { "suggested" } else { "" },
    ])
  }

  "{wording.advice(plan)}\n\n{unicode.format_table(rows, [:left, :right, :right])}"
}
