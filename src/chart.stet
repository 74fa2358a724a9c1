// The whole picture.
import ./findings { Findings }
import ./lead
import ./overview
import ./overview_panel
import ./pace_panel
import ./stranding_panel
import ./svg { Panel }
import ./wording

const no_releases_width = 520.0

// With two or more platforms, an overview comes first, and each one's panels are under its name.
pub fn draw_all(all: [Findings]) -> Text {
  require all.size > 0

  title = "App version adoption on {overview.last_date(all)}"
  if all is [only] { return svg.document(title, [panels(only)]) }
  var rows: List<List<Panel>> = [[overview_panel.draw(all)]]
  for own in all {
    rows.push([overview_panel.banner(own.platform)])
    rows.push(panels(own))
  }

  svg.document(title, rows)
}

fn panels(own: Findings) -> List<Panel> {
  first = if own.focus is some(chosen) {
    pace_panel.draw(own.releases, chosen, own.plan.date)
  } else {
    lead.panel(wording.no_releases(own.plan), [], no_releases_width)
  }

  [first, stranding_panel.draw(own.plan)]
}
