// The whole picture.
import time
import ./findings { Findings }
import ./focus { Focus }
import ./overview
import ./overview_panel
import ./pace { Release, Settings }
import ./pace_panel
import ./retirement { Plan }
import ./stranding_panel
import ./svg { Panel }
import ./wording

// With two or more platforms, an overview comes first, and each one's panels are under its name.
pub fn draw_all(all: [Findings], settings: Settings) -> Text {
  require all.size > 0

  // Each platform's panels are drawn from its own findings.
  claim before panels(releases, focus, _, plan) {
    any own in all {
      own.releases == releases and own.focus == focus and own.plan == plan
    }
  }

  if all is [only] { return draw(only.releases, only.focus, settings, only.plan) }
  var rows: List<List<Panel>> = [[overview_panel.draw(all, settings)]]
  for own in all {
    rows.push([overview_panel.banner(own.platform)])
    rows.push(panels(own.releases, own.focus, settings, own.plan))
  }

  svg.document(title(overview.last_date(all)), rows)
}

fn draw(releases: [Release], focus: Focus?, settings: Settings, plan: Plan) -> Text {
  svg.document(title(plan.date), [panels(releases, focus, settings, plan)])
}

fn title(date: time.Date) -> Text { "App version adoption on {date}" }

fn panels(releases: [Release], focus: Focus?, settings: Settings, plan: Plan) -> List<Panel> {
  first = if focus is some(chosen) {
    pace_panel.draw(releases, chosen, settings, plan.date)
  } else {
    Panel {
      shapes: [svg.label(0.0, 16.0, "heading", wording.no_releases(plan))],
      width: 520.0,
      height: 24.0,
    }
  }

  [first, stranding_panel.draw(plan)]
}
