// The whole picture.
import ./focus { Focus }
import ./pace { Release, Settings }
import ./pace_panel
import ./retirement { Plan }
import ./stranding_panel
import ./svg { Panel }
import ./wording

pub fn draw(releases: [Release], focus: Focus?, settings: Settings, plan: Plan) -> Text {
  first = if focus is some(chosen) {
    pace_panel.draw(releases, chosen, settings, plan.date)
  } else {
    Panel {
      shapes: [svg.label(0.0, 16.0, "heading", wording.no_releases(plan))],
      width: 520.0,
      height: 24.0,
    }
  }

  svg.document("App version adoption on {plan.date}", [first, stranding_panel.draw(plan)])
}
