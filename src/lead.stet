// The text that every panel begins with: a heading, and the lines below it.
import markup
import ./svg { Panel }

const heading_y = 16.0
const first_line_y = heading_y + 24.0
const line_height = 18.0

pub table Tone | classes: Str {
  plain        | "lead"
  strong       | "lead strong"
  warning      | "lead ink unsafe"
}

pub data Line { words: Text, tone: Tone = :plain }

pub fn heading(words: Str) -> Html { svg.label(0.0, heading_y, "heading", words) }

// Returns a label for each line, one below another.
pub fn labels(lines: [Line]) -> List<Html> {
  List.filled_by(lines.size, at => {
    svg.label(0.0, last_baseline(at + 1), lines[at].tone.classes, lines[at].words)
  })
}

// Returns how far down the panel the last of this many lines is.
pub fn last_baseline(line_count: Size) -> F64 { first_line_y + line_height * F64(line_count - 1) }

// Returns a panel that has nothing but its text.
pub fn panel(title: Str, lines: [Line], width: F64) -> Panel {
  Panel { shapes: [heading(title)] + labels(lines), width, height: last_baseline(lines.size) + 4.0 }
}
