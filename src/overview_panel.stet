// The top of a chart of several platforms, and the banner above each one's panels.
import unicode/wrapping
import ./findings { Findings }
import ./lead { Line }
import ./overview
import ./pace_panel
import ./platform { Platform }
import ./stranding_panel
import ./svg { Panel }

const width = pace_panel.width + svg.gap + stranding_panel.width
const banner_height = 36.0

pub fn draw(all: [Findings]) -> Panel {
  sentences = all.map(own => Line { words: overview.headline(own) })
    + [Line { words: overview.advice(overview.minimum_for(all)), tone: :strong }]
    + overview.cautions(all).map(words => Line { words, tone: :warning })
  lead.panel("All platforms", sentences.flat_map(wrapped), width)
}

fn wrapped(sentence: Line) -> List<Line> {
  wrapping
    .at_spaces(sentence.words, width, word => word.char_list().sum(room_for))
    .map(words => Line { words, tone: sentence.tone })
}

// A platform's name can be all wide letters, so an average won't do. These suit bold text.
table room_for(char: Char) -> F64 {
  'A'..='Z' or 'm' or 'w' or '@' or '%' or '&' => 13.0
  ' '..='~'                                    => 8.0
  else                                         => 20.0
}

pub fn banner(platform: Platform) -> Panel {
  Panel {
    shapes: [
      svg.box(0.0, 0.0, width, banner_height, "band"),
      svg.label(12.0, 25.0, "heading", platform.name),
    ],
    width,
    height: banner_height,
  }
}
