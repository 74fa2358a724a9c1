// The top of a chart of several platforms, and the banner above each one's panels.
import markup
import unicode/wrapping
import ./findings { Findings }
import ./overview
import ./platform { Platform }
import ./svg { Panel }

const width = 1382.0  // A platform's two panels, with the gap between them.
const line_height = 18.0
const banner_height = 36.0

pub fn draw(all: [Findings]) -> Panel {
  sentences = all.map(own => (overview.headline(own), "lead"))
    + [(overview.advice(overview.minimum_for(all)), "lead strong")]
    + overview.cautions(all).map(caution => (caution, "lead ink unsafe"))
  var shapes: List<Html> = [svg.label(0.0, 16.0, "heading", "All platforms")], y = 22.0
  for (sentence, classes) in sentences {
    for line in wrapping.at_spaces(sentence, width, word => word.char_list().sum(room_for)) {
      y += line_height
      shapes.push(svg.label(0.0, y, classes, line))
    }
  }

  Panel { shapes, width, height: y + 4.0 }
}

// A platform's name can be all wide letters, so an average won't do. These suit bold text.
table room_for(char: Char) -> F64 {
  'A'..='Z' or 'm' or 'w' or '@' or '%' or '&' => 13.0
  ' '..='~'                                    => 8.0
  else                                         => 20.0
}

pub fn banner(platform: Platform) -> Panel {
  Panel {
    shapes: [
      svg.box(0.0, 0.0, width, banner_height, "band"),
      svg.label(12.0, 25.0, "heading", platform.name),
    ],
    width,
    height: banner_height,
  }
}
