// The shapes that the chart is drawn with. Their looks are classes in style.html.
import markup

const style: Html = embed "style.html"

// The room between two panels, and around them all.
pub const gap = 32.0

pub data Spot { x: F64, y: F64 }

// Part of the picture, drawn from its own top left corner.
pub data Panel { shapes: List<Html>, width: F64, height: F64 }

pub fn label(x: F64, y: F64, classes: Str, words: Str) -> Html {
  "<text x='{number(x)}' y='{number(y)}' class='{classes}'>{words}</text>\n"
}

pub fn line(spots: [Spot], classes: Str) -> Html {
  "<polyline points='{coordinates(spots)}' class='{classes}'/>\n"
}

pub fn segment(x1: F64, y1: F64, x2: F64, y2: F64, classes: Str) -> Html {
  line([Spot { x: x1, y: y1 }, Spot { x: x2, y: y2 }], classes)
}

pub fn area(spots: [Spot], classes: Str) -> Html {
  "<polygon points='{coordinates(spots)}' class='{classes}'/>\n"
}

pub fn box(x: F64, y: F64, width: F64, height: F64, classes: Str) -> Html {
  "<rect x='{number(x)}' y='{number(y)}' width='{number(width)}' height='{number(height)}' class='{classes}'/>\n"
}

pub fn dot(spot: Spot, radius: F64, classes: Str, tooltip: Str) -> Html {
  "<circle cx='{number(spot.x)}' cy='{number(spot.y)}' r='{number(radius)}' class='{classes}'><title>{tooltip}</title></circle>\n"
}

// Returns a whole file, with each row's panels side by side, and one row below another.
pub fn document(title: Str, rows: [List<Panel>]) -> Text {
  var groups = List<Html>(), width = gap, height = gap
  for row in rows {
    var left = gap, tallest = 0.0
    for panel in row {
      groups.push(
        "<g transform='translate({number(left)} {number(height)})'>\n{panel.shapes}</g>\n"
      )
      left += panel.width + gap
      tallest = max(tallest, panel.height)
    }

    width = max(width, left)
    height += tallest + gap
  }

  (w, h) = (number(width), number(height))
  picture: Html = """
    <svg xmlns="http://www.w3.org/2000/svg" width="{w}" height="{h}" viewBox="0 0 {w} {h}" role="img">
    <title>{title}</title>
    {style}{box(0.0, 0.0, width, height, "page")}{groups}</svg>

    """
  picture.xml()
}

fn number(value: F64) -> Text { value.to_fixed(1).trim_suffix(".0") }

fn coordinates(spots: [Spot]) -> Text {
  spots.map(spot => "{number(spot.x)},{number(spot.y)}").join(" ")
}
