// Draws curves and bands in a frame, with exposure across and the share of devices up.
import markup
import ./band { Band }
import ./curve { Curve, Exposure, Point }
import ./share { Share }
import ./svg { Spot }

pub data Frame {
  left: F64,
  top: F64,
  width: F64,
  height: F64,
  max_exposure: Exposure,
  max_share: Share,
}

pub fn Frame.spot(self, exposure: Exposure, part: Share) -> Spot {
  Spot {
    x: @left + @width * F64(exposure) / F64(@max_exposure),
    y: @top + @height * (1.0 - F64(part) / F64(@max_share)),
  }
}

pub fn Frame.spot_of(self, point: Point) -> Spot { @spot(point.exposure, point.reading.share) }

// Joins a curve's points, as far as the frame's right edge.
pub fn Frame.curve(self, traced: Curve, classes: Str) -> Html {
  inside = traced.points.map(point => point.exposure).filter(exposure => exposure < @max_exposure)
  spots = ([0] + inside + [@max_exposure]).filter_map(
    exposure => @spot(exposure, try traced.share_at(exposure))
  )
  svg.line(spots, classes)
}

// Shades the band wherever there is one. It's worked out at each earlier point and between them.
pub fn Frame.band(self, earlier: [Curve]) -> List<Html> {
  var exposures: List<Exposure> = List.filled_by(41, step => @max_exposure * step / 40)
  for traced in earlier { exposures.extend(traced.points.map(point => point.exposure)) }
  exposures.retain(exposure => exposure <= @max_exposure)
  exposures.sort()
  exposures.dedup()

  var shapes = List<Html>(), run = List<(Exposure, Band)>()
  for at, exposure in exposures {
    usual = band.at_exposure(earlier, exposure)
    if usual is some(found) { run.push((exposure, found)) }
    if (usual is none or at == exposures.size - 1) and not run.is_empty() {
      lows = run.map(((x, edges)) => @spot(x, edges.low))
      highs = run.map(((x, edges)) => @spot(x, edges.high))
      shapes.push(svg.area(highs + lows.reversed(), "band"))
      shapes.push(svg.line(run.map(((x, edges)) => @spot(x, edges.median)), "median"))
      run.clear()
    }
  }

  shapes
}
