// The cutting drawing: an outline for each hole and for each window's edge, and the holes' numbers.
import markup
import ./gels
import ./geometry { point }
import ./hole { Hole }
import ./patch { Side }
import ./path { outline_data }
import ./piece { Window, origin }
import ./precision { Precision, five_digits }
import ./scale { Cutting, Scale }
import ./sheet { Sheet, sill_width }

// In common typefaces, a digit is at most this many ems wide, and its line this many high. The
// middle of both is `digit_middle` above the baseline.
const digit_width = 0.65
const line_height = 1.2
const digit_middle = 0.35

// The outside of the frame and the sill.
fn outer_edge(window: Window) -> List<Side> {
  bar = window.frame().bar
  (jamb, end) = (window.opening.half_width + bar, sill_width(window) / 2.0)
  sill = -window.opening.legs
  corners = [
    point(-jamb, 0.0),
    point(-jamb, sill),
    point(-end, sill),
    point(-end, sill - bar),
    point(end, sill - bar),
    point(end, sill),
    point(jamb, sill),
    point(jamb, 0.0),
  ]

  centre_line = window.opening.inset(-bar / 2.0)
  List.filled_by(corners.size - 1, at => Side.line(corners[at], corners[at + 1]))
    + centre_line.arcs_outside(origin.at, bar / 2.0).map(arc => Side.inside(arc))
}

// The number takes up four fifths of the hole's disc.
fn draw_number(number: Int, hole: Hole, precision: Precision) -> Html {
  digits = "{number}"
  size = 0.8 * hole.patch.disc.diameter / line_height.hypot(digit_width * F64(digits.size))
  centre = hole.locate(hole.patch.disc.centre)
  (x, y) = (precision.text(centre.x), precision.text(digit_middle * size - centre.y))
  "<text x='{x}' y='{y}' font-size='{precision.text(size)}'>{digits}</text>\n"
}

fn thinnest_bar_in_row(windows: [Window]) -> F64 {
  var thinnest = F64.infinity()
  for window in windows {
    for piece in window.pieces { thinnest = min(thinnest, piece.bar) }
  }

  thinnest
}

// A hairline as cut, but never so wide that it hides a bar.
fn line_width(bar: F64, scale: Scale) -> Text {
  five_digits(min(scale.unit.measure.hairline / scale.as_cut(1.0), bar / 4.0))
}

// `layout` is the picture's precision. The outlines need more, for thinner bars and small scraps.
pub fn draw_row(windows: [Window], layout: Precision, cutting: Cutting) -> Text {
  sheet = Sheet(windows, layout)
  bar = thinnest_bar_in_row(windows)
  precision = Precision.to_show(min(bar, cutting.cutter))
  line = line_width(bar, cutting.scale)
  var parts = List<Html>(), numbers = List<Html>()
  for at, window in windows {
    var paths: Html = "", labels: Html = ""
    for index, gel in gels.for_window(window, cutting) {
      paths.add(
        "<path class='hole' d='{outline_data(gel.hole.sides(), gel.hole.place, precision)}'/>\n"
      )
      labels.add(draw_number(index + 1, gel.hole, precision))
    }

    transform = sheet.transforms[at]
    parts.push("""
      <g class='window' transform='{transform}' fill='none' stroke='#000000' stroke-width='{line}' stroke-linejoin='round'>
      {paths}<path class='edge' d='{outline_data(outer_edge(window), origin, precision)}'/>
      </g>

      """)
    numbers.push("<g transform='{transform}'>\n{labels}</g>\n")
  }

  parts.push(
    "<g class='numbers' fill='#0000ff' font-family='sans-serif' text-anchor='middle'>\n{numbers}</g>\n"
  )
  sheet.document("Gothic window cutting drawing", parts, cutting.scale).xml()
}
