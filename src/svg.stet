// Draws a row of windows on one sill line, in the designer's own units.
import markup
import ./glass
import ./path { Precision, path_data }
import ./piece { Piece, Window }
import ./scale { Scale }

const wall_color = "#37332f"
const stone_color = "#d9cfba"
const shadow_color = "#4a4238"

// The share of a bar's thickness that's lit. The rest shows as a dark edge on each side.
const face_share = 0.72

fn thickness_text(thickness: F64) -> Text { Precision.to_show(thickness).text(thickness) }

fn draw_glass(window: Window, precision: Precision) -> Html {
  panes: List<Html> = window.pieces.map(piece => {
    "<path fill='{glass.fill(piece)}' d='{path_data(piece, precision)}'/>\n"
  })

  "<g class='glass'>\n{panes}</g>\n"
}

// All the edges of a level are drawn before its faces, so that bars merge where they meet.
fn draw_bars(pieces: [Piece], precision: Precision) -> Html {
  bar = pieces[0].bar
  paths: List<Html> = pieces.map(piece => "<path d='{path_data(piece, precision)}'/>\n")
  """
    <g class='bars' stroke='{shadow_color}' stroke-width='{thickness_text(bar)}'>
    {paths}</g>
    <g class='faces' stroke='{stone_color}' stroke-width='{thickness_text(bar * face_share)}'>
    {paths}</g>

    """
}

// Thicker bars stand in front of thinner ones.
fn draw_stone(window: Window, precision: Precision) -> Html {
  by_level = window.pieces.sorted_by(piece => -piece.level)
  var levels = List<Html>()
  for pieces in by_level.chunks_by(piece => piece.level) {
    levels.push(draw_bars(pieces, precision))
  }

  "<g fill='none' stroke-linejoin='round'>\n{levels}</g>\n"
}

fn sill_width(window: Window) -> F64 { 2.0 * window.opening.half_width + 3.0 * window.frame().bar }

fn outer_height(window: Window) -> F64 { window.opening.inset(-window.frame().bar).height() }

fn draw_sill(window: Window, precision: Precision) -> Html {
  x = precision.text(-sill_width(window) / 2.0)
  y = precision.text(window.opening.legs)
  width = precision.text(sill_width(window))
  height = thickness_text(window.frame().bar)
  "<rect fill='{stone_color}' x='{x}' y='{y}' width='{width}' height='{height}'/>\n"
}

// `middle` is where the window's axis meets the sill line, which is at y = 0.
fn draw_window(window: Window, middle: F64, precision: Precision) -> Html {
  shift = "{precision.text(middle)} {precision.text(-window.opening.legs)}"
  parts = [
    draw_glass(window, precision),
    draw_stone(window, precision),
    draw_sill(window, precision),
  ]
  "<g class='window' transform='translate({shift})'>\n{parts}</g>\n"
}

// A length as cut, with its unit. It has 12 significant digits, which leaves out rounding errors.
fn true_size(length: F64, scale: Scale) -> Text {
  size = scale.as_cut(length)
  "{Precision.to_show(size * 1e-7).text(size)}{scale.unit.measure.symbol}"
}

// With a scale, the picture states its size.
pub fn draw_row(windows: [Window], precision: Precision, scale: Scale?) -> Text {
  require windows.size > 0

  margin = 0.12 * windows.sum(window => sill_width(window)) / F64(windows.size)
  var drawn = List<Html>(), right = margin, tallest = 0.0, deepest = 0.0
  for window in windows {
    drawn.push(draw_window(window, right + sill_width(window) / 2.0, precision))
    right += sill_width(window) + margin
    tallest = max(tallest, outer_height(window))
    deepest = max(deepest, window.frame().bar)
  }

  top = precision.text(-tallest - margin)
  width = precision.text(right)
  full_height = tallest + deepest + 2.0 * margin
  height = precision.text(full_height)
  true_width = scale.map(given => true_size(right, given))
  true_height = scale.map(given => true_size(full_height, given))
  document: Html = """
    <svg xmlns='http://www.w3.org/2000/svg' viewBox='0 {top} {width} {height}' width='{true_width}' height='{true_height}'>
    <title>Gothic window tracery</title>
    {glass.definitions()}<rect fill='{wall_color}' y='{top}' width='{width}' height='{height}'/>
    {drawn}</svg>

    """
  document.xml()
}
