// Draws the picture of a row of windows.
import markup
import ./glass
import ./least_bar { LeastBar }
import ./nest { Nest }
import ./path { path_data }
import ./piece { Piece, Window }
import ./precision { Precision, five_digits }
import ./scale { Scale }
import ./sheet { Sheet, sill_width }

const wall_color = "#37332f"
const stone_color = "#d9cfba"
const shadow_color = "#4a4238"

// The share of a bar's thickness that's lit. The rest shows as a dark edge on each side.
const face_share = 0.72

fn draw_glass(pieces: [Piece], precision: Precision) -> Html {
  panes: List<Html> = pieces.map(piece => {
    "<path fill='{glass.fill(piece)}' d='{path_data(piece, precision)}'/>\n"
  })

  "<g class='glass'>\n{panes}</g>\n"
}

// All the edges of a level are drawn before its faces, so that bars merge where they meet.
fn draw_bars(pieces: [Piece], least_bar: LeastBar, precision: Precision) -> Html {
  bar = pieces[0].bar
  paths: List<Html> = pieces.map(piece => "<path d='{path_data(piece, precision)}'/>\n")
  """
    <g class='bars' stroke='{shadow_color}' stroke-width='{least_bar.figure_for(bar)}'>
    {paths}</g>
    <g class='faces' stroke='{stone_color}' stroke-width='{five_digits(bar * face_share)}'>
    {paths}</g>

    """
}

// Thicker bars stand in front of thinner ones.
fn draw_stone(window: Window, precision: Precision) -> Html {
  by_level = window.pieces.sorted_by(piece => -piece.level)
  var levels = List<Html>()
  for pieces in by_level.chunks_by(piece => piece.level) {
    levels.push(draw_bars(pieces, window.least_bar, precision))
  }

  "<g fill='none' stroke-linejoin='round'>\n{levels}</g>\n"
}

fn draw_sill(window: Window, precision: Precision) -> Html {
  x = precision.text(-sill_width(window) / 2.0)
  y = precision.text(window.opening.legs)
  width = precision.text(sill_width(window))
  height = five_digits(window.frame().bar)
  "<rect fill='{stone_color}' x='{x}' y='{y}' width='{width}' height='{height}'/>\n"
}

// All that's drawn of a window, wherever it stands.
pub fn draw_shapes(window: Window, precision: Precision) -> Html {
  parts = [
    draw_glass(window.pieces, precision),
    draw_stone(window, precision),
    draw_sill(window, precision),
  ]
  "{parts}"
}

// The first of those shapes: the frame's glass, the rim's and one light's, which is nearly always
// enough to tell a window from the others.
pub fn draw_start(window: Window, precision: Precision) -> Html {
  draw_glass(Nest(window).through_first_part(), precision)
}

fn draw_window(window: Window, transform: Str, precision: Precision) -> Html {
  "<g class='window' transform='{transform}'>\n{draw_shapes(window, precision)}</g>\n"
}

// With a scale, the picture states its size.
pub fn draw_row(windows: [Window], precision: Precision, scale: Scale?) -> Text {
  sheet = Sheet(windows, precision)
  top = precision.text(sheet.top)
  width = precision.text(sheet.width)
  height = precision.text(sheet.height)
  var parts: List<Html> = [
    glass.definitions(),
    "<rect fill='{wall_color}' y='{top}' width='{width}' height='{height}'/>\n",
  ]

  for index, window in windows {
    parts.push(draw_window(window, sheet.transforms[index], precision))
  }

  sheet.document("Gothic window tracery", parts, scale).xml()
}
