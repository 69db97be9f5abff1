// Lays out a row of windows on one sill line, in the designer's own units.
import markup
import ./piece { Window }
import ./precision { Precision, twelve_digits }
import ./scale { Scale }

pub fn sill_width(window: Window) -> F64 {
  2.0 * window.opening.half_width + 3.0 * window.frame().bar
}

fn outer_height(window: Window) -> F64 { window.opening.inset(-window.frame().bar).height() }

// These are SVG's coordinates, with the sill line at y = 0. Each transform moves one window there.
pub data Sheet { transforms: List<Text>, top: F64, width: F64, height: F64, precision: Precision }

pub fn Sheet.new(windows: [Window], precision: Precision) -> Sheet {
  require windows.size > 0

  margin = 0.12 * windows.sum(window => sill_width(window)) / F64(windows.size)
  var transforms = List<Text>(), right = margin, tallest = 0.0, deepest = 0.0
  for window in windows {
    middle = right + sill_width(window) / 2.0
    transforms.push("translate({precision.text(middle)} {precision.text(-window.opening.legs)})")
    right += sill_width(window) + margin
    tallest = max(tallest, outer_height(window))
    deepest = max(deepest, window.frame().bar)
  }

  height = tallest + deepest + 2.0 * margin
  Sheet { transforms, top: -tallest - margin, width: right, height, precision }
}

// A length as cut, with its unit.
fn true_size(length: F64, scale: Scale) -> Text {
  "{twelve_digits(scale.as_cut(length))}{scale.unit.measure.symbol}"
}

// Returns the whole SVG. With a scale, it states its size.
pub fn Sheet.document(self, title: Str, parts: [Html], scale: Scale?) -> Html {
  view = [0.0, @top, @width, @height].map(length => @precision.text(length)).join(" ")
  width = scale.map(given => true_size(@width, given))
  height = scale.map(given => true_size(@height, given))
  """
    <svg xmlns='http://www.w3.org/2000/svg' viewBox='{view}' width='{width}' height='{height}'>
    <title>{title}</title>
    {parts}</svg>

    """
}
