// What `--min-bar` did to a window, and the digits that its bars need in the picture to show that.
import ./precision { five_digits, twelve_digits }

// The thickness is 0 if there's no `--min-bar`.
pub data LeastBar { thickness: F64, has_thickened_bars: Bool }

// Five digits move a figure by less than a ten-thousandth of itself. So they keep two bars apart if
// one is this many times as thick as the other.
const clearly_thicker = 1.0002

// The figure for a bar of this thickness. It has twelve digits where five would put it under the
// least, or could hide which is thinner of a thickened bar and the one above it.
pub fn LeastBar.figure_for(self, bar: F64) -> Text {
  short = five_digits(bar)
  shown = short.to_float() else panic("a thickness is written as a number")
  is_near_thickened = @has_thickened_bars and bar < clearly_thicker * @thickness
  if shown < @thickness or is_near_thickened { twelve_digits(bar) } else { short }
}

test "a bar has five digits, unless they'd put it under the least or it's near a thickened one" {
  (thickness, has_thickened_bars, bar, figure) = each(
    (0.0, false, 12.3454, "12.345"),
    (12.3454, false, 12.3454, "12.3454"),
    (12.3456, false, 12.3456, "12.346"),
    (12.3456, true, 12.3456, "12.3456"),
    (12.3456, true, 12.34806, "12.34806"),
    (12.3456, true, 12.34807, "12.348"),
  )

  expect LeastBar { thickness, has_thickened_bars }.figure_for(bar) == figure
}
