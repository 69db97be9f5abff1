// How many digits the numbers in an SVG get.

// Writes numbers to a fixed count of decimal places.
pub type Precision { places: Int where 0 <= it <= 100 }

// Returns a precision that gives `length` at least five significant digits.
pub fn Precision.to_show(length: F64) -> Precision {
  Precision { places: (4.0 - length.log10().floor()).to_int_clamped(0, 100) }
}

pub fn Precision.text(self, number: F64) -> Text {
  fixed = number.to_fixed(@places)
  short = if @places == 0 { fixed[..] } else { fixed.trim_end_chars("0").trim_suffix(".") }
  if short == "-0" { "0" } else { short }
}

expect Precision.to_show(9.0).text(120.123456) == "120.1235"
expect Precision.to_show(9.0).text(-0.00001) == "0"
expect Precision.to_show(50000.0).text(1200.4) == "1200"
