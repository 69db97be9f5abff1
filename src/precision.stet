// How many digits the numbers in an SVG get.

// Writes numbers to a fixed count of decimal places.
pub type Precision { places: Int where 0 <= it <= 100 }

// Returns a precision that gives `length` at least this many significant digits.
pub fn Precision.to_show(length: F64, digits: Int = 5) -> Precision {
  whole_digits = length.log10().floor() + 1.0
  Precision { places: (F64(digits) - whole_digits).to_int_clamped(0, 100) }
}

pub fn Precision.text(self, number: F64) -> Text {
  fixed = number.to_fixed(@places)
  short = if @places == 0 { fixed[..] } else { fixed.trim_end_chars("0").trim_suffix(".") }
  if short == "-0" { "0" } else { short }
}

// Enough to draw a length by.
pub fn five_digits(length: F64) -> Text { Precision.to_show(length).text(length) }

// All that a length is known to, short of its rounding errors.
pub fn twelve_digits(length: F64) -> Text { Precision.to_show(length, digits: 12).text(length) }

expect five_digits(0.0123456) == "0.012346"
expect five_digits(1234567.8) == "1234568"
expect twelve_digits(200.0 / 3.0) == "66.6666666667"
expect twelve_digits(0.1 + 0.2) == "0.3"
expect Precision.to_show(9.0).text(120.123456) == "120.1235"
expect Precision.to_show(9.0).text(-0.00001) == "0"
expect Precision.to_show(50000.0).text(1200.4) == "1200"
