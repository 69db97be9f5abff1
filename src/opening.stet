// Reads an opening from its argument, and works out its arch.
import ./allowance { least_reaching }
import ./geometry { Arch }

// These ranges keep the geometry well inside what floats can hold.
pub type Length = F64 where 1e-6 <= it <= 1e9, "has to be from 0.000001 to 1000000000"
pub type Pointedness = F64 where 0.0 <= it <= 10.0

// A picture grows with the square of this. At the limit, one window needs about 2 GB of memory.
const most_panes_across = 1000.0

pub data Opening { width: Length, height: Length, pointedness: Pointedness = 1.0 }

pub type Problem = malformed | bad_length | bad_pointedness | too_low(F64) | too_detailed

pub fn Problem.message(self) -> Text {
  match self {
    :malformed => "expected WIDTHxHEIGHT or WIDTHxHEIGHT:POINTEDNESS, such as 240x520:1.5"
    :bad_length => "the width and the height have to be from 0.000001 to 1000000000"
    :bad_pointedness => "the pointedness has to be from 0 to 10"
    :too_detailed => "it's more than {most_panes_across} times as wide as the smallest pane"
    :too_low(rise) => "it's too low for its arch, which alone is {rise} high"
  }
}

fn parse_number(text: Str) -> F64 { text.to_float() else fail Problem.malformed }

fn parse_length(text: Str) -> Length { Length.of(parse_number(text)) else fail Problem.bad_length }

// Reads WIDTHxHEIGHT or WIDTHxHEIGHT:POINTEDNESS.
pub fn parse(text: Str) -> Opening {
  (size, pointedness) = text.cut(':')
  (width, some(height)) = size.cut('x') else fail Problem.malformed
  var opening = Opening { width: parse_length(width), height: parse_length(height) }
  if pointedness is some(given) {
    opening.pointedness = Pointedness.of(parse_number(given)) else fail Problem.bad_pointedness
  }

  opening
}

// Returns the arch whose apex is at the opening's full height.
pub fn Opening.arch(self) -> Arch {
  half_width = @width / 2.0
  head = Arch { half_width, offset: half_width * @pointedness, legs: 0.0 }
  if @height < least_reaching(head.rise()) { fail Problem.too_low(head.rise()) }
  Arch { ..head, legs: max(@height - head.rise(), 0.0) }
}

pub fn Opening.check_detail(self, min_pane: Length) {
  if min_pane < least_reaching(@width / most_panes_across) { fail Problem.too_detailed }
}

expect parse("240x520") == Opening { width: 240.0, height: 520.0, pointedness: 1.0 }
expect parse("2.4x5:0") == Opening { width: 2.4, height: 5.0, pointedness: 0.0 }
expect parse("4x9:1.5").arch() == Arch { half_width: 2.0, offset: 3.0, legs: 5.0 }
expect parse("4x4:1.5").arch().legs == 0.0
expect parse("0.2x0.3:4").arch().legs == 0.0
expect parse("4x3.9:1.5").arch() fails :too_low(_)
expect parse("4x3.9999999:1.5").arch() fails :too_low(_)

test "what isn't an opening is refused" {
  expect parse(each("", "240", "240x", "x5", "2x5x1", "2x5:", "nanx5", "2xinf")) fails :malformed
  expect parse(each("0x5", "-2x5", "2x1e10")) fails :bad_length
  expect parse(each("2x5:-0.1", "2x50:11")) fails :bad_pointedness
}
