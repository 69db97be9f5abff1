// The real size of a piece. "As cut" means after scaling, in millimetres or in inches.
import cli
import ./allowance { least_reaching }
import ./opening { Length }

// What lengths as cut are given in, and the decimal places that they're listed to. A hairline
// is 0.1 mm.
pub table Measure | symbol: Str | places: Int | hairline: F64 {
  millimetres     | "mm"        | 1           | 0.1
  inches          | "in"        | 2           | 0.1 / 25.4
}

// What the designer's lengths are in. `size` is one of it in its measure.
pub table Unit | measure: Measure | size: F64 {
  mm           | :millimetres     | 1.0
  cm           | :millimetres     | 10.0
  m            | :millimetres     | 1000.0
  inch         | :inches          | 1.0
  ft           | :inches          | 12.0
}

pub Unit is cli.Cli { inch as "in" }

pub type Reduction = F64 where 1.0 <= it <= 1000.0

// Reads N or 1:N.
pub fn parse_reduction(text: Str) -> Reduction? {
  Reduction.of(try text.trim_prefix("1:").to_float())
}

// The piece is made at 1:`reduction`.
pub data Scale { unit: Unit, reduction: Reduction = 1.0 }

pub fn Scale.as_cut(self, length: F64) -> F64 { length * @unit.size / @reduction }

// `cutter` is the least disc that a hole has to hold, in the designer's lengths before scaling.
pub data Cutting { scale: Scale, cutter: F64 }

// Returns none if the real cutter, which is never scaled, is wider than the smallest pane as cut.
pub fn Scale.cutting(self, real_cutter: Length?, pane: Length) -> Cutting? {
  // No cutter that's accepted is too wide for a pane that a design may have.
  claim if result is some(cutting) { cutting.cutter <= least_reaching(pane) }
  claim if real_cutter is some(diameter) and diameter * @reduction <= pane { result is not none }
  claim if real_cutter is none { result is not none }

  cutter = if real_cutter is some(diameter) { diameter * @reduction } else { pane / 10.0 }
  if pane < least_reaching(cutter) { return none }

  // A cutter that's a hair wider than the pane counts as equal to it, so it still cuts every pane.
  Cutting { scale: self, cutter: min(least_reaching(cutter), least_reaching(pane)) }
}

expect Scale { unit: :m, reduction: 25.0 }.as_cut(3.0) == 120.0
expect Scale { unit: :ft }.as_cut(1.5) == 18.0
