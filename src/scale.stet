// The real size of a piece. "As cut" means after scaling, in millimetres or in inches.
import cli

// What lengths as cut are given in.
pub table Measure | symbol: Str {
  millimetres     | "mm"
  inches          | "in"
}

// What the designer's lengths are in. `size` is one of it in its measure.
pub table Unit | measure: Measure | size: F64 {
  mm           | :millimetres     | 1.0
  cm           | :millimetres     | 10.0
  m            | :millimetres     | 1000.0
  inch         | :inches          | 1.0
  ft           | :inches          | 12.0
}

pub Unit is cli.Cli { inch as "in" }

pub type Reduction = F64 where 1.0 <= it <= 1000.0, "has to be from 1 to 1000"

// The piece is made at 1:`reduction`.
pub data Scale { unit: Unit, reduction: Reduction = 1.0 }

pub fn Scale.as_cut(self, length: F64) -> F64 { length * @unit.size / @reduction }

expect Scale { unit: :m, reduction: 25.0 }.as_cut(3.0) == 120.0
expect Scale { unit: :ft }.as_cut(1.5) == 18.0
