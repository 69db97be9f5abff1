// Points, circles and pointed arches. The y axis points up.
import vectors

pub type Point = vectors.Vec2<F64>

pub fn point(x: F64, y: F64) -> Point { vectors.vec2(x, y) }

// A pointed arch on two straight legs. Its origin is the middle of its springing line, where the
// legs end and the arcs begin.
pub data Arch {
  half_width: F64,
  offset: F64,  // How far each arc's centre lies beyond the middle, on the springing line.
  legs: F64,    // The height of the springing line above the sill.
}

pub fn Arch.radius(self) -> F64 { @half_width + @offset }

// The height of the apex above the springing line.
pub fn Arch.rise(self) -> F64 { (@half_width * (@half_width + 2.0 * @offset)).sqrt() }

pub fn Arch.height(self) -> F64 { @legs + @rise() }

// The arch that runs parallel to this one, `distance` inside it. It stands on the same sill.
pub fn Arch.inset(self, distance: F64) -> Arch {
  Arch { ..self, half_width: @half_width - distance }
}

test "an equilateral arch is as tall as its triangle" {
  arch = Arch { half_width: 1.0, offset: 1.0, legs: 3.0 }
  expect arch.radius() == 2.0
  expect arch.height().is_near(3.0 + 3.0.sqrt(), 1e-12)
}
