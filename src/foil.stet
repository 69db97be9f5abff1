// The leaf shapes. Each lobe is an arc that touches the surrounding circle or arch from inside, and
// meets the next lobe at a point, which is called a cusp.
import math { pi }
import ./geometry { Arch, Point, direction, point }

pub type Lobes = Int where 3 <= it <= 8

// A ring of lobes inside a circle of this radius, with one lobe pointing up.
pub data Foil { radius: F64, lobes: Lobes }

// Lobes that only just touched would make long, blunt cusps that nearly close a trefoil. This makes
// each one a little fuller.
const fullness = 1.06

// The angle at the centre from the tip of a lobe to the next cusp.
pub fn Foil.half_turn(self) -> F64 { pi / F64(@lobes) }

pub fn Foil.lobe_radius(self) -> F64 {
  share = fullness * @half_turn().sin()
  @radius * share / (1.0 + share)
}

// The distance from the centre to each cusp.
pub fn Foil.cusp_distance(self) -> F64 {
  lobe = @lobe_radius()
  centre = direction(@half_turn()) * (@radius - lobe)
  centre.x + (lobe * lobe - centre.y * centre.y).sqrt()
}

// How far the cusps of a light's head reach in from its arcs, in half-widths.
const cusp_depth = 0.3

// The right cusp of a three-lobed head. It's level with the middle of the arc, so the lobes on
// either side of it have the same radius.
pub fn head_cusp(arch: Arch) -> Point {
  direction(arch.sweep() / 2.0) * (arch.radius() - cusp_depth * arch.half_width)
    - point(arch.offset, 0.0)
}

// The radius of the arc that leaves a leg smoothly, and passes through the cusp.
pub fn head_lobe_radius(arch: Arch) -> F64 {
  chord = point(arch.half_width, 0.0) - head_cusp(arch)
  chord.length_squared() / (2.0 * chord.x)
}

test "a foil's cusp lies on the lobes on both sides of it" (lobes: Lobes) {
  foil = Foil { radius: 10.0, lobes }
  cusp = point(foil.cusp_distance(), 0.0)
  centre = direction(each(-1.0, 1.0) * foil.half_turn()) * (10.0 - foil.lobe_radius())
  expect (cusp - centre).length().is_near(foil.lobe_radius(), 1e-12)
  expect 3.0 < cusp.x < 8.0
}

test "a head's lobes touch its arch at the springing and the apex, and meet at the cusp" {
  arch = Arch { half_width: 2.0, offset: each(0.0, 2.0, 50.0), legs: 1.0 }
  lobe = head_lobe_radius(arch)
  centre = direction(each(0.0, arch.sweep())) * (arch.radius() - lobe) - point(arch.offset, 0.0)
  expect (head_cusp(arch) - centre).length().is_near(lobe, 1e-9)
  expect lobe < arch.radius() and head_cusp(arch).x > 0.0
}
