// The leaf shapes. Each lobe is an arc that touches the surrounding circle or arch from inside, and
// meets the next lobe at a point, which is called a cusp.
import math { pi }
import ./geometry { Arc, Arch, Circle, Point, direction, point }
import ./search

pub type Lobes = Int where 3 <= it <= 8

// A ring of lobes inside a circle of this radius, with one lobe pointing up.
pub data Foil { radius: F64, lobes: Lobes }

// Lobes that only just touched would make long, blunt cusps that nearly close a trefoil. This makes
// each one a little fuller.
const fullness = 1.06

// The angle at the centre from the tip of a lobe to the next cusp.
pub fn Foil.half_turn(self) -> F64 { pi / F64(@lobes) }

pub fn Foil.lobe_radius(self) -> F64 {
  share = fullness * @half_turn().sin()
  @radius * share / (1.0 + share)
}

// The distance from the centre to each cusp.
pub fn Foil.cusp_distance(self) -> F64 {
  lobe = @lobe_radius()
  centre = direction(@half_turn()) * (@radius - lobe)
  centre.x + (lobe * lobe - centre.y * centre.y).sqrt()
}

// How far the cusps of a light's head reach in from its arcs, in half-widths.
const cusp_depth = 0.3

// The right cusp of a three-lobed head. It's level with the middle of the arc, so the lobes on
// either side of it have the same radius.
pub fn head_cusp(arch: Arch) -> Point {
  direction(arch.sweep() / 2.0) * (arch.radius() - cusp_depth * arch.half_width)
    - point(arch.offset, 0.0)
}

// The radius of the arc that leaves a leg smoothly, and passes through the cusp.
pub fn head_lobe_radius(arch: Arch) -> F64 {
  chord = point(arch.half_width, 0.0) - head_cusp(arch)
  chord.length_squared() / (2.0 * chord.x)
}

// The right half of a three-lobed head: from the leg to the cusp, and from there to the apex.
pub fn head_arcs(arch: Arch) -> [Arc; 2] {
  radius = head_lobe_radius(arch)
  lower = point(arch.half_width - radius, 0.0)
  upper = direction(arch.sweep()) * (arch.radius() - radius) - point(arch.offset, 0.0)
  reach = head_cusp(arch) - lower
  sweep = reach.y.atan2(reach.x)
  [
    Arc { circle: Circle { centre: lower, radius }, sweep },
    Arc { circle: Circle { centre: upper, radius }, start: arch.sweep() - sweep, sweep },
  ]
}

// The diameter of the largest disc that stands on the sill of a light with a three-lobed head, and
// stays clear of its bar.
pub fn disc_under_head(arch: Arch, bar: F64) -> F64 {
  if arch.half_width <= bar / 2.0 { return 0.0 }
  arcs = head_arcs(arch)
  2.0 * search.furthest(0.0, arch.half_width - bar / 2.0, radius => {
    arcs.all(arc => arc.distance(point(0.0, radius - arch.legs)) >= radius + bar / 2.0)
  })
}

test "a foil's cusp lies on the lobes on both sides of it" (lobes: Lobes) {
  foil = Foil { radius: 10.0, lobes }
  cusp = point(foil.cusp_distance(), 0.0)
  centre = direction(each(-1.0, 1.0) * foil.half_turn()) * (10.0 - foil.lobe_radius())
  expect (cusp - centre).length().is_near(foil.lobe_radius(), 1e-12)
  expect 3.0 < cusp.x < 8.0
}

test "a head's lobes touch its arch at the springing and the apex, and meet at the cusp" {
  arch = Arch { half_width: 2.0, offset: each(0.0, 2.0, 50.0), legs: 1.0 }
  lobe = head_lobe_radius(arch)
  centre = direction(each(0.0, arch.sweep())) * (arch.radius() - lobe) - point(arch.offset, 0.0)
  expect (head_cusp(arch) - centre).length().is_near(lobe, 1e-9)
  expect lobe < arch.radius() and head_cusp(arch).x > 0.0
}

test "the disc under a head reaches the legs of a tall light, and the cusps of a low one" {
  expect disc_under_head(Arch { half_width: 2.0, offset: 2.0, legs: 4.0 }, 0.5) == 3.5

  // The cusps are 1.4 from the middle of the sill, at 45 degrees.
  low = Arch { half_width: 2.0, offset: 0.0, legs: 0.0 }
  expect disc_under_head(low, 0.0).is_near(1.4 * 2.0.sqrt(), 1e-9)
  expect disc_under_head(low, each(2.8, 4.0, 9.0)).is_near(0.0, 1e-9)
}
