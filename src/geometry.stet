// Points, circles and pointed arches. The y axis points up.
import math { pi, tau }
import vectors

pub type Point = vectors.Vec2<F64>

pub fn point(x: F64, y: F64) -> Point { vectors.vec2(x, y) }

// The unit vector at `angle` radians, counterclockwise from the x axis.
pub fn direction(angle: F64) -> Point { point(angle.cos(), angle.sin()) }

// The angle of a vector, counterclockwise from the x axis.
pub fn angle_of(toward: Point) -> F64 { toward.y.atan2(toward.x) }

// The point's mirror image in x = 0.
pub fn mirror(at: Point) -> Point { point(-at.x, at.y) }

pub data Circle { centre: Point, radius: F64 }

pub fn Circle.inset(self, distance: F64) -> Circle { Circle { ..self, radius: @radius - distance } }

// The angle at this circle's centre between the other's centre and either point where they cross.
// Returns none unless they cross. The factors keep their digits where the circles barely do.
pub fn Circle.crossing_angle(self, other: Circle) -> F64? {
  apart = (other.centre - @centre).length()
  overlap = @radius + other.radius - apart
  (sticks_out, other_sticks_out) = (apart + @radius - other.radius, apart + other.radius - @radius)
  if overlap <= 0.0 or sticks_out <= 0.0 or other_sticks_out <= 0.0 { return none }
  2.0 * (overlap * other_sticks_out).sqrt()
    .atan2((sticks_out * (@radius + other.radius + apart)).sqrt())
}

// The part of a circle that runs counterclockwise from the angle `start`, for `sweep` radians.
pub data Arc { circle: Circle, start: F64 = 0.0, sweep: F64 = tau }

pub fn Arc.at(self, angle: F64) -> Point { @circle.centre + direction(angle) * @circle.radius }

// Whether `target` lies between the rays from the arc's centre through its two ends.
fn Arc.faces(self, target: Point) -> Bool {
  (angle_of(target - @circle.centre) - @start).floor_mod(tau) <= @sweep
}

// The distance from `target` to the nearest point of the arc.
pub fn Arc.distance(self, target: Point) -> F64 {
  if @faces(target) {
    return ((target - @circle.centre).length() - @circle.radius).abs()
  }

  min((target - @at(@start)).length(), (target - @at(@start + @sweep)).length())
}

// How far the arc reaches along the unit vector `toward`.
pub fn Arc.reach(self, toward: Point) -> F64 {
  if @faces(@circle.centre + toward * @circle.radius) {
    return @circle.centre.dot(toward) + @circle.radius
  }

  max(@at(@start).dot(toward), @at(@start + @sweep).dot(toward))
}

// The part of the arc that lies between two shares of its sweep.
pub fn Arc.between(self, first: F64, last: F64) -> Arc {
  Arc { ..self, start: @start + @sweep * first, sweep: @sweep * (last - first) }
}

// The arc's mirror image in x = 0.
pub fn Arc.mirrored(self) -> Arc {
  circle = Circle { ..@circle, centre: mirror(@circle.centre) }
  Arc { circle, start: pi - @start - @sweep, sweep: @sweep }
}

// A pointed arch on two straight legs. Its origin is the middle of its springing line, where the
// legs end and the arcs begin.
pub data Arch {
  half_width: F64,
  offset: F64,  // How far each arc's centre lies beyond the middle, on the springing line.
  legs: F64,    // The height of the springing line above the sill.
}

pub fn Arch.radius(self) -> F64 { @half_width + @offset }

// The height of the apex above the springing line.
pub fn Arch.rise(self) -> F64 { (@half_width * (@half_width + 2.0 * @offset)).sqrt() }

pub fn Arch.height(self) -> F64 { @legs + @rise() }

// The angle that each arc turns through, from the springing line to the apex.
pub fn Arch.sweep(self) -> F64 { @rise().atan2(@offset) }

// The arcs of the arch, when its origin is at `at`.
pub fn Arch.right_arc(self, at: Point) -> Arc {
  circle = Circle { centre: at - point(@offset, 0.0), radius: @radius() }
  Arc { circle, start: 0.0, sweep: @sweep() }
}

pub fn Arch.left_arc(self, at: Point) -> Arc {
  circle = Circle { centre: at + point(@offset, 0.0), radius: @radius() }
  Arc { circle, start: pi - @sweep(), sweep: @sweep() }
}

// The arcs that run `distance` outside the arch: on the right, around its tip and on the left.
pub fn Arch.arcs_outside(self, at: Point, distance: F64) -> [Arc; 3] {
  tip = Circle { centre: at + point(0.0, @rise()), radius: distance }
  (right, left) = (@right_arc(at), @left_arc(at))
  [
    Arc { ..right, circle: right.circle.inset(-distance) },
    Arc { circle: tip, start: @sweep(), sweep: pi - 2.0 * @sweep() },
    Arc { ..left, circle: left.circle.inset(-distance) },
  ]
}

// The arch that runs parallel to this one, `distance` inside it. It stands on the same sill.
pub fn Arch.inset(self, distance: F64) -> Arch {
  Arch { ..self, half_width: @half_width - distance }
}

// How far `target` is outside the arch, if its legs went on for ever. It's negative inside.
pub fn Arch.distance_outside(self, target: Point) -> F64 {
  from_centre = point(target.x.abs() + @offset, max(target.y, 0.0))
  is_over_tip = point(@offset, @rise()).cross(from_centre) > 0.0
  if is_over_tip {
    (target - point(0.0, @rise())).length()
  } else {
    from_centre.length() - @radius()
  }
}

// The diameter of the largest disc that fits between the arch and its sill.
pub fn Arch.largest_disc(self) -> F64 {
  if @legs >= @half_width { return 2.0 * @half_width }

  // The disc sits on the sill and touches both arcs.
  (@half_width * (@half_width + 2.0 * @offset) - @legs * @legs) / (@radius() - @legs)
}

expect Arch { half_width: 2.0, offset: 2.0, legs: 9.0 }.largest_disc() == 4.0
expect Arch { half_width: 2.0, offset: 2.0, legs: 0.0 }.largest_disc() == 3.0
expect Arch { half_width: 2.0, offset: 0.0, legs: 1.0 }.largest_disc() == 3.0

test "circles cross unless they're apart, or one is inside the other" {
  circle = Circle { centre: point(1.0, 1.0), radius: 4.0 }
  expect circle.crossing_angle(Circle { centre: point(1.0, 6.0), radius: 3.0 }) is some(angle)
    and angle.cos().is_near(0.8, 1e-12)
  expect circle.crossing_angle(Circle { centre: point(1.0, 3.0), radius: each(1.0, 7.0) }) is none
  expect circle.crossing_angle(Circle { centre: point(1.0, 9.0), radius: 3.0 }) is none
}

test "the distance from an arch is to its leg, its arc or its tip" {
  arch = Arch { half_width: 2.0, offset: 3.0, legs: 5.0 }
  (target, distance) = each(
    (point(-3.0, -9.0), 1.0),
    (point(1.0, 0.0), -1.0),
    (point(5.0, 6.0), 5.0),
    (point(0.0, 6.0), 2.0),
  )
  expect arch.distance_outside(target) == distance
}

test "an equilateral arch is as tall as its triangle" {
  arch = Arch { half_width: 1.0, offset: 1.0, legs: 3.0 }
  expect arch.radius() == 2.0
  expect arch.height().is_near(3.0 + 3.0.sqrt(), 1e-12)
}

test "an arch's arcs run from its legs to its apex, and no further" {
  arch = Arch { half_width: 2.0, offset: 3.0, legs: 5.0 }
  (arc, side) = each((arch.right_arc(point(0.0, 0.0)), 1.0), (arch.left_arc(point(0.0, 0.0)), -1.0))
  expect arc.distance(point(side, 3.0)).is_near(0.0, 1e-12)
  expect arc.distance(point(2.0 * side, -1.0)).is_near(1.0, 1e-12)
  expect arc.distance(point(-3.0 * side, 4.0)).is_near(3.0, 1e-12)
}
