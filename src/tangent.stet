// Solves for the circles that touch three edges, which is the problem of Apollonius. Tracery is
// symmetric, so the edges are those of an opening's right half, and its axis is x = 0.
import vectors { vec3 }
import ./geometry { Arc, Circle, Point, point }

// Something that a circle may rest against.
pub type Edge =
  | inside(Arc)  // The circle lies on the arc's hollow side.
  | outside(Arc)
  | tip(Point)  // The apex of a light, where its two arcs end.
  | jamb(F64)   // The right leg of an arch, at this x, from y = 0 down.
  | axis        // The circle is centred on the axis, or else touches its own mirror image there.

// Lengths count as equal if they differ by no more than this share of the edge's size.
const tolerance = 1e-9

fn Edge.slack(self, circle: Circle) -> F64 {
  tolerance * match self {
    :inside(arc) | :outside(arc) => arc.circle.radius
    :jamb(x) => x
    :tip(_) | :axis => circle.radius
  }
}

// The space between the circle and the edge, which is negative if they cross.
fn Edge.clearance(self, circle: Circle) -> F64 {
  match self {
    :inside(arc) | :outside(arc) => arc.distance(circle.centre) - circle.radius
    :tip(at) => (at - circle.centre).length() - circle.radius
    :jamb(x) => point(x - circle.centre.x, max(circle.centre.y, 0.0)).length() - circle.radius
    :axis => if circle.centre.x == 0.0 { 0.0 } else { circle.centre.x - circle.radius }
  }
}

// The unit vector from the centre of a tangent circle to the point where it touches.
pub fn Edge.contact(self, circle: Circle) -> Point {
  match self {
    :inside(arc) => (circle.centre - arc.circle.centre).normalize_or_zero()
    :outside(arc) => (arc.circle.centre - circle.centre).normalize_or_zero()
    :tip(at) => (at - circle.centre).normalize_or_zero()
    :jamb(_) => point(1.0, 0.0)
    :axis => point(-1.0, 0.0)
  }
}

fn Edge.is_facing(self, centre: Point) -> Bool {
  match self {
    :inside(arc) => (centre - arc.circle.centre).length() < arc.circle.radius
    :outside(arc) => (centre - arc.circle.centre).length() > arc.circle.radius
    :tip(at) => centre.y > at.y
    :jamb(x) => centre.x < x
    :axis => centre.x >= 0.0
  }
}

// Whether the circle reaches the edge itself, and not just the circle or line that it's part of.
// The side matters: where two edges touch, every circle tucked inside one of them there would
// otherwise touch both.
pub fn touches(circle: Circle, edge: Edge) -> Bool {
  edge.is_facing(circle.centre) and edge.clearance(circle).abs() <= edge.slack(circle)
}

// Whether the circle is on the wrong side of an arc. It may be on the wrong side of the arc's whole
// circle, so long as that's beyond the arc's ends.
fn is_behind(circle: Circle, edge: Edge) -> Bool {
  :inside(arc) | :outside(arc) = edge else return false
  if edge.is_facing(circle.centre) { return false }
  depth = ((circle.centre - arc.circle.centre).length() - arc.circle.radius).abs()

  // A circle that fills a round light is level with the arc's end, so the margin has to be
  // generous.
  arc.distance(circle.centre) <= depth + 1e-3 * circle.radius
}

// The side matters here too: a circle that happens to touch four edges would otherwise be found
// again, from another three, right on top of itself.
pub fn stays_clear(circle: Circle, edge: Edge) -> Bool {
  edge.clearance(circle) >= -edge.slack(circle) and not is_behind(circle, edge)
}

// The circle of an arc, with a negative radius if it's touched from inside. A tangent circle of
// radius r then has its centre |radius + r| away.
fn Edge.signed_circle(self) -> Circle? {
  match self {
    :inside(arc) => Circle { ..arc.circle, radius: -arc.circle.radius }
    :outside(arc) => arc.circle
    :tip(at) => Circle { centre: at, radius: 0.0 }
    :jamb(_) | :axis => none
  }
}

// The unknown is a vector (x, y, r), where x and y are measured from the centre of a base circle.
// A plane holds those with `normal.dot(unknown) == distance`.
data Plane { normal: vectors.Vec3<F64>, distance: F64 }

// Returns the linear condition that a circle which touches `base` must meet to touch `edge` too.
fn condition(edge: Edge, base: Circle, is_centred: Bool) -> Plane {
  if edge.signed_circle() is some(other) {
    apart = other.centre - base.centre
    squares = (other.radius - base.radius) * (other.radius + base.radius)
    return Plane {
      normal: vec3(apart.x, apart.y, other.radius - base.radius),
      distance: (apart.length_squared() - squares) / 2.0,
    }
  }

  if edge is :jamb(x) {
    return Plane { normal: vec3(1.0, 0.0, 1.0), distance: x - base.centre.x }
  }

  Plane { normal: vec3(1.0, 0.0, if is_centred { 0.0 } else { -1.0 }), distance: -base.centre.x }
}

// Two planes meet in a line, and touching the base circle is a quadratic along it. If there's no
// solution, the answers aren't finite.
fn intersect(base: Circle, first: Plane, second: Plane) -> List<Circle> {
  along = first.normal.cross(second.normal)
  start = (
    second.normal.cross(along) * first.distance + along.cross(first.normal) * second.distance
  ) * (1.0 / along.length_squared())
  reach = start.z + base.radius
  a = along.xy().length_squared() - along.z * along.z
  half_b = start.xy().dot(along.xy()) - reach * along.z
  c = start.xy().length_squared() - reach * reach

  // This form of the roots doesn't cancel, and still works when `a` is 0.
  q = -(half_b + (half_b * half_b - a * c).sqrt().copysign(half_b))
  [q / a, c / q].map(root => {
    found = start + along * root
    Circle { centre: base.centre + found.xy(), radius: found.z }
  })
}

// The answers treat each arc as a whole circle, and may be meaningless, so they need checking.
pub fn propose(edges: [Edge; 3], is_centred: Bool) -> List<Circle> {
  // Measuring from the smallest circle loses the fewest digits.
  at = edges.find_min_by(edge => edge.signed_circle()?.radius.abs() else F64.infinity())
    else panic("there are three edges")
  base = edges[at].signed_circle() else panic("only the jamb and the axis are straight")
  first = condition(edges[(at + 1) % 3], base, is_centred)
  second = condition(edges[(at + 2) % 3], base, is_centred)
  intersect(base, first, second).map(circle => {
    // A centred circle is known by its x being exactly 0, so it mustn't keep a rounding error.
    if is_centred { Circle { ..circle, centre: point(0.0, circle.centre.y) } } else { circle }
  })
}

// Returns the circles that touch all three edges.
pub fn circles_touching(edges: [Edge; 3]) -> List<Circle> {
  claim every circle in result {
    circle.radius > 0.0 and every edge in edges { touches(circle, edge) }
  }

  var proposed = propose(edges, is_centred: false)
  if edges.any(edge => edge is :axis) { proposed += propose(edges, is_centred: true) }
  proposed.filter(circle => circle.radius > 0.0 and edges.all(edge => touches(circle, edge)))
}
