// Fills the gaps between bars with tangent circles, largest first.
//
// A gap is the list of edges around it, counterclockwise. A circle that touches three of them
// splits it into three smaller gaps, which are filled in the same way.
import ./geometry { Arc, Circle }
import ./tangent { Edge, circles_touching, stays_clear, touches }

// A circle, and the positions in its gap of the three edges that support it.
data Seat { circle: Circle, supports: [Size; 3] }

// Contacts that are less than this many radians apart are one contact. That happens where a jamb
// runs into its arc, and where rounding turns a straight jamb into an enormous circle.
const least_spread = 1e-3

// Whether the circle is held at three different points, in counterclockwise order. Three edges can
// also hold a circle on their far side, but it meets them in clockwise order.
fn is_seated(circle: Circle, edges: [Edge; 3]) -> Bool {
  (a, b, c) = (edges[0].contact(circle), edges[1].contact(circle), edges[2].contact(circle))
  [b - a, c - b, a - c].all(side => side.length() > least_spread) and (b - a).cross(c - a) > 0.0
}

// The axis only stands for the mirror images of a centred circle's other contacts. If those are on
// the axis too, as between two centred circles, it's held at just its top and its bottom.
fn Seat.is_wedged(self, gap: [Edge]) -> Bool {
  @circle.centre.x == 0.0 and @supports.all(at => gap[at].contact(@circle).x <= least_spread)
}

fn Seat.is_on_tip(self, gap: [Edge]) -> Bool { @supports.any(at => gap[at] is :tip(_)) }

spec fn is_supported(seat: Seat, gap: [Edge]) -> Bool {
  every at in seat.supports { at < gap.size and touches(seat.circle, gap[at]) }
}

// Returns the circles that three of the gap's edges hold. They may cross its other edges.
fn seats_in(gap: [Edge]) -> List<Seat> {
  claim every seat in result { is_supported(seat, gap) }

  var seats = List<Seat>()
  for i in 0..gap.size {
    for j in i + 1..gap.size {
      for k in j + 1..gap.size {
        edges = [gap[i], gap[j], gap[k]]
        for circle in circles_touching(edges) {
          if is_seated(circle, edges) { seats.push(Seat { circle, supports: [i, j, k] }) }
        }
      }
    }
  }

  seats
}

// Returns the seat to fill next. That's the largest, except that a circle is only balanced on a
// light's tip when there's no room for one that rests on smooth edges, and only wedged when there's
// no room for any other.
fn best_seat(gap: [Edge], is_large_enough: fn(F64) -> Bool) -> Seat? {
  claim if result is some(seat) {
    is_supported(seat, gap) and every edge in gap { stays_clear(seat.circle, edge) }
  }

  seats_in(gap)
    .filter(seat => is_large_enough(seat.circle.radius))
    .filter(seat => gap.all(edge => stays_clear(seat.circle, edge)))
    .max_by(seat => (not seat.is_wedged(gap), not seat.is_on_tip(gap), seat.circle.radius))
}

fn gaps_around(seat: Seat, gap: [Edge]) -> [List<Edge>; 3] {
  [i, j, k] = seat.supports
  rim: List<Edge> = [:outside(Arc { circle: seat.circle })]
  [rim + gap[i..=j], rim + gap[j..=k], rim + gap[k..] + gap[..=i]]
}

// Returns the circles that fill the gap, down to those that `is_large_enough` refuses.
pub fn fill(gap: [Edge], is_large_enough: fn(F64) -> Bool) -> List<Circle> {
  var circles = List<Circle>(), waiting: List<List<Edge>> = [gap]
  while waiting.pop() is some(edges) {
    if best_seat(edges, is_large_enough) is some(seat) {
      circles.push(seat.circle)
      waiting.extend(gaps_around(seat, edges))
    }
  }

  circles
}
