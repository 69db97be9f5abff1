// The scraps of glass between the lights and circles of one opening.
//
// The edges of the bars are cut wherever they cross. The stretches that no other bar covers are the
// sides of the scraps, and are joined end to end. Only the right half is traced, with the axis as
// one more edge.
import math { pi }
import ./division { Part }
import ./geometry { Arc, Arch, Circle, Point, angle_of, direction, point }
import ./patch { Disc, Patch, Placed, Side, with_left_half }
import ./piece { Outline, origin }
import ./scrap
import ./tangent { Edge }

// As shares of the opening's radius, these are how deep in a bar a point has to be to count as
// covered, and the shortest side. Both are well above rounding errors, and below the thinnest bar.
const least_depth = 1e-14
const shortest_side = 1e-12

// The centre line of a bar.
type Bar = arch(Arch, at: Point) | circle(Circle)

fn bar_along(outline: Outline, at: Point) -> Bar {
  match outline {
    :arch(arch) => :arch(arch, at)
    :circle(radius) => :circle(Circle { centre: at, radius })
    :foil(_) | :cusped(_) => panic("a leaf shape is alone in its opening")
  }
}

fn Bar.distance_outside(self, target: Point) -> F64 {
  match self {
    :arch(arch, at) => arch.distance_outside(target - at)
    :circle(circle) => (target - circle.centre).length() - circle.radius
  }
}

// A light's legs are left out, since the bars beside them cover their edges.
fn Bar.outer_edges(self, half_bar: F64) -> List<Side> {
  match self {
    :arch(arch, at) => arch.arcs_outside(at, half_bar).map(arc => Side.outside(arc))
    :circle(circle) => [:outside(Arc { circle: circle.inset(-half_bar), start: pi })]
  }
}

// The bars in the middle and the right half of an opening, which are all equally thick.
type Stonework { rim: Bar, parts: List<Bar>, half_bar: F64, radius: F64 }

// The distance from a point in the right half to the stone. It's negative where there's no scrap.
fn Stonework.room(self, target: Point) -> F64 {
  var nearest = -@rim.distance_outside(target)
  for part in @parts { nearest = min(nearest, part.distance_outside(target)) }
  nearest - @half_bar
}

fn Stonework.is_covered(self, target: Point) -> Bool {
  min(target.x, @room(target)) < -least_depth * @radius
}

fn Stonework.edges(self) -> List<Side> {
  var edges: List<Side> = [:line(point(0.0, @radius), point(0.0, -@radius))]
  match @rim {
    :arch(arch, at) => {
      inner = arch.inset(@half_bar)
      edges.push(:line(point(inner.half_width, -@radius), point(inner.half_width, 0.0)))
      edges.push(:inside(inner.right_arc(at)))
    }
    :circle(circle) => edges.push(:inside(Arc { circle: circle.inset(@half_bar), start: pi }))
  }

  edges + @parts.flat_map(part => part.outer_edges(@half_bar))
}

// Where the whole circles or lines of two edges cross. Every line here is upright.
fn crossings(edge: Side, other: Side) -> [Point; 2]? {
  match (edge, other) {
    (:line(_, _), :line(_, _)) => none
    (:line(on_line, _), :inside(arc) | :outside(arc))
        | (:inside(arc) | :outside(arc), :line(on_line, _)) => {
      Circle { centre, radius } = arc.circle
      across = (on_line.x - centre.x).abs()
      if across >= radius { return none }
      rise = ((radius - across) * (radius + across)).sqrt()
      [point(on_line.x, centre.y - rise), point(on_line.x, centre.y + rise)]
    }
    (:inside(arc) | :outside(arc), :inside(across) | :outside(across)) => {
      spread = try arc.circle.crossing_angle(across.circle)
      middle = angle_of(across.circle.centre - arc.circle.centre)
      [arc.at(middle - spread), arc.at(middle + spread)]
    }
  }
}

// Returns the stretches of the edge that border on glass.
fn Stonework.exposed(self, edge: Side, edges: [Side]) -> List<Side> {
  var cuts: List<F64> = [0.0, 1.0]
  for other in edges {
    points = crossings(edge, other) else continue
    cuts += points.map(at => edge.share_at(at)).filter(share => 0.0 < share < 1.0)
  }

  cuts.sort_by(share => share)
  var stretches = List<Side>(), first = 0.0
  for at in 1..cuts.size {
    if @is_covered(edge.at((cuts[at - 1] + cuts[at]) / 2.0)) {
      stretches.push(edge.between(first, cuts[at - 1]))
      first = cuts[at]
    }
  }

  stretches.push(edge.between(first, 1.0))
  stretches.filter(side => side.length() > shortest_side * @radius)
}

// Follows each side with the one that begins nearest to its end, until that's the first again.
fn join_into_loops(sides: [Side]) -> List<List<Side>> {
  var loops = List<List<Side>>(), waiting = sides.map(side => (side.at(0.0), side))
  while waiting.pop() is some((start, first)) {
    var joined: List<Side> = [first], end = first.at(1.0)
    while waiting.find_min_by(((from, _)) => (from - end).length_squared()) is some(nearest)
        and (waiting[nearest].0 - end).length() < (start - end).length() {
      next = waiting.swap_remove(nearest).1
      joined.push(next)
      end = next.at(1.0)
    }

    loops.push(joined)
  }

  loops
}

// The side, as something that a disc may rest against.
fn support_along(side: Side) -> Edge {
  match side {
    :line(from, _) => if from.x == 0.0 { :axis } else { :jamb(from.x) }
    :inside(arc) => :inside(arc)
    :outside(arc) => :outside(arc)
  }
}

// The largest disc in a scrap touches three of its sides, or two and their mirror images.
fn proposed_centres(sides: [Side]) -> List<Point> {
  edges = sides.map(support_along)
  var circles = List<Circle>()
  for i in 0..edges.size {
    for j in i + 1..edges.size {
      for k in j + 1..edges.size {
        three = [edges[i], edges[j], edges[k]]
        circles += tangent.propose(three, is_centred: three.any(edge => edge is :axis))
      }
    }
  }

  circles
    .filter(circle => circle.radius > 0.0 and circle.centre.x >= 0.0)
    .map(circle => circle.centre)
}

// Returns none for a loop that's only a rounding error, where bars just cover a scrap.
fn Stonework.largest_disc(self, sides: [Side]) -> Disc? {
  discs = proposed_centres(sides).filter_map(centre => {
    room = @room(centre)

    // A centre that's in another scrap has a whole bar between it and these sides.
    is_here = sides.any(
      side => not (support_along(side) is :axis) and side.distance(centre) < room + @half_bar
    )
    if room > 0.0 and is_here { Disc { centre, diameter: 2.0 * room } } else { none }
  })

  discs.max_by(disc => disc.diameter)
}

fn Stonework.scrap(self, sides: [Side]) -> Placed? {
  disc = try @largest_disc(sides)
  on_axis = sides.find_where(side => support_along(side) is :axis)
    else return Patch { sides, disc }.placed(:paired(origin))

  right = sides[on_axis + 1..] + sides[..on_axis]
  Patch { sides: with_left_half(right), disc }.placed(:centred(0.0))
}

// Returns the scraps that bars of this thickness leave between an opening's lights and circles.
pub fn between(opening: Outline, parts: [Part], bar: F64) -> List<Placed> {
  stonework = Stonework {
    rim: bar_along(opening, origin.at),
    parts: parts.map(part => bar_along(part.outline, part.spot.place().at)),
    half_bar: scrap.half_of(bar, opening.radius()),
    radius: opening.radius(),
  }

  edges = stonework.edges()
  sides = edges.flat_map(edge => stonework.exposed(edge, edges))
  join_into_loops(sides).filter_map(joined => stonework.scrap(joined))
}
