// Checks every circle of a finished window, where it finally stands.
//
// The solver sees only one gap in half of an opening, and a rose's hub and petals aren't solved for
// at all. This shares no geometry with either, so that a slip there isn't repeated here.
import ./geometry { Arch, Circle, Point, point }
import ./piece { Piece }

// Lengths count as equal if they differ by no more than this share of the opening's radius.
const tolerance = 1e-8

// Contacts that are closer than this share of the circle's radius are one contact.
const least_spread = 1e-4

// A subdivided opening, with the parts that are directly in it.
data Division { rim: Piece, parts: List<Piece> }

spec fn is_part(piece: Piece) -> Bool { piece.level > 0 and piece.role is :opening }

// Each part belongs to the latest rim of its level.
fn divisions_of(pieces: [Piece]) -> List<Division> {
  claim every piece in pieces {
    if is_part(piece) {
      any division in result {
        any part in division.parts { identical(part, piece) }
      }
    }
  }

  var divisions = List<Division>(), latest = Map<Size, Size>()
  for piece in pieces {
    if piece.role is :rim {
      latest[piece.level] = divisions.size
      divisions.push(Division { rim: piece, parts: [] })
    } else if piece.level > 0 {
      at = latest.get(piece.level) else panic("a part comes after its rim")
      divisions[at].parts.push(piece)
    }
  }

  divisions
}

// The point of a circle that's nearest to `target`.
fn nearest_on_circle(circle: Circle, target: Point) -> Point {
  circle.centre + ((target - circle.centre).normalize() else point(0.0, 1.0)) * circle.radius
}

// The point of an arch's right leg or arc that's nearest to `target`, in the arch's coordinates.
fn nearest_on_right(arch: Arch, target: Point) -> Point {
  if target.y <= 0.0 { return point(arch.half_width, target.y) }
  circle = Circle { centre: point(-arch.offset, 0.0), radius: arch.radius() }
  nearest = nearest_on_circle(circle, target)
  if nearest.x >= 0.0 { nearest } else { point(0.0, arch.rise()) }
}

// The points of a piece's outline that a circle around `target` could touch. An arch has one on
// each side, and is always upright.
fn nearest_points(piece: Piece, target: Point) -> [Point; 2] {
  match piece.outline {
    :circle(radius) => [nearest_on_circle(Circle { centre: piece.place.at, radius }, target); 2]
    :arch(arch) => {
      local = target - piece.place.at
      left = nearest_on_right(arch, point(-local.x, local.y))
      [piece.place.at + nearest_on_right(arch, local), piece.place.at + point(-left.x, left.y)]
    }
    :foil(_) | :cusped(_) => panic("a leaf shape is alone in its opening")
  }
}

fn encloses(piece: Piece, target: Point) -> Bool {
  local = target - piece.place.at
  match piece.outline {
    :circle(radius) => local.length() < radius
    :arch(arch) => point(local.x.abs() + arch.offset, max(local.y, 0.0)).length() < arch.radius()
    :foil(_) | :cusped(_) => panic("a leaf shape is alone in its opening")
  }
}

// A quick way to pass over most pairs of circles.
fn is_far(circle: Circle, piece: Piece, slack: F64) -> Bool {
  :circle(radius) = piece.outline else return false
  reach = circle.radius + radius + slack
  (circle.centre - piece.place.at).length_squared() > reach * reach
}

fn Division.slack(self) -> F64 {
  tolerance * match @rim.outline {
    :circle(radius) => radius
    :arch(arch) => arch.radius()
    :foil(_) | :cusped(_) => panic("a leaf shape is never subdivided")
  }
}

// Whether the circle is on the axis of an arch, and is held at both its top and its bottom.
fn Division.is_wedged(self, circle: Circle, contacts: [Point]) -> Bool {
  @rim.outline is :arch(_)
    and (circle.centre.x - @rim.place.at.x).abs() <= @slack()
    and [-circle.radius, circle.radius].all(height => {
      end = circle.centre + point(0.0, height)
      contacts.any(contact => (contact - end).length() <= least_spread * circle.radius)
    })
}

// Whether the part at `at`, if it's a circle, lies inside the rim and outside the other parts,
// crosses none of them, and either touches them at three different points or is wedged.
fn Division.is_seated(self, at: Size) -> Bool {
  :circle(radius) = @parts[at].outline else return true
  circle = Circle { centre: @parts[at].place.at, radius }
  if not encloses(@rim, circle.centre) { return false }

  slack = @slack()
  var neighbours: List<Piece> = [@rim]
  for index, part in @parts {
    if index == at or is_far(circle, part, slack) { continue }
    if encloses(part, circle.centre) { return false }
    neighbours.push(part)
  }

  var contacts = List<Point>()
  for neighbour in neighbours {
    for nearest in nearest_points(neighbour, circle.centre) {
      space = (nearest - circle.centre).length() - radius
      if not (space >= -slack) { return false }
      is_new = contacts.all(known => (known - nearest).length() > least_spread * radius)
      if space <= slack and is_new { contacts.push(nearest) }
    }
  }

  contacts.size >= 3 or @is_wedged(circle, contacts)
}

// Whether every circle is held by its supports, and crosses nothing in the opening that it's in.
pub fn are_circles_seated(pieces: [Piece]) -> Bool {
  for division in divisions_of(pieces) {
    for at in 0..division.parts.size {
      if not division.is_seated(at) { return false }
    }
  }

  true
}
