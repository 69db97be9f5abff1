// What a window is made of: outlines, each with a bar of stone along it and glass inside.
import ./foil { Foil, disc_under_head }
import ./geometry { Arch, Point, point }
import ./least_bar { LeastBar }

// The centre line of a bar. Every outline is symmetric about its own y axis.
pub type Outline =
  | arch(Arch)
  | circle(F64)
  | foil(Foil)
  | cusped(Arch)  // A light with a three-lobed head, which fits inside this arch.

// The size of the pane that's left inside a bar of this thickness: the largest disc that it holds.
// Each lobe of a foil counts as a pane, and a cusped light counts as one.
pub fn Outline.pane_size(self, bar: F64) -> F64 {
  match self {
    :arch(arch) => if arch.half_width > bar / 2.0 {
      arch.inset(bar / 2.0).largest_disc()
    } else {
      0.0
    }
    :circle(radius) => 2.0 * radius - bar
    :foil(foil) => 2.0 * foil.lobe_radius() - bar
    :cusped(arch) => disc_under_head(arch, bar)
  }
}

// The radius of the circle or the arcs that the outline follows or fits inside.
pub fn Outline.radius(self) -> F64 {
  match self {
    :arch(arch) | :cusped(arch) => arch.radius()
    :circle(radius) => radius
    :foil(foil) => foil.radius
  }
}

// Where an outline's origin is, and the unit vector that its y axis points along.
pub data Place { at: Point, up: Point }

pub const origin = Place { at: point(0.0, 0.0), up: point(0.0, 1.0) }

// Converts a point from the outline's own coordinates.
pub fn Place.locate(self, local: Point) -> Point {
  @at + point(@up.y, -@up.x) * local.x + @up * local.y
}

// Converts a direction to the outline's own coordinates.
pub fn Place.local_direction(self, toward: Point) -> Point {
  point(toward.cross(@up), toward.dot(@up))
}

// The place's mirror image in x = 0.
pub fn Place.mirrored(self) -> Place {
  Place { at: point(-@at.x, @at.y), up: point(-@up.x, @up.y) }
}

// Carries the place along with the origin, as that moves to `place`.
pub fn Place.moved(self, place: Place) -> Place {
  turn = Place { ..place, at: point(0.0, 0.0) }
  Place { at: place.locate(@at), up: turn.locate(@up) }
}

pub type Role =
  | opening  // It holds a main pane, or the next level of tracery.
  | rim      // It runs around a subdivided opening, and its glass shows between the parts.

pub data Piece {
  outline: Outline,
  role: Role = :opening,
  place: Place = origin,
  level: Size,  // 0 is the frame, and each subdivision adds one.
  bar: F64,
}

// The piece's mirror image in x = 0. An outline is symmetric, so only its place changes.
pub fn Piece.mirrored(self) -> Piece { Piece { ..self, place: @place.mirrored() } }

pub fn Piece.raised(self, height: F64) -> Piece {
  Piece { ..self, place: Place { ..@place, at: point(@place.at.x, @place.at.y + height) } }
}

// The piece's mirror image in y = 0.
pub fn Piece.inverted(self) -> Piece {
  Piece {
    ..self,
    place: Place { at: point(@place.at.x, -@place.at.y), up: point(@place.up.x, -@place.up.y) },
  }
}

// Carries the piece along with the origin, as that moves to `place`.
pub fn Piece.moved(self, place: Place) -> Piece { Piece { ..self, place: @place.moved(place) } }

// The pieces are placed relative to the opening's origin. Their order is that of a `Nest`.
pub data Window { opening: Arch, pieces: List<Piece>, least_bar: LeastBar }

// The piece that goes around all the others.
pub fn Window.frame(self) -> read Piece { @pieces[0] }

expect Place { at: point(5.0, 1.0), up: point(1.0, 0.0) }.locate(point(1.0, 2.0)) == point(7.0, 0.0)
