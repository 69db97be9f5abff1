// What a window is made of: outlines, each with a bar of stone along it and glass inside.
import ./geometry { Arch, Point, point }

// The centre line of a bar. Every outline is symmetric about its own y axis.
pub type Outline = arch(Arch)

// Where an outline's origin is, and the unit vector that its y axis points along.
pub data Place { at: Point, up: Point }

pub const origin = Place { at: point(0.0, 0.0), up: point(0.0, 1.0) }

// Converts a point from the outline's own coordinates.
pub fn Place.locate(self, local: Point) -> Point {
  @at + point(@up.y, -@up.x) * local.x + @up * local.y
}

pub data Piece {
  outline: Outline,
  place: Place = origin,
  level: Size,  // 0 is the frame, and each subdivision adds one.
  bar: F64,
}

// The pieces are placed relative to the opening's origin. Each comes after the one that it's in.
pub data Window { opening: Arch, pieces: List<Piece> }

// The piece that goes around all the others.
pub fn Window.frame(self) -> read Piece { @pieces[0] }

expect Place { at: point(5.0, 1.0), up: point(1.0, 0.0) }.locate(point(1.0, 2.0)) == point(7.0, 0.0)
