// Reads which openings lie in which, from the order of a window's pieces.
import ./piece { Piece, Window }

// An opening and all the tracery in it. Its own piece is first. If it's subdivided, its rim comes
// next, and then the nest of each of its parts, as `subdivide` lists them.
pub type Nest { pieces: [Piece] }

const opening_at = 0
const rim_at = 1
const first_part_at = 2

// The whole window, whose opening is the frame.
pub fn Nest.new(window: Window) -> Nest { Nest { pieces: window.pieces } }

pub fn Nest.opening(self) -> read Piece { @pieces[opening_at] }

pub fn Nest.rim(self) -> read Piece? { @pieces.get(rim_at) }

pub fn Nest.is_subdivided(self) -> Bool { @rim() is not none }

// The parts that are directly in the opening. Each is at the rim's level, and all that's in it is
// deeper.
pub fn Nest.parts(self) -> List<Nest> {
  rim = @rim() else return []
  var parts = List<Nest>(), start = first_part_at
  for end in first_part_at + 1..=@pieces.size {
    if end == @pieces.size or @pieces[end].level == rim.level {
      parts.push(Nest { pieces: @pieces[start..end] })
      start = end
    }
  }

  parts
}

// The opening, and its rim and its first part if it's subdivided.
pub fn Nest.through_first_part(self) -> [Piece] { @pieces.first_items(first_part_at + 1) }
