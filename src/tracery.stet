// Designs a window.
import ./geometry { Arch }
import ./piece { Piece, Window }

// Each level's bars are this share of the thickness of those a level up.
const taper = 0.6

// `bar` is the thickness of the main bars. The frame is a level above them, and stands outside the
// opening.
pub fn design(opening: Arch, bar: F64) -> Window {
  frame_bar = bar / taper
  frame = Piece { outline: :arch(opening.inset(-frame_bar / 2.0)), level: 0, bar: frame_bar }
  Window { opening, pieces: [frame] }
}
