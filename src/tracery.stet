// Designs a window, by subdividing its openings until the bars leave no room for more.
import ./division { Sizes, Spot, taper }
import ./geometry { Arch, Point }
import ./piece { Outline, Piece, Window }
import ./style { Style }

// The opening inside a bar, or none if it's a shape that's never subdivided.
fn opening_inside(outline: Outline, bar: F64) -> Outline? {
  match outline {
    :arch(arch) => :arch(arch.inset(bar / 2.0))
    :circle(radius) => :circle(radius - bar / 2.0)
    :foil(_) | :cusped(_) => none
  }
}

spec fn are_opposite(a: F64, b: F64) -> Bool {
  identical(a, -b) or identical(b, -a) or (a == 0.0 and b == 0.0)
}

spec fn are_mirrored(a: Point, b: Point) -> Bool { are_opposite(a.x, b.x) and identical(a.y, b.y) }

// Twins are mirror images: they stand at mirrored points, and lean opposite ways. The same outline
// includes the same number of lobes.
spec fn are_twins(a: Piece, b: Piece) -> Bool {
  identical((a.outline, a.role, a.level, a.bar), (b.outline, b.role, b.level, b.bar))
    and are_mirrored(a.place.at, b.place.at)
    and are_mirrored(a.place.up, b.place.up)
}

// Every piece has a twin across x = 0. One that's on that line is its own twin.
spec fn is_symmetric(pieces: [Piece]) -> Bool {
  every piece in pieces {
    any other in pieces { are_twins(piece, other) }
  }
}

// The frame is left out, since its size is given, and so are rims, which hold no main pane.
spec fn has_useful_panes(pieces: [Piece], min_pane: F64) -> Bool {
  every piece in pieces {
    if piece.level > 0 and piece.role is :opening { piece.outline.pane_size(piece.bar) >= min_pane }
  }
}

// Puts a part's pieces at its spot. The left half of everything is made here, by reflection.
fn put(pieces: [Piece], spot: Spot) -> List<Piece> {
  claim if is_symmetric(pieces) { is_symmetric(result) }

  match spot {
    :centred(height) => pieces.map(piece => piece.raised(height))
    :hanging(height) => pieces.map(piece => piece.inverted().raised(height))
    :paired(place) => {
      right = pieces.map(piece => piece.moved(place))
      right + right.map(piece => piece.mirrored())
    }
  }
}

// Returns all the tracery in an opening. `level` and `sizes` are those of its thickest bars.
fn subdivide(opening: Outline, level: Size, sizes: Sizes, style: Style) -> List<Piece> {
  claim is_symmetric(result)
  claim has_useful_panes(result, sizes.min_pane)

  parts = division.divide(opening, style.motif(level), sizes) else return []
  var pieces: List<Piece> = [Piece { outline: opening, role: :rim, level, bar: sizes.bar }]
  for part in parts {
    invariant is_symmetric(pieces)
    invariant has_useful_panes(pieces, sizes.min_pane)

    var contents: List<Piece> = [Piece { outline: part.outline, level, bar: sizes.bar }]
    if opening_inside(part.outline, sizes.bar) is some(inner) {
      contents += subdivide(inner, level + 1, sizes.finer(), style)
    }

    pieces += put(contents, part.spot)
  }

  pieces
}

// `sizes` has the thickness of the main bars. The frame is a level above them, and stands outside
// the opening.
pub fn design(opening: Arch, sizes: Sizes, style: Style) -> Window {
  claim is_symmetric(result.pieces)
  claim has_useful_panes(result.pieces, sizes.min_pane)

  frame_bar = sizes.bar / taper
  frame = Piece { outline: :arch(opening.inset(-frame_bar / 2.0)), level: 0, bar: frame_bar }
  Window { opening, pieces: [frame] + subdivide(:arch(opening), 1, sizes, style) }
}
