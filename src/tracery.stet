// Designs a window, by subdividing its openings until the bars leave no room for more.
import ./allowance { least_reaching }
import ./division { Sizes, Spot, taper }
import ./geometry { Arch, Point }
import ./inspection { are_circles_seated }
import ./piece { Outline, Piece, Window }
import ./style { Style }

// The opening inside a bar, or none if it's a shape that's never subdivided.
fn opening_inside(outline: Outline, bar: F64) -> Outline? {
  match outline {
    :arch(arch) => :arch(arch.inset(bar / 2.0))
    :circle(radius) => :circle(radius - bar / 2.0)
    :foil(_) | :cusped(_) => none
  }
}

spec fn are_opposite(a: F64, b: F64) -> Bool {
  identical(a, -b) or identical(b, -a) or (a == 0.0 and b == 0.0)
}

spec fn are_mirrored(a: Point, b: Point) -> Bool { are_opposite(a.x, b.x) and identical(a.y, b.y) }

// Twins are mirror images: they stand at mirrored points, and lean opposite ways. The same outline
// includes the same number of lobes.
spec fn are_twins(a: Piece, b: Piece) -> Bool {
  identical((a.outline, a.role, a.level, a.bar), (b.outline, b.role, b.level, b.bar))
    and are_mirrored(a.place.at, b.place.at)
    and are_mirrored(a.place.up, b.place.up)
}

// Every piece has a twin across x = 0. One that's on that line is its own twin.
spec fn is_symmetric(pieces: [Piece]) -> Bool {
  every piece in pieces {
    any other in pieces { are_twins(piece, other) }
  }
}

// The frame is left out, since its size is given, and so are rims, which hold no main pane.
spec fn has_useful_panes(pieces: [Piece], min_pane: F64) -> Bool {
  every piece in pieces {
    if piece.level > 0 and piece.role is :opening { piece.outline.pane_size(piece.bar) >= min_pane }
  }
}

// A deeper level has thinner bars, and the bars of one level are all alike.
spec fn has_thinner_bars_at_each_level(pieces: [Piece]) -> Bool {
  every a in pieces {
    every b in pieces {
      (if a.level < b.level { a.bar > b.bar }) and if a.level == b.level { a.bar == b.bar }
    }
  }
}

spec fn has_no_bar_under(pieces: [Piece], min_bar: F64) -> Bool {
  every piece in pieces { piece.bar >= least_reaching(min_bar) }
}

// The frame's thickness follows from the main bars' alone, so `min_bar` never changes it.
spec fn has_frame_a_level_above(pieces: [Piece], main_bar: F64) -> Bool {
  every piece in pieces {
    if piece.level == 0 { piece.bar == main_bar / taper }
  }
}

// Whether `bar` is what's left of `thickest` after it has tapered for this many levels. One that
// would be thinner than `min_bar` is that thick, and no level follows it.
spec fn is_tapered(bar: F64, thickest: F64, min_bar: F64, levels: Int) -> Bool {
  claim if result { 1e-50 <= bar <= thickest }
  claim if result and levels > 0 { bar < thickest and bar >= least_reaching(min_bar) }

  1e-50 <= thickest <= 1e50
    and if levels <= 0 {
      bar == thickest
    } else if thickest * taper >= least_reaching(min_bar) {
      is_tapered(bar, thickest * taper, min_bar, levels - 1)
    } else {
      levels == 1 and bar == min_bar and 1e-50 <= bar < thickest
    }
}

// The main bars, at level 1, are `sizes.bar` thick, and each further level has tapered once more.
spec fn has_tapered_bars(pieces: [Piece], sizes: Sizes) -> Bool {
  every piece in pieces {
    if piece.level > 0 {
      is_tapered(piece.bar, sizes.bar, sizes.min_bar, piece.level - 1)
    }
  }
}

// `sizes` are those of `level`, and no piece is above that.
spec fn tapers_from(pieces: [Piece], level: Int, sizes: Sizes) -> Bool {
  every piece in pieces {
    piece.level >= level and is_tapered(piece.bar, sizes.bar, sizes.min_bar, piece.level - level)
  }
}

proof fn deeper_is_thinner(
  a: F64,
  b: F64,
  thickest: F64,
  min_bar: F64,
  a_levels: Int,
  b_levels: Int,
) {
  about is_tapered(a, thickest, min_bar, a_levels), is_tapered(b, thickest, min_bar, b_levels)

  require 0 <= a_levels <= b_levels
  require is_tapered(a, thickest, min_bar, a_levels), is_tapered(b, thickest, min_bar, b_levels)

  claim if a_levels == b_levels { a == b } else { a > b }

  if a_levels > 0 and thickest * taper >= least_reaching(min_bar) {
    deeper_is_thinner(a, b, thickest * taper, min_bar, a_levels - 1, b_levels - 1)
  }
}

proof fn tapers_one_more(pieces: [Piece], level: Int, sizes: Sizes, finer: Sizes) {
  require sizes.finer() is some(next) and identical(next, finer)
  require tapers_from(pieces, level + 1, finer)

  claim tapers_from(pieces, level, sizes)
}

// Puts a part's pieces at its spot. The left half of everything is made here, by reflection.
fn put(pieces: [Piece], spot: Spot) -> List<Piece> {
  claim if is_symmetric(pieces) { is_symmetric(result) }

  match spot {
    :centred(height) => pieces.map(piece => piece.raised(height))
    :hanging(height) => pieces.map(piece => piece.inverted().raised(height))
    :paired(place) => {
      right = pieces.map(piece => piece.moved(place))
      right + right.map(piece => piece.mirrored())
    }
  }
}

// Returns all the tracery in an opening, in the order that a `Nest` reads. `level` and `sizes` are
// those of its thickest bars.
fn subdivide(opening: Outline, level: Size, sizes: Sizes, style: Style) -> List<Piece> {
  claim is_symmetric(result)
  claim has_useful_panes(result, sizes.min_pane)
  claim tapers_from(result, level, sizes)

  parts = division.divide(opening, style.motif(level), sizes) else return []
  var pieces: List<Piece> = [Piece { outline: opening, role: :rim, level, bar: sizes.bar }]
  for part in parts {
    invariant is_symmetric(pieces)
    invariant has_useful_panes(pieces, sizes.min_pane)
    invariant tapers_from(pieces, level, sizes)

    var contents: List<Piece> = [Piece { outline: part.outline, level, bar: sizes.bar }]
    if opening_inside(part.outline, sizes.bar) is some(inner) and sizes.finer() is some(finer) {
      nested = subdivide(inner, level + 1, finer, style)
      proof tapers_one_more(nested, level, sizes, finer)
      contents += nested
    }

    pieces += put(contents, part.spot)
  }

  pieces
}

// `sizes` has the thickness of the main bars. The frame is a level above them, and stands outside
// the opening.
pub fn design(opening: Arch, sizes: Sizes, style: Style) -> Window {
  require sizes.bar >= least_reaching(sizes.min_bar)

  claim are_circles_seated(result.pieces)
  claim is_symmetric(result.pieces)
  claim has_useful_panes(result.pieces, sizes.min_pane)
  claim has_thinner_bars_at_each_level(result.pieces)
  claim has_no_bar_under(result.pieces, sizes.min_bar)
  claim has_frame_a_level_above(result.pieces, sizes.bar)
  claim has_tapered_bars(result.pieces, sizes)

  frame_bar = sizes.frame_bar()
  frame = Piece { outline: :arch(opening.inset(-frame_bar / 2.0)), level: 0, bar: frame_bar }
  pieces: List<Piece> = [frame] + subdivide(:arch(opening), 1, sizes, style)
  if not are_circles_seated(pieces) { panic("a circle is loose, or crosses an arc") }
  Window { opening, pieces, least_bar: sizes.least_bar(pieces) }
}
