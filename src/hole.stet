// Finds the holes to cut in a window, from the same pieces that its picture is drawn from.
import ./division { Part, Spot }
import ./geometry { Point, mirror }
import ./glass { Glass, glass_of }
import ./nest { Nest }
import ./pane
import ./patch { Patch, Placed, Side, mirror_image }
import ./piece { Piece, Place, Window }
import ./scrap
import ./spandrel

// The holes of an opening are listed for only one of each mirrored pair, so the other can't differ.
pub data Hole {
  patch: Frozen<Patch>,
  glass: Glass,
  place: Place,
  is_flipped: Bool = false,  // The patch is mirrored before it's placed.
  is_paired: Bool,           // Otherwise it's symmetric, and stands on the axis.
}

pub fn Hole.twin(self) -> Hole {
  Hole { ..self, place: @place.mirrored(), is_flipped: not @is_flipped }
}

// The hole's outline, before it's placed.
pub fn Hole.sides(self) -> List<Side> {
  if @is_flipped { mirror_image(@patch.sides) } else { @patch.sides }
}

// Converts a point from the patch's own coordinates.
pub fn Hole.locate(self, local: Point) -> Point {
  @place.locate(if @is_flipped { mirror(local) } else { local })
}

// How far the hole reaches from its place, along the unit vector `toward`.
pub fn Hole.reach(self, toward: Point) -> F64 {
  local = @place.local_direction(toward)
  @patch.reach(if @is_flipped { mirror(local) } else { local })
}

spec fn all_hold(holes: [Hole], cutter: F64) -> Bool {
  every hole in holes { hole.patch.disc.diameter >= cutter }
}

// The patches that hold a disc as wide as `cutter` become holes.
fn cut(patches: [Placed], glass: Glass, cutter: F64) -> List<Hole> {
  claim all_hold(result, cutter)
  claim every placed in patches {
    if placed.patch.disc.diameter >= cutter {
      any hole in result { identical(hole.patch, placed.patch) }
    }
  }

  patches.filter(placed => placed.patch.disc.diameter >= cutter).map(placed => {
    Hole {
      patch: placed.patch,
      glass,
      place: placed.spot.place(),
      is_paired: placed.spot is :paired(_),
    }
  })
}

fn cut_pane(piece: Piece, cutter: F64) -> List<Hole> {
  claim all_hold(result, cutter)
  claim if piece.outline.pane_size(piece.bar) >= cutter { result.size > 0 }

  cut(pane.patches_in(piece.outline, piece.bar), glass_of(piece), cutter)
}

fn cut_scraps(rim: Piece, parts: [Part], cutter: F64) -> List<Hole> {
  claim all_hold(result, cutter)

  scraps = match parts[0].outline {
    :foil(foil) => scrap.around_foil(foil, rim.bar)
    :cusped(arch) => scrap.around_head(arch, rim.bar)
    :arch(_) | :circle(_) => spandrel.between(rim.outline, parts, rim.bar)
  }

  cut(scraps, glass_of(rim), cutter)
}

// Where a part stands in its rim, or none if that's in the left half.
fn spot_in_rim(rim: Piece, part: Piece) -> Spot? {
  at = rim.place.local_direction(part.place.at - rim.place.at)
  up = rim.place.local_direction(part.place.up)

  // Rounding moves a centred part by far less than this, and a paired one is far further out.
  if at.x.abs() < 1e-7 * rim.outline.radius() {
    return if up.y > 0.0 { :centred(at.y) } else { :hanging(at.y) }
  }

  if at.x > 0.0 { :paired(Place { at, up }) } else { none }
}

// Puts a part's holes at its spot. Off the axis, each of them needs a twin across the new one.
fn put(holes: [Hole], spot: Spot) -> List<Hole> {
  :paired(place) =
    spot else return holes.map(hole => Hole { ..hole, place: hole.place.moved(spot.place()) })

  (holes + holes.filter(hole => hole.is_paired).map(hole => hole.twin())).map(hole => Hole {
    ..hole,
    place: hole.place.moved(place),
    is_paired: true,
  })
}

// The holes are in the coordinates of the nest's own opening.
fn holes_in(nest: Nest, cutter: F64) -> List<Hole> {
  claim all_hold(result, cutter)

  rim = nest.rim() else return cut_pane(nest.opening(), cutter)
  var holes = List<Hole>(), parts = List<Part>()
  for inner in nest.parts() {
    invariant all_hold(holes, cutter)

    spot = spot_in_rim(rim, inner.opening()) else continue
    parts.push(Part { outline: inner.opening().outline, spot })
    holes += put(holes_in(inner, cutter), spot)
  }

  holes + cut_scraps(rim, parts, cutter)
}

// Returns the holes that hold a disc as wide as `cutter`, which is in the window's own lengths.
pub fn holes_of(window: Window, cutter: F64) -> List<Hole> {
  claim all_hold(result, cutter)

  whole = Nest(window)
  if whole.is_subdivided() { return holes_in(whole, cutter) }

  // Measuring in from the frame's centre line would lose digits, if the frame dwarfs its opening.
  cut_pane(Piece { ..window.frame(), outline: :arch(window.opening), bar: 0.0 }, cutter)
}

// Whether the window has no hole. A subdivided one has main panes, which every cutter that's
// accepted fits, so its holes needn't be found twice.
pub fn stays_solid(window: Window, cutter: F64) -> Bool {
  not Nest(window).is_subdivided() and holes_of(window, cutter).is_empty()
}
