import ./division { Sizes }
import ./geometry { Arch, point }
import ./helpers { arch_of, equilateral }
import ./opening { Pointedness }
import ./style { Style }
import ./tracery

fn both_halves(holes: [Hole]) -> List<Hole> {
  holes + holes.filter(hole => hole.is_paired).map(hole => hole.twin())
}

// Where the pieces that hold main panes are. A foil counts once.
fn main_panes(window: Window) -> List<Piece> {
  var panes = List<Piece>()
  for at, piece in window.pieces {
    is_subdivided = window.pieces.get(at + 1) is some(next) and next.role is :rim
    if piece.role is :opening and not is_subdivided { panes.push(piece) }
  }

  panes
}

test "the widest cutter still cuts every main pane, where the picture has it" (
  style: Style,
  pointedness: Pointedness,
  legs: u8,
  bar: u8,
  pane: u8,
) {
  arch = arch_of(pointedness, legs)
  sizes = Sizes { bar: 0.01 + F64(bar) / 8.0, min_pane: 8.0 + F64(pane) / 4.0 }
  window = tracery.design(arch, sizes, style)
  holes = both_halves(holes_of(window, sizes.min_pane))
  for piece in main_panes(window) {
    expect holes.any(hole => {
      (hole.place.at - piece.place.at).length() < 1e-9
        and hole.glass == glass_of(piece)
        and hole.patch.disc.diameter >= piece.outline.pane_size(piece.bar) - 1e-9
    })
  }
}

test "an opening that isn't subdivided is one hole, if the cutter fits in it" {
  arch = Arch { half_width: 1e-6, offset: 0.0, legs: 3e-6 }
  window = tracery.design(arch, Sizes { bar: each(1e-6, 1e9), min_pane: 1.0 }, Style {})
  [hole] = holes_of(window, 2e-6) else panic("there's one hole")
  expect hole.reach(point(1.0, 0.0)) == 1e-6 and hole.reach(point(0.0, -1.0)) == 3e-6
  expect holes_of(window, 2.001e-6).is_empty()
}

test "a wider cutter leaves more of the scraps solid" {
  window = tracery.design(equilateral, Sizes { bar: 6.0, min_pane: 110.0 }, Style {})

  // Two lights and a circle have four scraps around them, and each light has two behind its cusps.
  (cutter, count) = each((1.0, 11), (110.0, 3))
  expect both_halves(holes_of(window, cutter)).size == count
}

// By Green's theorem. Measuring from inside the hole keeps the digits of a sliver's area.
fn area_of(hole: Hole) -> F64 {
  inside = hole.patch.disc.centre
  hole.patch.sides.sum(side => {
    bulge = match side {
      :line(_, _) => 0.0
      :inside(arc) => arc.circle.radius.powi(2) * (arc.sweep - arc.sweep.sin())
      :outside(arc) => -arc.circle.radius.powi(2) * (arc.sweep - arc.sweep.sin())
    }

    ((side.at(0.0) - inside).cross(side.at(1.0) - inside) + bulge) / 2.0
  })
}

test "with bars too thin to measure, the holes add up to the whole opening" (
  style: Style,
  pointedness: Pointedness,
  legs: u8,
  pane: u8,
) {
  arch = arch_of(pointedness, legs)
  window = tracery.design(arch, Sizes { bar: 1e-13, min_pane: 4.0 + F64(pane) / 4.0 }, style)
  holes = both_halves(holes_of(window, 1e-9))
  head = arch.radius().powi(2) * arch.sweep() - arch.offset * arch.rise()
  expect holes.all(hole => area_of(hole) > 0.0)
  expect holes.sum(hole => area_of(hole)).is_near(head + 240.0 * arch.legs, 0.01)
}
