// The glass that shows inside the bar of an opening that isn't subdivided. A bar covers all that's
// within half its thickness of its centre line, so it's rounded at the point of a cusp.
import math { pi }
import ./division { Spot }
import ./foil { Foil, head_arcs, head_cusp }
import ./geometry { Arc, Arch, Circle, angle_of, direction, point }
import ./patch { Disc, Patch, Placed, Side, with_left_half }
import ./piece { Outline, Place, origin }

// The glass between the legs of `inner`, from its sill up to a head whose right half is given.
fn light(inner: Arch, head: [Side], pane: F64) -> Patch {
  foot = point(inner.half_width, -inner.legs)
  sill: List<Side> = [:line(point(-foot.x, foot.y), foot)]
  leg: List<Side> = [:line(foot, point(foot.x, 0.0))]
  disc = Disc { centre: point(0.0, pane / 2.0 - inner.legs), diameter: pane }
  Patch { sides: sill + with_left_half(leg + head), disc }
}

// The right half of a three-lobed head. Its cusps are too far apart for their bars to meet.
fn cusped_head(arch: Arch, half_bar: F64) -> List<Side> {
  [lower, upper] = head_arcs(arch)
  cusp = Circle { centre: head_cusp(arch), radius: half_bar }
  top = upper.circle.inset(half_bar)
  [
    :inside(Arc { ..lower, circle: lower.circle.inset(half_bar) }),
    :outside(Arc { circle: cusp, start: upper.start + pi, sweep: lower.sweep - upper.start }),
    :inside(Arc {
      circle: top,
      start: upper.start,
      sweep: (-top.centre.x / top.radius).acos() - upper.start,
    }),
  ]
}

// Turns what's at the top of a foil clockwise, by `steps` from a lobe to a cusp or on to a lobe.
pub fn spot_around_foil(foil: Foil, steps: Int) -> Spot {
  if steps == 0 { return :centred(0.0) }
  if steps == foil.lobes { return :hanging(0.0) }
  :paired(Place { ..origin, up: direction(pi / 2.0 - foil.half_turn() * F64(steps)) })
}

// An arc that reaches `half_sweep` to each side of the direction `middle`.
fn arc_about(circle: Circle, middle: F64, half_sweep: F64) -> Arc {
  Arc { circle, start: middle - half_sweep, sweep: 2.0 * half_sweep }
}

// The bar's edge around the point of the cusp that follows the lobe at `index`.
fn around_cusp(foil: Foil, index: Int, half_bar: F64, half_sweep: F64) -> Side {
  angle = pi / 2.0 + foil.half_turn() * F64(2 * index + 1)
  circle = Circle { centre: direction(angle) * foil.cusp_distance(), radius: half_bar }
  :outside(arc_about(circle, angle + pi, half_sweep))
}

// The glass in the lobe at `index`, counting counterclockwise from the top.
fn lobe_arc(foil: Foil, index: Int, half_bar: F64) -> Arc {
  from_middle = foil.radius - foil.lobe_radius()
  to_cusp = direction(foil.half_turn()) * foil.cusp_distance() - point(from_middle, 0.0)
  angle = pi / 2.0 + foil.half_turn() * F64(2 * index)
  circle = Circle { centre: direction(angle) * from_middle, radius: foil.lobe_radius() - half_bar }
  arc_about(circle, angle, angle_of(to_cusp))
}

// A foil is one patch, unless the bars around its cusps meet. Then each lobe is one, and so is any
// glass that's left in the middle.
fn foil_patches(foil: Foil, half_bar: F64, pane: F64) -> List<Placed> {
  top = lobe_arc(foil, 0, half_bar)
  in_lobe = Disc { centre: top.circle.centre, diameter: pane }
  in_middle = Disc { centre: origin.at, diameter: 2.0 * (foil.cusp_distance() - half_bar) }
  cusp = direction(pi / 2.0 - foil.half_turn()) * foil.cusp_distance()
  if half_bar < cusp.x {
    var sides = List<Side>()
    for index in 0..foil.lobes {
      sides.push(:inside(lobe_arc(foil, index, half_bar)))
      sides.push(around_cusp(foil, index, half_bar, top.sweep / 2.0 - foil.half_turn()))
    }

    disc = if in_middle.diameter > pane { in_middle } else { in_lobe }
    return [Patch { sides, disc }.placed(:centred(0.0))]
  }

  // Seen from one cusp, the next one's bar hides this angle on each side of that cusp.
  hidden = (cusp.x / half_bar).acos()
  circle = Circle { centre: cusp, radius: half_bar }
  right: List<Side> = [
    :outside(Arc { circle, start: top.start + pi, sweep: -top.start - hidden }),
    :inside(Arc { ..top, sweep: top.sweep / 2.0 }),
  ]

  lobe = Frozen.of(Patch { sides: with_left_half(right), disc: in_lobe })
  var patches = List.filled_by(foil.lobes / 2 + 1, index => Placed {
    patch: lobe,
    spot: spot_around_foil(foil, 2 * index),
  })

  if in_middle.diameter > 0.0 {
    half_sweep = pi / 2.0 - foil.half_turn() - hidden
    sides = List.filled_by(foil.lobes, index => around_cusp(foil, index, half_bar, half_sweep))
    patches.push(Patch { sides, disc: in_middle }.placed(:centred(0.0)))
  }

  patches
}

// Returns the glass inside a bar of this thickness along the outline, which has to leave a pane.
pub fn patches_in(outline: Outline, bar: F64) -> List<Placed> {
  half_bar = bar / 2.0
  pane = outline.pane_size(bar)
  patch = match outline {
    :arch(arch) => {
      inner = arch.inset(half_bar)
      light(inner, [:inside(inner.right_arc(origin.at))], pane)
    }
    :cusped(arch) => light(arch.inset(half_bar), cusped_head(arch, half_bar), pane)
    :circle(radius) => Patch {
      sides: [:inside(Arc { circle: Circle { centre: origin.at, radius: radius - half_bar } })],
      disc: Disc { centre: origin.at, diameter: pane },
    }
    :foil(foil) => return foil_patches(foil, half_bar, pane)
  }

  [patch.placed(:centred(0.0))]
}
