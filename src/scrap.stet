// The glass that shows between the parts of a subdivided opening and its rim.
import math { pi }
import ./foil { Foil, head_lobe_radius }
import ./geometry { Arc, Arch, Circle, angle_of, direction, point }
import ./pane { spot_around_foil }
import ./patch { Disc, Patch, Placed, Side, with_left_half }
import ./piece { Place, origin }

// Scraps end where two bars that touch begin to overlap, and rounding would hide the overlap of a
// bar that's thinner than this share of the opening's radius. Such a bar counts as this thick.
const least_share_of_radius = 2e-11

pub fn half_of(bar: F64, radius: F64) -> F64 { max(bar, least_share_of_radius * radius) / 2.0 }

// The scrap behind a cusp that points down the y axis, or none if the bars cover it. Two lobes
// touch the circle of this radius from inside, at `half_turn` on each side of the axis.
fn behind_cusp(radius: F64, lobe_radius: F64, half_turn: F64, bar: F64) -> Frozen<Patch>? {
  half_bar = half_of(bar, radius)
  toward_lobe = pi / 2.0 - half_turn
  lobe_centre = direction(toward_lobe) * (radius - lobe_radius)

  // This is the radius of the circle that touches the centre lines of all three bars.
  room = radius * (radius - lobe_radius - lobe_centre.y) / (radius + lobe_radius - lobe_centre.y)
  if room <= half_bar { return none }

  rim = Circle { centre: origin.at, radius: radius - half_bar }
  lobe = Circle { centre: lobe_centre, radius: lobe_radius + half_bar }
  along_rim = rim.crossing_angle(lobe) else panic("bars that touch overlap")
  along_lobe = angle_of(direction(toward_lobe + along_rim) * rim.radius - lobe.centre)
  at_axis = (-lobe.centre.x / lobe.radius).acos()
  right: List<Side> = [
    :outside(Arc { circle: lobe, start: along_lobe, sweep: at_axis - along_lobe }),
    :inside(Arc { circle: rim, start: toward_lobe + along_rim, sweep: half_turn - along_rim }),
  ]

  disc = Disc { centre: point(0.0, radius - room), diameter: 2.0 * (room - half_bar) }
  Frozen.of(Patch { sides: with_left_half(right), disc })
}

pub fn around_foil(foil: Foil, bar: F64) -> List<Placed> {
  patch = behind_cusp(foil.radius, foil.lobe_radius(), foil.half_turn(), bar) else return []
  List.filled_by((foil.lobes + 1) / 2, index => Placed {
    patch,
    spot: spot_around_foil(foil, 2 * index + 1),
  })
}

// The two lobes on one side of a head touch that side's arc at its ends, as a foil's do.
pub fn around_head(arch: Arch, bar: F64) -> List<Placed> {
  half_turn = arch.sweep() / 2.0
  patch = behind_cusp(arch.radius(), head_lobe_radius(arch), half_turn, bar) else return []
  [
    Placed {
      patch,
      spot: :paired(Place { at: point(-arch.offset, 0.0), up: direction(half_turn) }),
    },
  ]
}
