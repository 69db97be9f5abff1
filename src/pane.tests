import ./foil { Lobes }
import ./geometry { Point }
import ./helpers { check_patch }
import ./opening { Pointedness }

fn distance_to(arcs: [Arc], target: Point) -> F64 {
  arcs.map(arc => arc.distance(target)).min() else panic("there's an arc")
}

test "a plain light reaches from its sill to the inner edge of its bar" {
  [light] =
    patches_in(:arch(Arch { half_width: 3.0, offset: 3.0, legs: 5.0 }), 2.0) else panic("one")
  reaches = [point(1.0, 0.0), point(-1.0, 0.0), point(0.0, -1.0), point(0.0, 1.0)].map(
    toward => light.patch.reach(toward).round_to(9)
  )
  expect reaches == [2.0, 2.0, 5.0, 4.0]
  expect light.patch.disc == Disc { centre: point(0.0, -3.0), diameter: 4.0 }
}

test "a cusped light follows its bar, up to the thickest that's allowed" (
  pointedness: Pointedness,
) {
  arch = Arch { half_width: 10.0, offset: 10.0 * pointedness, legs: each(0.0, 3.0, 40.0) }
  bar = head_cusp(arch).x * each(0.01, 0.5, 1.0)
  [light] = patches_in(:cusped(arch), bar) else panic("one")
  check_patch(light.patch.value, 1e-9, at => {
    folded = point(at.x.abs(), at.y)
    to_bar = if at.y < 0.0 { 10.0 - folded.x } else { F64.infinity() }
    min(min(to_bar, distance_to(head_arcs(arch), folded)) - bar / 2.0, at.y + arch.legs)
  })
}

test "a foil follows its bar, however thick" (lobes: Lobes) {
  foil = Foil { radius: 10.0, lobes }
  bar = 2.0 * foil.lobe_radius() * each(0.01, 0.5, 0.8, 0.95, 0.9999)
  centre_line = List.filled_by(lobes, index => lobe_arc(foil, index, 0.0))
  for placed in patches_in(:foil(foil), bar) {
    check_patch(placed.patch.value, 1e-9, at => distance_to(centre_line, at) - bar / 2.0)
  }
}

test "thick bars part a trefoil's lobes, and then close its middle" {
  // The cusps are 7.26 apart, on a circle that's 8.39 across. The lower lobes are a pair.
  (bar, count) = each((7.2, 1), (7.3, 3), (8.3, 3), (8.4, 2))
  expect patches_in(:foil(Foil { radius: 10.0, lobes: 3 }), bar).size == count
}
