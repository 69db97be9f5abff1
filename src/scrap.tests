import ./foil { Lobes, head_arcs }
import ./helpers { check_patch }
import ./opening { Pointedness }

test "a scrap lies behind each cusp of a foil, between the bars" (lobes: Lobes) {
  foil = Foil { radius: 10.0, lobes }
  bar = each(1e-20, 0.01, 1.0)
  scraps = around_foil(foil, bar)
  expect scraps.sum(scrap => if scrap.spot is :paired(_) { 2 } else { 1 }) == lobes
  centre = direction(pi / 2.0 - foil.half_turn()) * (10.0 - foil.lobe_radius())
  check_patch(scraps[0].patch.value, 1e-9, at => {
    to_lobe = (point(at.x.abs(), at.y) - centre).length() - foil.lobe_radius()
    min(to_lobe, 10.0 - at.length()) - bar / 2.0
  })
}

test "a scrap lies behind each cusp of a head, between the bars" (pointedness: Pointedness) {
  arch = Arch { half_width: 10.0, offset: 10.0 * pointedness, legs: 0.0 }
  bar = each(1e-20, 0.01, 1.0)
  [Placed { patch, spot: :paired(place) }] = around_head(arch, bar) else panic("there's one pair")
  [lower, upper] = head_arcs(arch)
  check_patch(patch.value, 1e-8, local => {
    at = place.locate(local)
    to_lobes = min(lower.distance(at), upper.distance(at))
    min(to_lobes, arch.right_arc(origin.at).distance(at)) - bar / 2.0
  })
}

test "thick bars cover the scraps" {
  // Behind a trefoil's cusp, a circle that's 4.28 across touches the three centre lines.
  foil = Foil { radius: 10.0, lobes: 3 }
  expect around_foil(foil, 4.28).size == 2 and around_foil(foil, 4.29).is_empty()
}
