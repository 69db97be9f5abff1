import ./helpers { equilateral }
import ./opening { parse }
import ./style

// The x of each light in the middle and the right half.
fn light_positions(lights: Int, min_pane: F64) -> List<F64>? {
  parts = try divide(:arch(equilateral), Motif { lights }, Sizes { bar: 10.0, min_pane })
  parts.filter(part => part.outline is :arch(_)).map(part => match part.spot {
    :centred(_) | :hanging(_) => 0.0
    :paired(place) => place.at.x
  })
}

test "an arch gets fewer lights, and then only cusps, as the smallest pane grows" {
  expect light_positions(3, 70.0) == [0.0, 80.0]
  expect light_positions(3, 70.01) == [60.0]
  expect light_positions(3, 110.0) == [60.0]
  expect light_positions(3, 110.01) == []
  expect light_positions(3, 230.01) is none
}

test "two lights that spring level with their arch carry a circle as wide as each of them" {
  parts = divide(:arch(equilateral), Motif { drop: 0.0 }, Sizes { bar: 10.0, min_pane: 50.0 })
    else panic("there's room")
  expect parts.size == 2
  expect parts[1].outline is :circle(radius) and radius.is_near(60.0, 1e-9)
}

test "lights are lowered only if their circle wouldn't fit above them" {
  round = Outline.arch(Arch { half_width: 120.0, offset: 0.0, legs: 300.0 })
  (min_pane, is_lowered) = each((69.9, false), (70.1, true), (110.0, true))
  parts = divide(round, Motif { drop: 0.0, sharpening: 0.0 }, Sizes { bar: 10.0, min_pane }) else []
  expect parts.size == 2
  expect parts[0].spot is :paired(place) and (place.at.y < 0.0) == is_lowered
}

test "an arch only gets cusps if its lights would fit but its circle wouldn't" {
  // Two lights would have panes of up to 68.9, and there are no legs to lower them down.
  low = Arch { half_width: 120.0, offset: 0.0, legs: 0.0 }
  expect divide(:arch(low), Motif {}, Sizes { bar: 6.0, min_pane: 68.0 })?.size == 2
  expect divide(:arch(low), Motif {}, Sizes { bar: 6.0, min_pane: 68.5 }) == alone(:cusped(low))
}

test "a circle gets fewer lobes, and then none, as the smallest pane grows" {
  // Less the bar, the lobes of a 5-, 4- and 3-foil are 33.4, 37.8 and 42.9 across.
  (min_pane, lobes) = each((20.0, 5), (33.3, 5), (33.5, 4), (37.9, 3), (42.8, 3))
  expect divide(:circle(50.0), Motif { lobes: 5 }, Sizes { bar: 5.0, min_pane })
    == alone(:foil(Foil { radius: 50.0, lobes }))
  expect divide(:circle(50.0), Motif { lobes: 5 }, Sizes { bar: 5.0, min_pane: 42.9 }) is none
}

test "a light gets no cusps if they would close its head" {
  expect divide(:arch(equilateral), Motif {}, Sizes { bar: 50.0, min_pane: 100.0 }) is not none
  expect divide(:arch(equilateral), Motif {}, Sizes { bar: 60.0, min_pane: 100.0 }) is none
}

// The radius of every circle in a rose, counting both of each pair.
fn rose_radii(petals: Petals, min_pane: F64) -> List<F64> {
  parts = divide(:circle(90.0), Motif { petals }, Sizes { bar: 2.0, min_pane }) else []
  var radii = List<F64>()
  for part in parts {
    :circle(radius) = part.outline else continue
    radii.grow_by(if part.spot is :paired(_) { 2 } else { 1 }, radius.round_to(3))
  }

  radii.sorted_by(radius => -radius)
}

test "a circle becomes a rose if its petals have room for foils" {
  expect rose_radii(8, 20.0) == [40.182] + List.filled(8, 24.909)
  expect rose_radii(8, 25.0) == List.filled(7, 30.0)
  expect rose_radii(8, 27.0) == []
}

test "a circle only becomes a rose if its petals' foils have room for their thickened bars" {
  // With bars of 1.2, the trefoils in six petals have panes of 26.56.
  (min_bar, min_pane, is_rose) =
    each((1.2, 26.5, true), (1.3, 26.5, false), (1.9, 20.0, true), (2.0, 20.0, false))
  parts = divide(:circle(90.0), Motif {}, Sizes { bar: 2.0, min_pane, min_bar }) else []
  expect if is_rose {
    parts.size > 1
  } else {
    parts == alone(:foil(Foil { radius: 90.0, lobes: 4 }))
  }
}

test "the gaps of a rose are filled alike all the way around" (petals: Petals) {
  radii = rose_radii(petals, 1.0)
  expect radii.size > 5 * petals
  for radius in radii {
    expect radii.count(other => other == radius) % petals == 0 or radius == radii[0]
  }
}

// The jamb was once taken for a circle here, and the filling never ended.
test "tiny circles along a jamb stay inside their arch" {
  arch = parse("240x240").arch()
  parts = divide(:arch(arch), style.for_window(1, 0).motif(1), Sizes {
    bar: 0.0001,
    min_pane: 0.16,
  }) else panic("there's room")

  expect parts.size > 1000
  for part in parts {
    if part.spot is :paired(place) { expect 0.0 < place.at.x < 120.0 }
  }
}

// A circle inside the side light once passed as resting on both the jamb and the arc above it.
test "an arch with almost no legs has no circle inside a light" {
  arch = parse("1243.827413483308x1805.937885438034:3.716143307475649").arch()
  sizes = Sizes { bar: 19.272383546734012, min_pane: 125.2975640292092 }
  parts = divide(:arch(arch), style.for_window(16, 1).motif(1), sizes) else panic("there's room")
  for part in parts {
    if part.outline is :circle(radius) and part.spot is :paired(place) {
      expect place.at.y > radius
    }
  }
}

test "the sharpest arch still gets lights and a circle" {
  lancet = parse("200x600:10").arch()
  motif = Motif { lights: each(2, 3), drop: each(0.0, 0.4, 1.0), sharpening: each(0.0, 0.25) }
  parts = divide(:arch(lancet), motif, Sizes { bar: 8.0, min_pane: 28.0 }) else []
  expect parts.any(part => part.outline is :circle(radius) and radius > 50.0)
}

// The blank beside the rose once stayed empty, since only arcs could support a circle.
test "a circle rests on the tip of a light if the arcs beside it can't hold one" {
  arch = parse("600x478:0").arch()
  parts = divide(:arch(arch), style.for_window(81, 1).motif(1), Sizes { bar: 8.8, min_pane: 23.0 })
    else panic("there's room")
  Part { outline: :arch(light), spot: :paired(side) } = parts[0] else panic("two lights come first")
  tip = side.at + point(0.0, light.rise())
  expect parts.any(part => {
    part.outline is :circle(radius)
      and part.spot is :paired(place)
      and radius > 40.0
      and (place.at - tip).length().is_near(radius, 1e-9)
  })
}

test "three lights carry a pair of circles between their arcs, and not one on the middle tip" {
  parts =
    divide(:arch(equilateral), Motif { lights: 3 }, Sizes { bar: 2.0, min_pane: 10.0 }) else []
  expect parts.first_where(part => part.outline is :circle(_))?.spot is some(:paired(_))
}

test "a light with short legs gets cusps if its pane would still fit" {
  (offset, min_pane) = each((120.0, 120.0), (0.0, 100.0))
  low = Arch { half_width: 120.0, offset, legs: each(0.0, 10.0) }
  expect divide(:arch(low), Motif {}, Sizes { bar: 6.0, min_pane }) == alone(:cusped(low))
}

test "the last blank on the axis between two large circles gets a circle" {
  arch = parse("300x150:0").arch()
  parts = divide(:arch(arch), style.for_window(574402, 3).motif(1), Sizes {
    bar: 0.5,
    min_pane: 3.0,
  }) else panic("there's room")

  expect parts.any(part => part.spot is :centred(height) and height.is_near(87.3, 0.1))
}

// The parts of an arch's division, if it has lights.
fn with_lights(arch: Arch, motif: Motif, min_pane: F64) -> List<Part>? {
  parts = try divide(:arch(arch), motif, Sizes { bar: 6.0, min_pane })
  if parts.size > 1 { parts } else { none }
}

test "whether a window has room for lights doesn't depend on its place in the row" (
  seed: Int,
  pointedness: u8,
  legs: u8,
) {
  arch = Arch { half_width: 120.0, offset: F64(pointedness), legs: F64(legs) }
  for min_pane in 50..120 by 5 {
    row = List.filled_by(8, index => {
      with_lights(arch, style.for_window(seed, index).motif(1), F64(min_pane))
    })

    for index, parts in row {
      expect (parts is none) == (row[0] is none)
      expect parts is none or not row[..index].has(parts)
    }
  }
}
