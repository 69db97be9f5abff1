const equilateral = Outline.arch(Arch { half_width: 120.0, offset: 120.0, legs: 300.0 })

// The x of each light in the middle and the right half.
fn light_positions(lights: Int, min_pane: F64) -> List<F64>? {
  parts = try divide(equilateral, Motif { lights }, Sizes { bar: 10.0, min_pane })
  parts.filter(part => part.outline is :arch(_)).map(part => match part.spot {
    :centred(_) => 0.0
    :paired(place) => place.at.x
  })
}

test "an arch gets fewer lights, and then none, as the smallest pane grows" {
  expect light_positions(3, 70.0) == [0.0, 80.0]
  expect light_positions(3, 70.01) == [60.0]
  expect light_positions(3, 110.0) == [60.0]
  expect light_positions(3, 110.01) is none
}

test "two lights that spring level with their arch carry a circle as wide as each of them" {
  parts = divide(equilateral, Motif { drop: 0.0 }, Sizes { bar: 10.0, min_pane: 50.0 })
    else panic("there's room")
  expect parts.size == 2
  expect parts[1].outline is :circle(radius) and radius.is_near(60.0, 1e-9)
}

test "an arch isn't subdivided if its lights would fit but its circle wouldn't" {
  round = Outline.arch(Arch { half_width: 120.0, offset: 0.0, legs: 300.0 })
  expect divide(round, Motif { drop: 0.0 }, Sizes { bar: 10.0, min_pane: 69.9 }) is not none
  expect divide(round, Motif { drop: 0.0 }, Sizes { bar: 10.0, min_pane: 70.1 }) is none
}
