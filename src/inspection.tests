import ./piece { Outline, Place, origin }

fn part(outline: Outline, x: F64, y: F64) -> Piece {
  Piece { outline, place: Place { ..origin, at: point(x, y) }, level: 1, bar: 0.1 }
}

fn rim(outline: Outline) -> Piece { Piece { outline, role: :rim, level: 1, bar: 0.1 } }

// Two circles side by side in a ring, and one above and one below them.
fn ring() -> List<Piece> {
  [
    rim(:circle(6.0)),
    part(:circle(3.0), -3.0, 0.0),
    part(:circle(3.0), 3.0, 0.0),
    part(:circle(2.0), 0.0, 4.0),
    part(:circle(2.0), 0.0, -4.0),
  ]
}

// An equilateral arch with two equilateral lights, which has room for a circle of radius 1.
fn two_lights() -> List<Piece> {
  light = Outline.arch(Arch { half_width: 1.0, offset: 1.0, legs: 5.0 })
  [
    rim(:arch(Arch { half_width: 2.0, offset: 2.0, legs: 5.0 })),
    part(light, -1.0, 0.0),
    part(light, 1.0, 0.0),
  ]
}

test "circles that are known to fit pass" {
  expect are_circles_seated(ring())
  expect are_circles_seated(two_lights() + [part(:circle(1.0), 0.0, 5.0.sqrt())])
}

test "a circle that's a millionth out of place, or of the wrong size, is caught" {
  error = each(-1e-6, 1e-6, F64.nan())
  (radius, x, y) = each((1.0 + error, 0.0, 0.0), (1.0, error, 0.0), (1.0, 0.0, error))
  expect not are_circles_seated(two_lights() + [part(:circle(radius), x, 5.0.sqrt() + y)])
  expect not are_circles_seated(ring()[..4] + [part(:circle(2.0 * radius), x, y - 4.0)])
}

test "a circle on only two supports is caught" {
  expect not are_circles_seated(ring()[..3])
  expect not are_circles_seated(two_lights() + [part(:circle(0.25), 0.0, 1.0625.sqrt())])
}

test "two supports are enough only at the top and the bottom of a circle on an arch's axis" {
  round = rim(:arch(Arch { half_width: 3.0, offset: 0.0, legs: 9.0 }))
  light = part(:arch(Arch { half_width: 3.0, offset: 0.0, legs: 5.0 }), 0.0, -4.0)
  expect are_circles_seated([round, light, part(:circle(2.0), 0.0, 1.0)])
  expect not are_circles_seated([round, light, part(:circle(1.9), 0.0, each(0.9, 1.1))])
  expect not are_circles_seated([round, part(:circle(3.0), 0.0, -4.0)])
  expect not are_circles_seated([
    rim(:circle(6.0)),
    part(:circle(3.0), 0.0, 3.0),
    part(:circle(3.0), 0.0, -3.0),
  ])
}

test "a circle that has its three supports but crosses a fourth is caught" {
  light = part(:arch(Arch { half_width: 0.5, offset: 0.0, legs: 5.0 }), 0.0, each(0.8, 5.0.sqrt()))
  expect not are_circles_seated(two_lights() + [light, part(:circle(1.0), 0.0, 5.0.sqrt())])
}

test "a circle that's drawn twice, inside a light or outside its opening is caught" {
  expect not are_circles_seated(ring() + [ring()[3]])
  expect not are_circles_seated(
    two_lights() + [part(:circle(1.0), 1.0, -1.0), part(:circle(1.0), 1.0, -3.0)]
  )
  expect not are_circles_seated([rim(:circle(0.5))] + ring()[1..])
}

test "a circle is judged in its own opening, whatever is nested before it" {
  inner = ring().map(piece => Piece { ..piece, level: 2 })
  expect are_circles_seated(ring()[..2] + inner + ring()[2..])
  expect not are_circles_seated(ring()[..2] + inner[..3] + ring()[2..])
}
