import ./geometry { point }

// The upper right quarter of the Apollonian gasket with curvatures -1, 2, 2 and 3.
fn gasket() -> List<Edge> {
  [
    :axis,
    :outside(Arc { circle: Circle { centre: point(0.5, 0.0), radius: 0.5 } }),
    :inside(Arc { circle: Circle { centre: point(0.0, 0.0), radius: 1.0 } }),
  ]
}

test "a gap fills with the known curvatures of the Apollonian gasket" {
  curvatures = fill(gasket(), radius => radius > 1.0 / 27.5).map(circle => 1.0 / circle.radius)
  expect curvatures.sorted_by(it => it).map(it => it.round_to(6))
    == [3.0, 6.0, 11.0, 14.0, 15.0, 18.0, 23.0, 26.0, 27.0]
}

test "no two circles in a gap cross, however small they get" {
  circles = fill(gasket(), radius => radius > 0.001)
  expect circles.size > 500
  for i, a in circles {
    expect a.centre.x == 0.0 or a.centre.x >= a.radius - 1e-9
    expect circles[..i].all(b => (a.centre - b.centre).length() >= a.radius + b.radius - 1e-9)
  }
}

test "a gap with no room stays empty" { expect fill(gasket(), radius => radius > 0.34).is_empty() }
