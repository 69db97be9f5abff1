import ./geometry { point }

// The upper right quarter of the Apollonian gasket with curvatures -1, 2, 2 and 3.
fn gasket() -> List<Edge> {
  [
    :axis,
    :outside(Arc { circle: Circle { centre: point(0.5, 0.0), radius: 0.5 } }),
    :inside(Arc { circle: Circle { centre: point(0.0, 0.0), radius: 1.0 } }),
  ]
}

test "a gap fills with the known curvatures of the Apollonian gasket" {
  curvatures = fill(gasket(), radius => radius > 1.0 / 27.5).map(circle => 1.0 / circle.radius)
  expect curvatures.sorted_by(it => it).map(it => it.round_to(6))
    == [3.0, 6.0, 11.0, 14.0, 15.0, 18.0, 23.0, 26.0, 27.0]
}

test "no two circles in a gap cross, however small they get" {
  circles = fill(gasket(), radius => radius > 0.001)
  expect circles.size > 500
  for i, a in circles {
    expect a.centre.x == 0.0 or a.centre.x >= a.radius - 1e-9
    expect circles[..i].all(b => (a.centre - b.centre).length() >= a.radius + b.radius - 1e-9)
  }
}

test "a gap with no room stays empty" { expect fill(gasket(), radius => radius > 0.34).is_empty() }

// Two unit circles stand `apart` from the axis, and a centred circle closes each end of the waist.
test "a waist is filled until no blank on its axis would hold a circle" (sizes: [u8; 4]) {
  [apart, top, bottom, share] =
    sizes.map(size => (1.0 + F64(size)) / 256.0) else panic("there are four")
  side = Circle { centre: point(1.0 + 0.2 * apart, 0.0), radius: 1.0 }
  ends = [-0.4 - bottom, 0.4 + top].map(y => {
    Circle { centre: point(0.0, y), radius: (point(0.0, y) - side.centre).length() - 1.0 }
  })

  least = 0.2 * apart * (0.3 + 0.7 * share)
  walls = [ends[0], side, ends[1]]
  waist = [Edge.axis] + walls.map(circle => Edge.outside(Arc { circle }))
  circles = walls + fill(waist, radius => radius >= least)
  for step in 0..=500 {
    spot = ends[0].centre + (ends[1].centre - ends[0].centre) * (F64(step) / 500.0)
    expect circles.any(circle => (circle.centre - spot).length() - circle.radius < least + 1e-9)
  }
}
