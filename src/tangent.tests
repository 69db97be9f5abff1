import ./geometry { Arch, direction }

fn disc(x: F64, y: F64, radius: F64) -> Circle { Circle { centre: point(x, y), radius } }

fn around(circle: Circle) -> Edge { :outside(Arc { circle }) }

fn has_near(circles: [Circle], wanted: Circle) -> Bool {
  circles.any(circle => {
    (circle.centre - wanted.centre).length() < 1e-9 and circle.radius.is_near(wanted.radius, 1e-9)
  })
}

test "the circle between three touching circles has the radius that Descartes gives" {
  edges = [around(disc(0.0, 0.0, 1.0)), around(disc(3.0, 0.0, 2.0)), around(disc(0.0, 4.0, 3.0))]
  [circle] = circles_touching(edges) else panic("expected one circle")
  expect circle.radius.is_near(6.0 / 23.0, 1e-12)
}

test "three centres in a line give a circle on each side" {
  rim = Edge.inside(Arc { circle: disc(0.0, 0.0, 6.0) })
  found = circles_touching([rim, around(disc(-3.0, 0.0, 3.0)), around(disc(3.0, 0.0, 3.0))])
  expect has_near(found, disc(0.0, 4.0, 2.0)) and has_near(found, disc(0.0, -4.0, 2.0))
}

test "the masons' circle over two equilateral lights is a quarter of the span in radius" {
  arch = Arch { half_width: 2.0, offset: 2.0, legs: 1.0 }
  light = Arch { half_width: 1.0, offset: 1.0, legs: 1.0 }
  found = circles_touching([
    :axis,
    :outside(light.left_arc(point(1.0, 0.0))),
    :inside(arch.right_arc(point(0.0, 0.0))),
  ])
  expect has_near(found, disc(0.0, 5.0.sqrt(), 1.0))
}

test "between the axis and a jamb, a circle is either centred or one of a pair" {
  found = circles_touching([:axis, around(disc(2.0, -20.0, 1.0)), :jamb(4.0)])
  expect has_near(found, disc(2.0, -17.0, 2.0))
  expect has_near(found, disc(0.0, -20.0 + 21.0.sqrt(), 4.0))
}

test "a circle doesn't touch the part of a circle or a jamb that isn't there" {
  upper_half = Edge.outside(Arc { circle: disc(0.0, 0.0, 1.0), sweep: 3.0 })
  expect touches(disc(0.0, 2.0, 1.0), upper_half) and not touches(disc(0.0, -2.0, 1.0), upper_half)
  expect touches(disc(1.0, -1.0, 1.0), :jamb(2.0)) and not touches(disc(1.0, 1.0, 1.0), :jamb(2.0))
}

test "a circle that crosses an edge neither touches it nor stays clear" {
  edge = each(around(disc(3.0, -1.0, 1.0)), Edge.jamb(2.0), Edge.axis)
  expect touches(disc(1.0, -1.0, 1.0), edge) and stays_clear(disc(1.0, -1.0, 1.0), edge)
  expect not touches(disc(1.0, -1.0, 1.001), edge) and not stays_clear(disc(1.0, -1.0, 1.001), edge)
  expect not touches(disc(1.0, -1.0, 0.999), edge) and stays_clear(disc(1.0, -1.0, 0.999), edge)
}

test "a circle is found again from three that were drawn against it" (
  radii: [u8; 3],
  turns: [u8; 3],
) {
  hidden = disc(7.0, -3.0, 5.0)
  edges = [0, 1, 2].map(i => {
    radius = 1.0 + F64(radii[i])
    angle = 2.0 * F64(i) + F64(turns[i]) / 256.0
    around(Circle { centre: hidden.centre + direction(angle) * (hidden.radius + radius), radius })
  })

  expect has_near(circles_touching([edges[0], edges[1], edges[2]]), hidden)
}

test "a circle on the wrong side of an arc doesn't touch it" {
  ring = Arc { circle: disc(0.0, 0.0, 3.0) }
  expect touches(disc(0.0, 2.0, 1.0), :inside(ring))
    and touches(disc(0.0, 4.0, 1.0), :outside(ring))
  expect not touches(disc(0.0, 2.0, 1.0), :outside(ring))
  expect not touches(disc(0.0, 4.0, 1.0), :inside(ring))
  expect not touches(disc(3.0, -1.0, 1.0), :jamb(2.0))
}

test "a circle touches a tip from above, and never from inside its light" {
  tips: [Edge; 3] = [:tip(point(3.0, 0.0)), :tip(point(-3.0, 0.0)), :tip(point(5.0, 2.0))]
  expect has_near(circles_touching(tips), disc(0.0, 5.0, 34.0.sqrt()))
  expect not touches(disc(3.0, -1.0, 1.0), tips[0])
  expect not stays_clear(disc(3.0, 1.0, 1.001), tips[0])
}

test "a circle behind an arc doesn't stay clear of it, but one beyond the arc's end does" {
  quarter = Edge.outside(Arc { circle: disc(0.0, 0.0, 3.0), sweep: 1.5 })
  behind = each(disc(1.0, 1.0, 0.5), disc(0.0, 0.0, 3.0), disc(0.0, -1e-14, 3.0))
  expect not stays_clear(behind, quarter)
  expect stays_clear(disc(-1.0, -1.0, 0.5), quarter)
}
