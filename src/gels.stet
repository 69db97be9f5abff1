// The list of gels: each hole's glass, and the upright rectangle around it as cut.
import ./geometry { point }
import ./hole { Hole }
import ./piece { Window }
import ./scale { Cutting, Measure, Scale }

// The figures are as they're printed, without their decimal points.
pub data Gel { hole: Hole, x: Int, top: Int, width: Int, height: Int }

// Rounds a length as cut to its last printed digit. One that's halfway goes away from zero, even
// if a rounding error has left it just short.
fn figure(length: F64, scale: Scale) -> Int {
  steps = scale.as_cut(length) * 10.0.powi(scale.unit.measure.places)
  (steps + 1e-6.copysign(steps)).round().to_int() else panic("a length is at most a billion units")
}

fn figure_text(figure: Int, measure: Measure) -> Text {
  whole = 10.pow(measure.places)
  sign = if figure < 0 { "-" } else { "" }
  "{sign}{figure.abs() / whole}.{(figure.abs() % whole).zero_pad(measure.places)}"
}

// `sill` is the y of the opening's bottom.
fn gel_for(hole: Hole, sill: F64, scale: Scale) -> Gel {
  (right, left) = (hole.reach(point(1.0, 0.0)), hole.reach(point(-1.0, 0.0)))
  (up, down) = (hole.reach(point(0.0, 1.0)), hole.reach(point(0.0, -1.0)))
  Gel {
    hole,
    x: if hole.is_paired { figure(hole.place.at.x + (right - left) / 2.0, scale) } else { 0 },
    top: figure(hole.place.at.y + up - sill, scale),
    width: figure(right + left, scale),
    height: figure(up + down, scale),
  }
}

// A gel on the axis is its own twin.
spec fn are_twins(a: Gel, b: Gel) -> Bool {
  a.hole.glass == b.hole.glass
    and a.x == -b.x
    and a.top == b.top
    and a.width == b.width
    and a.height == b.height
}

spec fn is_symmetric(gels: [Gel]) -> Bool {
  every gel in gels {
    any other in gels { are_twins(gel, other) }
  }
}

// Returns a gel for every hole in the window, in the order that they're numbered.
pub fn for_window(window: Window, cutting: Cutting) -> List<Gel> {
  claim is_symmetric(result)
  claim every gel in result { gel.hole.patch.disc.diameter >= cutting.cutter }
  claim every at in 1..result.size {
    result[at - 1].top > result[at].top
      or (result[at - 1].top == result[at].top and result[at - 1].x <= result[at].x)
  }

  var gels = List<Gel>()
  for found in hole.holes_of(window, cutting.cutter) {
    gel = gel_for(found, -window.opening.legs, cutting.scale)
    gels.push(gel)
    if found.is_paired { gels.push(Gel { ..gel, hole: found.twin(), x: -gel.x }) }
  }

  gels.sorted_by(gel => (-gel.top, gel.x))
}

pub fn list(windows: [Window], cutting: Cutting) -> Text {
  var lines = "window,hole,glass,x,top,width,height\n"
  for window_index, window in windows {
    for index, gel in for_window(window, cutting) {
      figures = [gel.x, gel.top, gel.width, gel.height].map(
        figure => figure_text(figure, cutting.scale.unit.measure)
      )
      lines.add("{window_index + 1},{index + 1},{gel.hole.glass.name},{figures.join(",")}\n")
    }
  }

  lines
}

test "a figure is rounded to the nearest, and zero has no sign" {
  (length, scale, text) = each(
    (-0.049, Scale { unit: :mm }, "0.0"),
    (-0.051, Scale { unit: :mm }, "-0.1"),
    (0.9996, Scale { unit: :cm }, "10.0"),
    (1e9, Scale { unit: :m }, "1000000000000.0"),
    (1.005, Scale { unit: :inch }, "1.01"),
    (-1.005, Scale { unit: :inch }, "-1.01"),
    (-0.4, Scale { unit: :ft, reduction: 1000.0 }, "0.00"),
  )

  expect figure_text(figure(length, scale), scale.unit.measure) == text
}
