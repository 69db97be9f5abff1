import ./division { Sizes }
import ./helpers { arch_of, check_patch, equilateral }
import ./opening { Pointedness }
import ./search
import ./style { Motif }

fn parts_of(opening: Outline, motif: Motif, min_pane: F64) -> List<Part> {
  division.divide(opening, motif, Sizes { bar: 0.01, min_pane }) else panic("there's room")
}

// The distance from a point in either half to the nearest centre line.
fn distance_to_bars(opening: Outline, parts: [Part], target: Point) -> F64 {
  at = point(target.x.abs(), target.y)
  var nearest = -bar_along(opening, origin.at).distance_outside(at)
  for part in parts {
    nearest = min(nearest, bar_along(part.outline, part.spot.place().at).distance_outside(at))
  }

  nearest
}

fn check_scraps(opening: Outline, parts: [Part], bar: F64) {
  // A side may run on past its corner until it's `least_depth` deep in the next bar. That takes
  // longest for the thinnest bars, whose edges cross at a few millionths of a radian.
  slack = if bar < 1e-5 { 5e-9 * opening.radius() } else { 1e-6 }
  for placed in between(opening, parts, bar) {
    check_patch(placed.patch.value, slack, at => distance_to_bars(opening, parts, at) - bar / 2.0)
  }
}

fn count_scraps(opening: Outline, parts: [Part], bar: F64) -> Int {
  between(opening, parts, bar).sum(placed => if placed.spot is :paired(_) { 2 } else { 1 })
}

test "two lights and a circle leave a scrap above, one below and one on each side" {
  parts = parts_of(:arch(equilateral), Motif {}, 100.0)
  expect parts.size == 2
  expect count_scraps(:arch(equilateral), parts, each(1e-30, 1e-6, 1.0, 10.0)) == 4
  expect count_scraps(:arch(equilateral), parts, 100.0) == 0
}

test "a rose of six leaves six scraps at its rim, and six smaller ones at its hub" {
  // By Descartes' theorem, circles that are 21.27 and 9.28 across touch their centre lines.
  parts = parts_of(:circle(90.0), Motif {}, 25.0)
  (bar, count) = each((1e-30, 12), (9.2, 12), (9.3, 6), (21.2, 6), (21.3, 0))
  expect count_scraps(:circle(90.0), parts, bar) == count
}

test "every scrap is closed, and follows the bars" (
  motif: Motif,
  pointedness: Pointedness,
  legs: u8,
  pane: u8,
) {
  arch = arch_of(pointedness, legs)
  opening = each(Outline.arch(arch), :circle(120.0))
  parts = parts_of(opening, motif, 8.0 + F64(pane) / 10.0)
  for bar in [1e-30, 1e-5, 0.5, 6.0] { check_scraps(opening, parts, bar) }
}

test "scraps stay whole at the very thickness where one is pinched shut or vanishes" {
  opening = Outline.arch(Arch { half_width: 120.0, offset: each(0.0, 120.0, 900.0), legs: 200.0 })
  parts = parts_of(opening, Motif { lights: each(2, 3), sharpening: each(0.0, 0.25) }, 45.0)
  var bar = 0.01
  while count_scraps(opening, parts, bar) > 0 {
    count = count_scraps(opening, parts, bar)
    last = search.furthest(bar, 120.0, thicker => count_scraps(opening, parts, thicker) == count)
    for step in -20..=20 { check_scraps(opening, parts, last + F64(step) * 3e-13) }
    bar = last + 1e-6
  }
}
