import ./helpers { arch_of, equilateral }
import ./opening { Pointedness }
import ./style { Motif }

fn lights_at(window: Window, level: Int) -> Int {
  window.pieces.count(piece => {
    piece.level == level and piece.role is :opening and piece.outline is :arch(_)
  })
}

test "lights nest until the next ones would be too narrow" {
  // The panes of the lights at each level would be 110, 49 and 20.9 wide.
  (min_pane, counts) =
    each((110.1, [0, 0, 0]), (49.1, [2, 0, 0]), (21.0, [2, 4, 0]), (20.8, [2, 4, 8]))
  window = design(equilateral, Sizes { bar: 10.0, min_pane }, Style {})
  expect [lights_at(window, 1), lights_at(window, 2), lights_at(window, 3)] == counts
}

test "bars that fill the opening leave just the frame" {
  expect design(equilateral, Sizes { bar: each(120.0, 1e9), min_pane: 1.0 }, Style {}).pieces.size
    == 1
}

test "the bars are thinner at each level" {
  style = Style { motifs: [Motif { lights: 3 }, Motif {}, Motif {}] }
  pieces = design(equilateral, Sizes { bar: 4.0, min_pane: 6.0 }, style).pieces
  expect pieces.any(piece => piece.level == 3) and pieces[1].bar == 4.0
  for a in pieces {
    expect pieces.all(b => (a.level < b.level) == (a.bar > b.bar))
  }
}

// `design` inspects its own circles, and panics if one isn't seated.
test "every circle is seated, whatever the opening and the style" (
  style: Style,
  pointedness: Pointedness,
  legs: u8,
  bar: u8,
  pane: u8,
) {
  arch = arch_of(pointedness, legs)
  sizes = Sizes { bar: 0.01 + F64(bar) / 16.0, min_pane: 4.0 + F64(pane) / 4.0 }
  expect are_circles_seated(design(arch, sizes, style).pieces)
}

// These circles touch four edges at once. They were once drawn twice, with one more in a light.
test "three round lights in a round arch carry two circles as wide as themselves" {
  style = Style { motifs: [Motif { lights: 3, drop: each(0.0, 1e-9), sharpening: 0.0 }; 3] }
  round = Arch { half_width: 120.0, offset: 0.0, legs: each(0.0, 160.0) }
  pieces = design(round, Sizes { bar: 1.0, min_pane: each(4.0, 30.0) }, style).pieces
  expect pieces.count(piece => {
    piece.level == 1 and piece.outline is :circle(radius) and radius.is_near(40.0, 1e-6)
  }) == 2
}

// Round numbers make the ties that random ones don't.
test "every circle is seated where the proportions are simple" {
  motif = Motif {
    lights: each(2, 3),
    drop: each(0.0, 0.25, 0.5, 1.0),
    sharpening: each(0.0, 0.125, 0.25),
  }

  for offset in [0.0, 1e-7, 1e-3, 40.0, 60.0, 120.0, 180.0, 1200.0] {
    for min_pane in [6.0, 20.0, 40.0, 60.0, 70.0] {
      arch = Arch { half_width: 120.0, offset, legs: 240.0 }
      window = design(arch, Sizes { bar: 1.0, min_pane }, Style { motifs: [motif; 3] })
      expect are_circles_seated(window.pieces)
    }
  }
}

// One circle was once held only at its top and its bottom, above the middle light.
test "three round lights that spring below a round arch carry a pair of circles" {
  style = Style { motifs: [Motif { lights: 3, drop: 0.3757548868594348, sharpening: 0.0 }; 3] }
  round = Arch { half_width: 120.0, offset: 0.0, legs: 19.0 }
  pieces = design(round, Sizes { bar: 0.01, min_pane: 55.25 }, style).pieces
  expect pieces.count(piece => piece.level == 1 and piece.outline is :circle(_)) == 2
}
