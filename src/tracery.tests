import ./style { Motif }

const equilateral = Arch { half_width: 120.0, offset: 120.0, legs: 300.0 }

fn lights_at(window: Window, level: Int) -> Int {
  window.pieces.count(piece => {
    piece.level == level and piece.role is :opening and piece.outline is :arch(_)
  })
}

test "lights nest until the next ones would be too narrow" {
  // The panes of the lights at each level would be 110, 49 and 20.9 wide.
  (min_pane, counts) =
    each((110.1, [0, 0, 0]), (49.1, [2, 0, 0]), (21.0, [2, 4, 0]), (20.8, [2, 4, 8]))
  window = design(equilateral, Sizes { bar: 10.0, min_pane }, Style {})
  expect [lights_at(window, 1), lights_at(window, 2), lights_at(window, 3)] == counts
}

test "bars that fill the opening leave just the frame" {
  expect design(equilateral, Sizes { bar: each(120.0, 1e9), min_pane: 1.0 }, Style {}).pieces.size
    == 1
}

test "the bars are thinner at each level" {
  style = Style { motifs: [Motif { lights: 3 }, Motif {}, Motif {}] }
  pieces = design(equilateral, Sizes { bar: 4.0, min_pane: 6.0 }, style).pieces
  expect pieces.any(piece => piece.level == 3) and pieces[1].bar == 4.0
  for a in pieces {
    expect pieces.all(b => (a.level < b.level) == (a.bar > b.bar))
  }
}
