import ./division { Sizes }
import ./helpers { equilateral }
import ./style { Motif, Style }
import ./tracery

fn window_with_foil(lobes: Int) -> Window {
  style = Style { motifs: [Motif {}, Motif { lobes }, Motif {}] }
  tracery.design(equilateral, Sizes { bar: 6.0, min_pane: 55.0 }, style)
}

test "windows that begin alike are told apart by their finer tracery" {
  row = [4, 3, 3, 4, 3].map(lobes => window_with_foil(lobes))
  precision = Precision.to_show(6.0)
  expect svg.draw_start(row[0], precision).text() == svg.draw_start(row[1], precision).text()
  expect for_row(row, precision, none) == [:repeated(2, 1), :repeated(3, 0), :repeated(4, 1)]
}
