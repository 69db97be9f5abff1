import ./division { Sizes }
import ./helpers { equilateral }
import ./style { Style }
import ./tracery

fn window_with(min_pane: F64) -> Window {
  tracery.design(equilateral, Sizes { bar: 6.0, min_pane }, Style {})
}

// The nest's pieces, as they're found by walking it. Its opening has to be at `level`.
fn walk(nest: Nest, level: Int) -> List<Piece> {
  expect nest.opening().role is :opening and nest.opening().level == level
  expect nest.parts().is_empty() != nest.is_subdivided()
  var found: List<Piece> = [nest.opening()]
  if nest.rim() is some(rim) {
    expect rim.role is :rim and rim.level == level + 1
    found.push(rim)
  }

  for part in nest.parts() { found += walk(part, level + 1) }
  found
}

test "walking a window's nests finds each piece once, in its role and at its level" {
  window = window_with(each(500.0, 200.0, 110.0, 20.0, 5.0))
  expect walk(Nest(window), 0) == window.pieces
}

test "a window begins with its frame, and any rim and first part" {
  (min_pane, count) = each((500.0, 1), (110.0, 3))
  window = window_with(min_pane)
  expect Nest(window).through_first_part() == window.pieces[..count]
}
