import ./division { Sizes }
import ./geometry { Arch }
import ./style { Style }
import ./tracery

test "the edge goes around the sill and the frame, which is rounded over its tip" {
  window = tracery.design(
    Arch { half_width: 1.5, offset: 3.0, legs: 5.0 },
    Sizes { bar: 0.6, min_pane: 9.0 },
    Style {},
  )
  expect outline_data(outer_edge(window), origin, Precision.to_show(100.0))
    == "M-2.5 0 L-2.5 5 L-3 5 L-3 6 L3 6 L3 5 L2.5 5 L2.5 0 "
      + "A5.5 5.5 0 0 0 0.3 -4.4 A0.5 0.5 0 0 0 -0.3 -4.4 A5.5 5.5 0 0 0 -2.5 0 Z"
}
