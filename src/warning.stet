// What the designer is told about a row that's written all the same.
import ./hole { stays_solid }
import ./piece { Window }
import ./precision { Precision }
import ./scale { Cutting }
import ./svg

// Windows count from 0 here, and from 1 in the messages.
pub type Warning = solid(window: Size) | repeated(window: Size, earliest: Size)

pub fn Warning.message(self) -> Text {
  match self {
    :solid(window) => "window {window + 1} stays solid: the cutter doesn't fit its opening"
    :repeated(window, earliest) => {
      "window {window + 1} is identical to window {earliest + 1}: try a smaller --pane"
    }
  }
}

// Returns a text for each window. Two are equal just if the picture draws the same shapes for both.
// A window can take seconds to draw, so that's only done if another begins as it does.
fn likenesses_of(windows: [Window], precision: Precision) -> List<Text> {
  starts = windows.map(window => svg.draw_start(window, precision).into_text())
  var counts = Map<Text, Int>()
  for start in starts { counts.increment(start) }
  List.filled_by(windows.size, at => {
    is_shared = counts[starts[at]] > 1
    if is_shared { svg.draw_shapes(windows[at], precision).into_text() } else { starts[at] }
  })
}

// Whether the row calls for this warning.
spec fn is_due(warning: Warning, are_solid: [Bool], likenesses: [Text]) -> Bool {
  match warning {
    :solid(window) => window < are_solid.size and are_solid[window]
    :repeated(window, earliest) => {
      earliest < window < likenesses.size
        and likenesses[earliest] == likenesses[window]
        and every other in 0..earliest { likenesses[other] != likenesses[window] }
    }
  }
}

// Warnings come in the windows' order, and a window's solid one is first.
spec fn rank(warning: Warning) -> Int {
  match warning {
    :solid(window) => 2 * window
    :repeated(window, _) => 2 * window + 1
  }
}

fn warnings_for(are_solid: [Bool], likenesses: [Text]) -> List<Warning> {
  require are_solid.size == likenesses.size

  claim every warning: Warning {
    result.has(warning) == is_due(warning, are_solid, likenesses)
  }

  claim every at in 1..result.size { rank(result[at - 1]) < rank(result[at]) }

  var warnings = List<Warning>(), first_with = Map<Text, Size>()
  for at, likeness in likenesses {
    invariant every warning: Warning {
      warnings.has(warning) == (rank(warning) < 2 * at and is_due(warning, are_solid, likenesses))
    }

    invariant every other in 0..at {
      first_with.get(likenesses[other]) is some(first) and first <= other
    }

    invariant every key, first in first_with { first < at and likenesses[first] == key }

    if are_solid[at] { warnings.push(:solid(at)) }
    earliest = first_with.get_or_insert(likeness, at)
    if earliest < at { warnings.push(:repeated(at, earliest)) }
  }

  warnings
}

// `precision` is the picture's, whatever is written. `cutting` is none for the picture.
pub fn for_row(windows: [Window], precision: Precision, cutting: Cutting?) -> List<Warning> {
  are_solid = windows.map(window => cutting is some(given) and stays_solid(window, given.cutter))
  warnings_for(are_solid, likenesses_of(windows, precision))
}
