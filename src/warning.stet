// What the designer is told about a row that's written all the same.
import ./hole { stays_solid }
import ./path { Precision }
import ./piece { Window }
import ./scale { Cutting }
import ./svg

// Windows count from 0 here, and from 1 in the messages.
pub type Warning = solid(window: Size) | repeated(window: Size, earliest: Size)

pub fn Warning.message(self) -> Text {
  match self {
    :solid(window) => "window {window + 1} stays solid: the cutter doesn't fit its opening"
    :repeated(window, earliest) => {
      "window {window + 1} is identical to window {earliest + 1}: try a smaller --pane"
    }
  }
}

// Returns a text for each window. Two are equal just if the picture draws the same shapes for both.
// A window can take seconds to draw, so that's only done if another begins as it does.
fn likenesses_of(windows: [Window], precision: Precision) -> List<Text> {
  starts = windows.map(window => svg.draw_start(window, precision).into_text())
  var counts = Map<Text, Int>()
  for start in starts { counts.increment(start) }
  List.filled_by(windows.size, at => {
    is_shared = counts[starts[at]] > 1
    if is_shared { svg.draw_shapes(windows[at], precision).into_text() } else { starts[at] }
  })
}

fn warnings_for(are_solid: [Bool], likenesses: [Text]) -> List<Warning> {
  require are_solid.size == likenesses.size

  var warnings = List<Warning>(), first_with = Map<Text, Size>()
  for at, likeness in likenesses {
    if are_solid[at] { warnings.push(:solid(at)) }
    earliest = first_with.get_or_insert(likeness, at)
    if earliest < at { warnings.push(:repeated(at, earliest)) }
  }

  warnings
}

// `precision` is the picture's, whatever is written. `cutting` is none for the picture.
pub fn for_row(windows: [Window], precision: Precision, cutting: Cutting?) -> List<Warning> {
  are_solid = windows.map(window => cutting is some(given) and stays_solid(window, given.cutter))
  warnings_for(are_solid, likenesses_of(windows, precision))
}
