// What the designer is told about a row that's written all the same.
import ./hole { stays_solid }
import ./piece { Window }
import ./scale { Cutting }

// Windows count from 0 here, and from 1 in the messages.
pub type Warning = | solid(window: Size)

pub fn Warning.message(self) -> Text {
  match self {
    :solid(window) => "window {window + 1} stays solid: the cutter doesn't fit its opening"
  }
}

// `cutting` is none for the picture.
pub fn for_row(windows: [Window], cutting: Cutting?) -> List<Warning> {
  var warnings = List<Warning>()
  for at, window in windows {
    if cutting is some(given) and stays_solid(window, given.cutter) { warnings.push(:solid(at)) }
  }

  warnings
}
