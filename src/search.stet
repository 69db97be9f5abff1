// Finds where a condition stops holding, by halving the range that's left.

// Returns the number nearest to `toward` at which `holds` is true, or `from` if there's none. Once
// it's false on the way from `from` to `toward`, it has to stay false.
pub fn furthest(from: F64, toward: F64, holds: fn(F64) -> Bool) -> F64 {
  if holds(toward) { return toward }
  var good = from, bad = toward
  for _ in 0..48 {
    middle = (good + bad) / 2.0
    if holds(middle) { good = middle } else { bad = middle }
  }

  good
}

expect furthest(0.0, 2.0, x => x * x <= 2.0).is_near(2.0.sqrt(), 1e-12)
expect furthest(2.0, 0.0, x => x >= 0.5) == 0.5
expect furthest(0.0, 2.0, x => x < 3.0) == 2.0
expect furthest(0.0, 2.0, x => x < 0.0) == 0.0
