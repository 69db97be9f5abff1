// Arches and checks that the tests of several modules share.
import ./geometry { Arch, Point }
import ./opening { Pointedness }
import ./patch { Patch }

pub const equilateral = Arch { half_width: 120.0, offset: 120.0, legs: 300.0 }

// An arch as wide as that one, for a test that draws its shape at random.
pub fn arch_of(pointedness: Pointedness, legs: u8) -> Arch {
  Arch { half_width: 120.0, offset: 120.0 * pointedness, legs: F64(legs) }
}

// The patch is closed, and holds its disc. `room` is how far a point is from the stone, which has
// to be zero all along the patch's sides.
pub fn check_patch(patch: Patch, slack: F64, room: fn(Point) -> F64) {
  for at, side in patch.sides {
    next = patch.sides[(at + 1) % patch.sides.size]
    expect (side.at(1.0) - next.at(0.0)).length() <= slack
    expect [0.0, 0.3, 0.5, 1.0].all(share => room(side.at(share)).abs() <= slack)
    expect side.distance(patch.disc.centre) >= patch.disc.diameter / 2.0 - slack
  }

  expect patch.disc.diameter > 0.0 and room(patch.disc.centre) >= patch.disc.diameter / 2.0 - slack
}
