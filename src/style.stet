// The choices that give a window its character.
import random
import ./foil { Lobes }

// The number of circles around a rose. It's even, so that one is at the top and one at the bottom.
pub type Petals = Int where it == 6 or it == 8 or it == 10

// How the openings at one level are subdivided, where there's room.
pub data Motif {
  lights: Int where 2 <= it <= 3 = 2,

  // How far the lights spring below their arch, in its half-widths. More makes a larger circle.
  drop: F64 where 0.0 <= it <= 1.0 = 0.4,

  // What's added to the pointedness that the lights take from their arch.
  sharpening: F64 where 0.0 <= it <= 0.25 = 0.25,
  lobes: Lobes = 4,
  petals: Petals = 6,
}

// The motif with its lights set somewhere from high and sharp, at 0, to low and blunt, at 1.
pub fn Motif.lowered(self, share: F64) -> Motif {
  Motif { ..self, drop: 0.15 + 0.6 * share, sharpening: 0.25 * (1.0 - share) }
}

// The levels use the motifs in turn. Nothing else is chosen as a window is designed, so openings
// of the same shape and level always get the same tracery.
pub data Style { motifs: [Motif; 3] = [Motif {}; 3] }

// The motif for the parts at `level`, which starts at 1.
pub fn Style.motif(self, level: Size) -> Motif { @motifs[(level + 2) % 3] }

const golden_step = 0.6180339887498949

fn in_turn<T: Copy>(choices: [T], turn: Int) -> T { choices[turn.floor_mod(choices.size)] }

// Returns the style of the window at `index` in a row. The seed chooses the finest details, which
// the whole row shares. The bolder ones change from each window to the next.
pub fn for_window(seed: Int, index: Size) -> Style {
  var family = random.new(seed)
  shared = Motif { drop: 0.1 + 0.3 * family.float(), lobes: family.between(4, 6) }
  turn = family.below(60) + index

  // Steps of the golden ratio never repeat, and put neighbours far apart.
  spread = (family.float() + golden_step * F64(index)).floor_mod(1.0)
  main = Motif { lights: in_turn([2, 3, 2, 2, 3], turn) }.lowered(spread)
  second = Motif {
    ..shared,
    lights: if main.lights == 2 { in_turn([2, 2, 3, 2, 2], turn) } else { 2 },
    lobes: in_turn([6, 4, 8, 5], turn),
    petals: in_turn([6, 8, 10], turn),
  }

  Style { motifs: [main, second, shared] }
}

test "a row shares its finest motif, and no two of its windows share their boldest" (seed: Int) {
  styles = List.filled_by(40, index => for_window(seed, index))
  for index, style in styles {
    expect style.motif(3) == styles[0].motif(3)
    expect styles[..index].all(other => (other.motif(1).drop - style.motif(1).drop).abs() > 0.005)
    expect index == 0 or style.motif(2).lobes != styles[index - 1].motif(2).lobes
  }
}
