// The choices that give a window its character.
import ./foil { Lobes }

// The number of circles around a rose. It's even, so that one is at the top and one at the bottom.
pub type Petals = Int where it == 6 or it == 8 or it == 10

// How the openings at one level are subdivided, where there's room.
pub data Motif {
  lights: Int where 2 <= it <= 3 = 2,

  // How far the lights spring below their arch, in its half-widths. More makes a larger circle.
  drop: F64 where 0.0 <= it <= 1.0 = 0.4,
  lobes: Lobes = 4,
  petals: Petals = 6,
}

// The levels use the motifs in turn. Nothing else is chosen as a window is designed, so openings
// of the same shape and level always get the same tracery.
pub data Style { motifs: [Motif; 3] = [Motif {}; 3] }

// The motif for the parts at `level`, which starts at 1.
pub fn Style.motif(self, level: Size) -> Motif { @motifs[(level + 2) % 3] }
