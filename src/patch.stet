// A connected patch of glass, and the lines and arcs around it.
import math { tau }
import ./division { Spot }
import ./geometry { Arc, Point, angle_of, mirror }

// Part of the outline of a patch. It runs with the glass on its left.
pub type Side =
  | line(from: Point, to: Point)
  | inside(Arc)   // The glass is on the arc's hollow side, so it runs counterclockwise.
  | outside(Arc)  // It runs clockwise, from the arc's end to its start.

// The point that's this share of the way along.
pub fn Side.at(self, share: F64) -> Point {
  match self {
    :line(from, to) => from * (1.0 - share) + to * share
    :inside(arc) => arc.at(arc.start + arc.sweep * share)
    :outside(arc) => arc.at(arc.start + arc.sweep * (1.0 - share))
  }
}

// The share of the way along at which the side reaches a point on its line or its circle.
pub fn Side.share_at(self, target: Point) -> F64 {
  match self {
    :line(from, to) => (target - from).dot(to - from) / (to - from).length_squared()
    :inside(arc) => (angle_of(target - arc.circle.centre) - arc.start).floor_mod(tau) / arc.sweep
    :outside(arc) => 1.0 - Side.inside(arc).share_at(target)
  }
}

// The part that lies between two shares of the way along.
pub fn Side.between(self, first: F64, last: F64) -> Side {
  match self {
    :line(_, _) => :line(@at(first), @at(last))
    :inside(arc) => :inside(arc.between(first, last))
    :outside(arc) => :outside(arc.between(1.0 - last, 1.0 - first))
  }
}

pub fn Side.length(self) -> F64 {
  match self {
    :line(from, to) => (to - from).length()
    :inside(arc) | :outside(arc) => arc.circle.radius * arc.sweep
  }
}

pub fn Side.distance(self, target: Point) -> F64 {
  match self {
    :line(from, to) => {
      along = (to - from).normalize_or_zero()
      (target - from - along * (target - from).dot(along).clamp(0.0, (to - from).length())).length()
    }
    :inside(arc) | :outside(arc) => arc.distance(target)
  }
}

fn Side.reach(self, toward: Point) -> F64 {
  match self {
    :line(from, to) => max(from.dot(toward), to.dot(toward))
    :inside(arc) | :outside(arc) => arc.reach(toward)
  }
}

fn Side.mirrored(self) -> Side {
  match self {
    :line(from, to) => :line(mirror(to), mirror(from))
    :inside(arc) => :inside(arc.mirrored())
    :outside(arc) => :outside(arc.mirrored())
  }
}

// The mirror image of some sides, which runs the other way so that the glass is still on its left.
pub fn mirror_image(sides: [Side]) -> List<Side> { sides.reversed().map(side => side.mirrored()) }

// Continues the right half of an outline, which ends on the axis, with its mirror image.
pub fn with_left_half(right: [Side]) -> List<Side> { right + mirror_image(right) }

pub data Disc { centre: Point, diameter: F64 }

// Each side begins where the last one ends, all the way around. The disc lies in the patch. It's
// the largest that does, except in a main pane, where it's at least the size of the pane.
pub data Patch { sides: List<Side>, disc: Disc }

// How far the patch reaches along the unit vector `toward`.
pub fn Patch.reach(self, toward: Point) -> F64 {
  var furthest = -F64.infinity()
  for side in @sides { furthest = max(furthest, side.reach(toward)) }
  furthest
}

// A patch in the middle or the right half of an opening. One in the middle is symmetric.
pub data Placed { patch: Frozen<Patch>, spot: Spot }

pub fn Patch.placed(take self, spot: Spot) -> Placed { Placed { patch: Frozen.of(self), spot } }
