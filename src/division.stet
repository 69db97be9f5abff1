// Subdivides one opening by one level. The centre lines of the new bars touch each other and the
// opening's edge.
import math { pi }
import ./allowance { least_reaching }
import ./foil { Foil, head_cusp }
import ./gap
import ./geometry { Arc, Arch, Circle, direction, point }
import ./least_bar { LeastBar }
import ./piece { Outline, Piece, Place, origin }
import ./search
import ./style { Motif, Petals }
import ./tangent { Edge }

// Each level's bars are this share of the thickness of those a level up, unless that's too thin.
pub const taper = 0.6

// Near zero or infinity, rounding would keep a bar from getting thinner. No design comes close:
// the thinnest main bar would take about 200 levels to leave this range.
pub type Thickness = F64 where 1e-50 <= it <= 1e50

// The thickness of one level's bars, the smallest useful pane, and the thinnest bar of any level.
pub data Sizes { bar: Thickness, min_pane: F64, min_bar: F64 = 0.0 }

// The sizes of the next level. Its bars have to be thinner, so there's none after `min_bar`.
pub fn Sizes.finer(self) -> Sizes? {
  // A level is only given up when these bars are already the thinnest.
  claim if result is none { @min_bar >= least_reaching(@bar) }

  tapered = @bar * taper
  if tapered >= least_reaching(@min_bar) { return Sizes { ..self, bar: tapered } }
  if @min_bar >= least_reaching(@bar) { return none }
  Sizes { ..self, bar: @min_bar }
}

// The frame is a level above the main bars, whose sizes these are.
pub fn Sizes.frame_bar(self) -> F64 { @bar / taper }

// What `min_bar` did to the window that was made of these pieces. Only its last level can have been
// thickened.
pub fn Sizes.least_bar(self, pieces: [Piece]) -> LeastBar {
  finest = pieces.max_by(piece => piece.level) else panic("a window has a frame")

  // This rounds differently from the steps of `finer`, so a flag that was set there would change
  // the picture's digits for some bars that are exactly a billionth under `min_bar`.
  tapered = @frame_bar() * taper.powi(finest.level)
  LeastBar { thickness: @min_bar, has_thickened_bars: tapered < least_reaching(finest.bar) }
}

pub fn Sizes.allows(self, outline: Outline) -> Bool { outline.pane_size(@bar) >= @min_pane }

// A division lists only its middle and its right half, so the left half can't differ.
pub type Spot =
  | centred(height: F64)
  | hanging(height: F64)  // The part is centred, and upside down.
  | paired(Place)         // The part is here, and at the mirror image of here.

// Where the part is, or the one on the right if it's paired.
pub fn Spot.place(self) -> Place {
  match self {
    :centred(height) => Place { ..origin, at: point(0.0, height) }
    :hanging(height) => Place { at: point(0.0, height), up: point(0.0, -1.0) }
    :paired(place) => place
  }
}

pub data Part { outline: Outline, spot: Spot }

// Lights follow their arch, but are never sharper than equilateral. A large circle would have only
// their tips to rest on.
fn light_pointedness(arch: Arch, motif: Motif) -> F64 {
  0.75 * min(arch.offset / arch.half_width, 1.0) + motif.sharpening
}

fn upright(x: F64, y: F64) -> Spot {
  if x == 0.0 { :centred(y) } else { :paired(Place { ..origin, at: point(x, y) }) }
}

fn circles_in(edges: [Edge], sizes: Sizes) -> List<Circle> {
  gap.fill(edges, radius => sizes.allows(:circle(radius)))
}

// How far the lights spring below their arch.
fn light_drop(arch: Arch, motif: Motif) -> F64 {
  motif.drop * min(arch.half_width, arch.legs / 2.0)
}

// One of `count` lights that stand side by side in the arch, or none if its pane is too small.
fn light_in(arch: Arch, count: Int, motif: Motif, sizes: Sizes) -> Arch? {
  half_width = arch.half_width / F64(count)
  light = Arch {
    half_width,
    offset: half_width * light_pointedness(arch, motif),
    legs: arch.legs - light_drop(arch, motif),
  }

  if sizes.allows(:arch(light)) { light } else { none }
}

// A row of `count` lights, with circles above them. Returns none unless there's room for both.
fn lights_and_circles(arch: Arch, count: Int, motif: Motif, sizes: Sizes) -> List<Part>? {
  light = try light_in(arch, count, motif, sizes)
  var parts = List<Part>(), head: List<Edge> = [:axis]
  for step in (count + 1) % 2..count by 2 {
    at = point(F64(step) * light.half_width, -light_drop(arch, motif))
    parts.push(Part { outline: :arch(light), spot: upright(at.x, at.y) })
    if step > 0 { head.push(:outside(light.left_arc(at))) }
    head.push(:tip(at + point(0.0, light.rise())))
    head.push(:outside(light.right_arc(at)))
  }

  head.push(:jamb(arch.half_width))
  head.push(:inside(arch.right_arc(origin.at)))
  circles = circles_in(head, sizes)
  if circles.is_empty() { return none }
  parts + circles.map(circle => {
    Part { outline: :circle(circle.radius), spot: upright(circle.centre.x, circle.centre.y) }
  })
}

// Two lights and a circle, for an arch that's too tight for the motif's own proportions. Lowering
// the lights shrinks them and enlarges the circle, so this finds the range in which both fit.
fn tight_lights_and_circles(arch: Arch, motif: Motif, sizes: Sizes) -> List<Part>? {
  lowest = search.furthest(0.0, 1.0, share => {
    light_in(arch, 2, motif.lowered(share), sizes) is not none
  })

  highest = search.furthest(lowest, 0.0, share => {
    lights_and_circles(arch, 2, motif.lowered(share), sizes) is not none
  })

  // Each motif takes its own place in the range, so that the windows of a row still differ.
  lights_and_circles(arch, 2, motif.lowered(highest + (lowest - highest) * motif.drop), sizes)
}

// Places a circle so that its top points away from the origin.
fn facing_outward(circle: Circle) -> Part {
  at = circle.centre
  spot: Spot = if at.x != 0.0 {
    :paired(Place { at, up: at.normalize_or_zero() })
  } else if at.y < 0.0 {
    :hanging(at.y)
  } else {
    :centred(at.y)
  }

  Part { outline: :circle(circle.radius), spot }
}

// A ring of equal circles around a hub, with smaller ones in the gaps. Returns none unless each
// petal has room for a foil, since one large foil looks better than a ring of plain circles.
fn rose(radius: F64, count: Petals, sizes: Sizes) -> List<Part>? {
  half_turn = pi / F64(count)
  petal_radius = radius * half_turn.sin() / (1.0 + half_turn.sin())
  trefoil = Foil { radius: petal_radius - sizes.bar / 2.0, lobes: 3 }
  finer = try sizes.finer()
  if not finer.allows(:foil(trefoil)) { return none }

  // These run clockwise from the top to the bottom, both of which are exactly on the axis.
  petals = List.filled_by(count / 2 + 1, i => {
    toward = direction(pi / 2.0 - 2.0 * half_turn * F64(i))
    x = if i == 0 or i == count / 2 { 0.0 } else { toward.x }
    Circle { centre: point(x, toward.y) * (radius - petal_radius), radius: petal_radius }
  })

  hub = Circle { centre: origin.at, radius: radius - 2.0 * petal_radius }
  rim = Edge.inside(Arc { circle: Circle { centre: origin.at, radius } })
  var circles = [hub] + petals
  for i in 1..petals.size {
    before = Edge.outside(Arc { circle: petals[i - 1] })
    after = Edge.outside(Arc { circle: petals[i] })
    circles += circles_in([before, after, rim], sizes)
    circles += circles_in([after, before, :outside(Arc { circle: hub })], sizes)
  }

  circles.map(facing_outward)
}

fn alone(outline: Outline) -> List<Part> { [Part { outline, spot: :centred(0.0) }] }

fn arch_proposals(arch: Arch, motif: Motif, sizes: Sizes) -> List<List<Part>> {
  var found = List<List<Part>>()
  for count in reverse 2..=motif.lights {
    if lights_and_circles(arch, count, motif, sizes) is some(parts) { found.push(parts) }
  }

  if found.is_empty() and tight_lights_and_circles(arch, motif, sizes) is some(parts) {
    found.push(parts)
  }

  // The cusps have to leave a bar's width of glass between them.
  if head_cusp(arch).x >= sizes.bar { found.push(alone(:cusped(arch))) }
  found
}

fn circle_proposals(radius: F64, motif: Motif, sizes: Sizes) -> List<List<Part>> {
  var found = [motif.petals, 6].filter_map(count => rose(radius, count, sizes))
  for lobes in reverse 3..=motif.lobes { found.push(alone(:foil(Foil { radius, lobes }))) }
  found
}

// The ways to subdivide an opening, with the motif's own first and then those that need less room.
fn proposals(opening: Outline, motif: Motif, sizes: Sizes) -> List<List<Part>> {
  match opening {
    :arch(arch) => arch_proposals(arch, motif, sizes)
    :circle(radius) => circle_proposals(radius, motif, sizes)
    :foil(_) | :cusped(_) => []
  }
}

// Returns the parts that the opening is subdivided into, or none if it has no room for any.
pub fn divide(opening: Outline, motif: Motif, sizes: Sizes) -> List<Part>? {
  claim if result is some(parts) {
    every part in parts { part.outline.pane_size(sizes.bar) >= sizes.min_pane }
  }

  // It doesn't give up while the simplest leaf shape would fit.
  claim if opening is :circle(radius) and sizes.allows(:foil(Foil { radius, lobes: 3 })) {
    result is not none
  }

  claim if opening is :arch(arch)
      and sizes.allows(:cusped(arch))
      and head_cusp(arch).x >= sizes.bar {
    result is not none
  }

  proposals(opening, motif, sizes)
    .first_where(parts => parts.all(part => sizes.allows(part.outline)))
}
