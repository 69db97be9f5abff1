// Turns a piece or a cut outline into SVG path data, made only of straight lines and circular arcs.
import math { pi }
import ./foil { Foil, head_cusp, head_lobe_radius }
import ./geometry { Arch, Point, direction, point }
import ./patch { Side }
import ./piece { Piece, Place }
import ./precision { Precision }

// Every arc turns counterclockwise, by less than half a turn. Near half a turn, rounding an arc's
// ends would move its centre a long way.
type Step = move(Point) | line(Point) | arc(radius: F64, to: Point) | close

// The path is left open at the sill, where no bar runs.
fn arch_steps(arch: Arch) -> List<Step> {
  [
    :move(point(arch.half_width, -arch.legs)),
    :line(point(arch.half_width, 0.0)),
    :arc(arch.radius(), point(0.0, arch.rise())),
    :arc(arch.radius(), point(-arch.half_width, 0.0)),
    :line(point(-arch.half_width, -arch.legs)),
  ]
}

fn circle_steps(radius: F64) -> List<Step> {
  [
    :move(point(radius, 0.0)),
    :arc(radius, point(0.0, radius)),
    :arc(radius, point(-radius, 0.0)),
    :arc(radius, point(0.0, -radius)),
    :arc(radius, point(radius, 0.0)),
    :close,
  ]
}

// Each lobe is two arcs, from a cusp to its tip and on to the next cusp.
fn foil_steps(foil: Foil) -> List<Step> {
  half_turn = foil.half_turn()
  var steps: List<Step> = [:move(direction(pi / 2.0 - half_turn) * foil.cusp_distance())]
  for lobe in 0..foil.lobes {
    angle = pi / 2.0 + 2.0 * half_turn * F64(lobe)
    steps.push(:arc(foil.lobe_radius(), direction(angle) * foil.radius))
    steps.push(:arc(foil.lobe_radius(), direction(angle + half_turn) * foil.cusp_distance()))
  }

  steps + [:close]
}

fn cusped_steps(arch: Arch) -> List<Step> {
  cusp = head_cusp(arch)
  lobe = head_lobe_radius(arch)
  [
    :move(point(arch.half_width, -arch.legs)),
    :line(point(arch.half_width, 0.0)),
    :arc(lobe, cusp),
    :arc(lobe, point(0.0, arch.rise())),
    :arc(lobe, point(-cusp.x, cusp.y)),
    :arc(lobe, point(-arch.half_width, 0.0)),
    :line(point(-arch.half_width, -arch.legs)),
  ]
}

// SVG's y axis points down.
fn point_text(at: Point, precision: Precision) -> Text {
  "{precision.text(at.x)} {precision.text(-at.y)}"
}

pub fn path_data(piece: Piece, precision: Precision) -> Text {
  steps = match piece.outline {
    :arch(arch) => arch_steps(arch)
    :circle(radius) => circle_steps(radius)
    :foil(foil) => foil_steps(foil)
    :cusped(arch) => cusped_steps(arch)
  }

  commands = steps.map(step => match step {
    :move(to) => "M{point_text(piece.place.locate(to), precision)}"
    :line(to) => "L{point_text(piece.place.locate(to), precision)}"
    :arc(radius, to) => {
      size = precision.text(radius)
      "A{size} {size} 0 0 0 {point_text(piece.place.locate(to), precision)}"
    }
    :close => "Z"
  })

  commands.join(" ")
}

// The most radians that one arc of a cut outline turns, which is well under half a turn.
const longest_turn = 2.0

// A closed outline. Each side is drawn up to where the next begins, so that it ends where it began,
// and one that's too short to show is left out.
pub fn outline_data(sides: [Side], place: Place, precision: Precision) -> Text {
  var last = point_text(place.locate(sides[0].at(0.0)), precision), drawn = "M{last}"
  for at, side in sides {
    (command, turn) = match side {
      :line(_, _) => ("L", 0.0)
      :inside(arc) | :outside(arc) => {
        size = precision.text(arc.circle.radius)
        ("A{size} {size} 0 0 {if side is :inside(_) { 0 } else { 1 }} ", arc.sweep)
      }
    }

    count = 1 + ((turn / longest_turn).to_int() else panic("an arc turns once at most"))
    for step in 1..=count {
      end = if step < count {
        side.at(F64(step) / F64(count))
      } else {
        sides[(at + 1) % sides.size].at(0.0)
      }

      next = point_text(place.locate(end), precision)
      if next != last { drawn.add(" {command}{next}") }
      last = next
    }
  }

  drawn + " Z"
}

test "an arch is two legs and two arcs" {
  piece = Piece {
    outline: :arch(Arch { half_width: 2.0, offset: 3.0, legs: 5.0 }),
    level: 0,
    bar: 1.0,
  }

  expect path_data(piece, Precision.to_show(1.0))
    == "M2 5 L2 0 A5 5 0 0 0 0 -4 A5 5 0 0 0 -2 0 L-2 5"
}

test "a foil is two arcs for each lobe, and ends where it began" {
  lobes = each(3..=8)
  piece = Piece { outline: :foil(Foil { radius: 9.0, lobes }), level: 2, bar: 1.0 }
  drawn = path_data(piece, Precision.to_show(1.0))
  expect drawn.count("A") == 2 * lobes
  expect drawn.ends_with(" {drawn.cut('A').0.trim_prefix("M")}Z")
}
