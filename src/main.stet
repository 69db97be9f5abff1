// The command: reads the openings, designs a window for each, and writes them as one SVG.
import cli
import io
import system
import ./division { Sizes }
import ./geometry { Arch }
import ./opening { Length }
import ./path { Precision }
import ./piece { Window }
import ./scale { Reduction, Scale, Unit }
import ./style
import ./svg
import ./tracery

// Draws a row of Gothic windows as an SVG. Give every length in the same unit.
data Options {
  // WIDTHxHEIGHT or WIDTHxHEIGHT:POINTEDNESS, where 0 is round and 1, the default, is equilateral
  openings: Openings,
  pane: Length,       // the smallest useful pane
  bar: Length,        // the thickness of the main bars
  seed: Int = 1,      // chooses the family of designs
  unit: Unit?,        // what the lengths are in, so that the SVG prints at its true size
  scale: Reduction?,  // makes the piece at 1:N, from 1, the default, to 1000
  out: cli.File?,     // where to save the SVG, in place of printing it
}

type Openings = List<Text> where it.size > 0

Options is cli.Cli {
  openings as "OPENING",
  bar as "--bar LENGTH",
  pane as "--pane LENGTH",
  out as "-o --out FILE",
  unit as "--unit",
  scale as "--scale N"
}

// The ways in which options can be wrong together.
table Refusal        | message: Str {
  scale_without_unit | "--scale needs --unit"
}

fn Options.true_scale(self) -> Scale? {
  if @unit is some(unit) { return Scale { unit, reduction: @scale else 1.0 } }
  if @scale is not none { fail Refusal.scale_without_unit }
  none
}

fn report_error(exit_code: u8, message: Str) -> u8 {
  io.report(exit_code, "tracery: {system.unquoted_line(message)}")
}

fn read_arch(text: Str, min_pane: Length) -> Arch {
  given = opening.parse(text)
  given.check_detail(min_pane)
  given.arch()
}

fn main() -> u8 {
  options = cli.read<Options>("tracery") catch e { return cli.report(e) }
  true_scale = options.true_scale() catch refusal { return report_error(2, refusal.message) }
  sizes = Sizes { bar: options.bar, min_pane: opening.least_reaching(options.pane) }
  var windows = List<Window>()
  for index, text in options.openings {
    arch = read_arch(text, options.pane) catch problem {
      return report_error(2, "opening {text}: {problem.message()}")
    }

    windows.push(tracery.design(arch, sizes, style.for_window(options.seed, index)))
  }

  picture = svg.draw_row(windows, Precision.to_show(min(options.bar, options.pane)), true_scale)
  io.save_or_print(options.out?.path(), add => add(picture)) catch e {
    return report_error(1, "couldn't write the picture: {e}")
  }

  0
}
