// The command: reads the openings, designs a window for each, and writes them as one SVG.
import cli
import io
import system
import ./division { Sizes }
import ./geometry { Arch }
import ./opening { Length }
import ./path { Precision }
import ./piece { Window }
import ./style
import ./svg
import ./tracery

// Draws a row of Gothic windows as an SVG. Give every length in the same unit.
data Options {
  // WIDTHxHEIGHT or WIDTHxHEIGHT:POINTEDNESS, where 0 is round and 1, the default, is equilateral
  openings: Openings,
  pane: Length,    // the smallest useful pane
  bar: Length,     // the thickness of the main bars
  seed: Int = 1,   // chooses the family of designs
  out: cli.File?,  // where to save the SVG, in place of printing it
}

type Openings = List<Text> where it.size > 0

Options is cli.Cli {
  openings as "OPENING", bar as "--bar LENGTH", pane as "--pane LENGTH", out as "-o --out FILE"
}

fn report_error(exit_code: u8, message: Str) -> u8 {
  io.report(exit_code, "tracery: {system.unquoted_line(message)}")
}

fn read_arch(text: Str, min_pane: Length) -> Arch {
  given = opening.parse(text)
  given.check_detail(min_pane)
  given.arch()
}

fn main() -> u8 {
  options = cli.read<Options>("tracery") catch e { return cli.report(e) }
  sizes = Sizes { bar: options.bar, min_pane: opening.least_reaching(options.pane) }
  var windows = List<Window>()
  for index, text in options.openings {
    arch = read_arch(text, options.pane) catch problem {
      return report_error(2, "opening {text}: {problem.message()}")
    }

    windows.push(tracery.design(arch, sizes, style.for_window(options.seed, index)))
  }

  picture = svg.draw_row(windows, Precision.to_show(min(options.bar, options.pane)))
  io.save_or_print(options.out?.path(), add => add(picture)) catch e {
    return report_error(1, "couldn't write the picture: {e}")
  }

  0
}
