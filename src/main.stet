// The command: reads the openings, designs a window for each, and writes their picture, their
// cutting drawing or their list of gels.
import cli
import io
import system
import ./allowance { least_reaching }
import ./division { Sizes }
import ./drawing
import ./gels
import ./geometry { Arch }
import ./opening { Length }
import ./piece { Window }
import ./precision { Precision }
import ./scale { Cutting, Reduction, Scale, Unit }
import ./style
import ./svg
import ./tracery
import ./warning

// Draws a row of Gothic windows as an SVG. Give every length in the same unit.
data Options {
  // WIDTHxHEIGHT or WIDTHxHEIGHT:POINTEDNESS, where 0 is round and 1, the default, is equilateral
  openings: Openings,
  pane: Length,         // the smallest useful pane
  bar: Length,          // the thickness of the main bars
  min_bar: Length?,     // thickens thinner bars to this, and makes their level the last
  seed: Int = 1,        // chooses the family of designs
  unit: Unit?,          // what the lengths are in, so that the SVG prints at its true size
  scale: cli.AnyText?,  // N or 1:N, such as 25 or 1:25, with N from 1, the default, to 1000
  cut: Bool,            // writes a cutting drawing, in place of the picture
  list: Bool,           // lists each hole's glass and size as cut, in place of the picture
  cutter: Length?,      // the real cutter's diameter, or a tenth of the smallest pane as cut
  out: cli.File?,       // where to save the output, in place of printing it
}

type Openings = List<Text> where it.size > 0

Options is cli.Cli {
  openings as "OPENING",
  bar as "--bar LENGTH",
  min_bar as "--min-bar LENGTH",
  pane as "--pane LENGTH",
  out as "-o --out FILE",
  unit as "--unit",
  scale as "--scale SCALE",
  cutter as "--cutter LENGTH"
}

type Output = picture(Scale?) | drawing(Cutting) | list(Cutting)

fn Output.cutting(self) -> Cutting? {
  match self {
    :picture(_) => none
    :drawing(cutting) | :list(cutting) => cutting
  }
}

// The ways in which options can be wrong that cli doesn't check.
table Refusal        | message: Str {
  bad_scale          | "--scale has to be N or 1:N, with N from 1 to 1000"
  cut_with_list      | "--cut and --list can't be used together"
  cut_without_unit   | "--cut needs --unit"
  list_without_unit  | "--list needs --unit"
  scale_without_unit | "--scale needs --unit"
  unused_cutter      | "--cutter needs --cut or --list"
  wide_cutter        | "--cutter is wider than the smallest pane as cut"
  thick_min_bar      | "--min-bar is thicker than --bar"
}

fn Options.sizes(self) -> Sizes {
  min_bar = @min_bar else 0.0
  if @bar < least_reaching(min_bar) { fail Refusal.thick_min_bar }
  Sizes { bar: @bar, min_pane: least_reaching(@pane), min_bar }
}

// The scale is read here and not by cli, so that every refusal of it gives the range.
fn Options.reduction(self) -> Reduction {
  given = @scale else return 1.0
  scale.parse_reduction(given.text()) else fail Refusal.bad_scale
}

fn Options.output(self) -> Output {
  reduction = @reduction()
  is_picture = not @cut and not @list
  if @cut and @list { fail Refusal.cut_with_list }
  if is_picture and @cutter is not none { fail Refusal.unused_cutter }
  unit = @unit else {
    if @cut { fail Refusal.cut_without_unit }
    if @list { fail Refusal.list_without_unit }
    if @scale is not none { fail Refusal.scale_without_unit }
    return :picture(none)
  }

  true_scale = Scale { unit, reduction }
  if is_picture { return :picture(true_scale) }
  cutting = true_scale.cutting(@cutter, @pane) else fail Refusal.wide_cutter
  if @cut { :drawing(cutting) } else { :list(cutting) }
}

fn report_error(exit_code: u8, message: Str) -> u8 {
  io.report(exit_code, "tracery: {system.unquoted_line(message)}")
}

fn read_arch(text: Str, min_pane: Length) -> Arch {
  given = opening.parse(text)
  given.check_detail(min_pane)
  given.arch()
}

fn main() -> u8 {
  options = cli.read<Options>("tracery") catch e { return cli.report(e) }
  output = options.output() catch refusal { return report_error(2, refusal.message) }
  sizes = options.sizes() catch refusal { return report_error(2, refusal.message) }
  var windows = List<Window>()
  for index, text in options.openings {
    arch = read_arch(text, options.pane) catch problem {
      return report_error(2, "opening {text}: {problem.message()}")
    }

    windows.push(tracery.design(arch, sizes, style.for_window(options.seed, index)))
  }

  precision = Precision.to_show(min(options.bar, options.pane))
  (name, text) = match output {
    :picture(true_scale) => ("picture", svg.draw_row(windows, precision, true_scale))
    :drawing(cutting) => ("drawing", drawing.draw_row(windows, precision, cutting))
    :list(cutting) => ("list", gels.list(windows, cutting))
  }

  io.save_or_print(options.out?.path(), add => add(text)) catch e {
    return report_error(1, "couldn't write the {name}: {e}")
  }

  // These come last, so that the output doesn't scroll them out of sight.
  for found in warning.for_row(windows, precision, output.cutting()) {
    io.print_error("tracery: {found.message()}")
  }

  0
}
