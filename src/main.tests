// These tests run the real main on a simulated machine. Those in command/ share their helpers.
import server/scenarios { CommandResult, read_file, run_command }

pub fn with_tool(scene: fn()) { scenarios.run(main, autostart: false, scene) }

pub fn refusal(message: Str) -> CommandResult {
  CommandResult { exit_code: 2, stderr: "tracery: {message}\n" }
}

// The shapes of each window in the picture, without its position in the row.
pub fn pictured_windows(arguments: Str) -> List<Text> {
  picture = run_command(arguments).stdout
  windows = picture.split_text("<g class='window'").list()
  windows[1..].map(window => (window.cut('\n').1 else "").trim_suffix("</svg>\n"))
}

// The list has these lines below its heading, whether it's printed or saved.
pub fn check_list(arguments: Str, lines: Str, warnings: Str = "") {
  heading = "window,hole,glass,x,top,width,height\n"
  list = if lines.is_empty() { heading } else { "{heading}{lines}\n" }
  with_tool(() => {
    expect run_command("--list {arguments}") == CommandResult { stdout: list, stderr: warnings }
    expect run_command("--list {arguments} -o gels.csv") == CommandResult { stderr: warnings }
    expect read_file("gels.csv") == list
  })
}

test "an opening with no tracery is one hole" with scenarios {
  check_list(
    "--unit mm --bar 30 --pane 500 450x1800:2",
    """
      1,1,sapphire,0.0,1800.0,450.0,1800.0
      """,
  )
}

test "scraps are listed, by highest top and then lowest x" with scenarios {
  check_list(
    "--unit mm --cutter 6 --bar 40 --pane 380 --seed 5 900x2100",
    """
      1,1,ruby,0.0,2076.8,229.1,81.2
      1,2,emerald,0.0,1974.4,638.6,638.6
      1,3,ruby,-341.9,1666.6,176.2,455.6
      1,4,ruby,341.9,1666.6,176.2,455.6
      1,5,sapphire,-225.0,1357.2,386.0,1357.2
      1,6,sapphire,225.0,1357.2,386.0,1357.2
      1,7,ruby,0.0,1304.8,160.2,144.9
      1,8,ruby,-358.2,1282.6,76.1,126.0
      1,9,ruby,-91.8,1282.6,76.1,126.0
      1,10,ruby,91.8,1282.6,76.1,126.0
      1,11,ruby,358.2,1282.6,76.1,126.0
      """,
  )
}

test "a cutter as wide as the pane cuts only the main panes here" with scenarios {
  check_list(
    "--unit mm --cutter 380 --bar 40 --pane 380 --seed 5 900x2100",
    """
      1,1,emerald,0.0,1974.4,638.6,638.6
      1,2,sapphire,-225.0,1357.2,386.0,1357.2
      1,3,sapphire,225.0,1357.2,386.0,1357.2
      """,
  )
}

test "feet are listed in inches, and each window counts its own holes" with scenarios {
  check_list(
    "--unit ft --bar 0.15 --pane 0.8 --seed 20 1.2x5:2 3x7",
    """
      1,1,sapphire,0.00,58.74,12.60,58.74
      2,1,ruby,0.00,82.96,9.89,3.57
      2,2,gold,0.00,77.88,25.53,25.53
      2,3,sapphire,-8.21,77.07,7.48,7.48
      2,4,sapphire,8.21,77.07,7.48,7.48
      2,5,ruby,-13.75,64.53,6.70,17.38
      2,6,ruby,13.75,64.53,6.70,17.38
      2,7,sapphire,-8.21,60.64,7.48,7.48
      2,8,sapphire,8.21,60.64,7.48,7.48
      2,9,sapphire,-9.00,52.25,15.12,52.25
      2,10,sapphire,9.00,52.25,15.12,52.25
      2,11,ruby,0.00,50.31,5.96,5.29
      2,12,ruby,-14.26,49.13,2.63,4.31
      2,13,ruby,-3.74,49.13,2.63,4.31
      2,14,ruby,3.74,49.13,2.63,4.31
      2,15,ruby,14.26,49.13,2.63,4.31
      """,
  )
}

test "centimetres are listed in millimetres, and each petal of a rose has its line" with scenarios {
  check_list(
    "--unit cm --cutter 12 --bar 6 --pane 14 --seed 5 240x260:0.5",
    """
      1,1,gold,0.0,2472.7,365.4,365.4
      1,2,gold,-366.3,2246.4,335.7,335.7
      1,3,gold,366.3,2246.4,335.7,335.7
      1,4,gold,0.0,2049.7,365.4,365.4
      1,5,emerald,-772.5,1970.2,156.9,156.9
      1,6,emerald,772.5,1970.2,156.9,156.9
      1,7,gold,-366.3,1823.4,335.7,335.7
      1,8,gold,366.3,1823.4,335.7,335.7
      1,9,violet,-832.7,1740.9,317.6,294.6
      1,10,violet,832.7,1740.9,317.6,294.6
      1,11,gold,0.0,1626.8,365.4,365.4
      1,12,emerald,-1034.9,1385.8,176.2,176.2
      1,13,emerald,1034.9,1385.8,176.2,176.2
      1,14,violet,-600.0,1345.6,455.7,441.6
      1,15,violet,600.0,1345.6,455.7,441.6
      1,16,ruby,-993.2,1240.3,287.1,471.6
      1,17,ruby,-206.8,1240.3,287.1,471.6
      1,18,ruby,206.8,1240.3,287.1,471.6
      1,19,ruby,993.2,1240.3,287.1,471.6
      1,20,emerald,0.0,1172.6,181.4,181.4
      1,21,emerald,-885.0,925.9,259.8,259.8
      1,22,emerald,-315.0,925.9,259.8,259.8
      1,23,emerald,315.0,925.9,259.8,259.8
      1,24,emerald,885.0,925.9,259.8,259.8
      1,25,sapphire,-1018.5,694.7,232.4,694.7
      1,26,sapphire,-751.5,694.7,232.4,694.7
      1,27,sapphire,-448.5,694.7,232.4,694.7
      1,28,sapphire,-181.5,694.7,232.4,694.7
      1,29,sapphire,181.5,694.7,232.4,694.7
      1,30,sapphire,448.5,694.7,232.4,694.7
      1,31,sapphire,751.5,694.7,232.4,694.7
      1,32,sapphire,1018.5,694.7,232.4,694.7
      """,
  )
}

test "a cutter at the limit cuts panes that are at the limit" with scenarios {
  // The two lights leave panes of 0.2, and so, nearly, does the narrower window.
  width = each("0.6", "0.5999999997")
  cutter = each("--cutter 0.2", "--cutter 0.2000000001", "--scale 3 --cutter 0.06666666667")
  with_tool(() => {
    run = run_command("--list --unit m --pane 0.2 --bar 0.1 {cutter} {width}x1.2")
    expect run.stderr == "" and run.stdout.count("sapphire") == 2
  })
}

test "the cutter is never scaled, and is a tenth of the pane as cut unless it's given"
    with scenarios {
  with_tool(() => {
    command = "--list --unit cm --scale 20 --bar 7 --pane 20 240x520 240x520 240x520"
    usual = run_command(command).stdout
    expect run_command("{command} --cutter 0.1").stdout == usual
    expect run_command("{command} --cutter 0.09").stdout.size > usual.size
    expect run_command("{command} --cutter 0.11").stdout.size < usual.size
  })
}

test "a cutting drawing has each listed hole, then the edge, and then the numbers" with scenarios {
  with_tool(() => {
    command = "--unit mm --bar 40 --pane 380 --seed 5 900x2100"
    expect run_command("--cut --cutter 6 {command} -o cut.svg") == CommandResult {}
    saved = read_file("cut.svg") else ""
    expect run_command("--cut --cutter 6 {command}").stdout == saved
    expect saved.lines()[0] == run_command(command).stdout.lines()[0]

    classes = saved.split_text("class='").list()[1..].map(rest => "{rest.cut('\'').0} ").join("")
    expect classes == "window " + "hole ".repeat(11) + "edge numbers "
    expect saved.count("<text") == 11 and saved.contains(">11</text>")
  })
}

test "a window whose opening is too small for the cutter has only its edge" with scenarios {
  with_tool(() => {
    command = "--unit mm --bar 30 --pane 500 --cutter 451 450x1800:2"
    drawn = run_command("--cut {command}").stdout
    expect drawn.count("<path") == 1 and drawn.count("class='edge'") == 1
    expect run_command("--list {command}").stdout == "window,hole,glass,x,top,width,height\n"
  })
}

test "thickened bars leave smaller holes" with scenarios {
  check_list(
    "--unit mm --cutter 40 --bar 40 --min-bar 30 --pane 230 --seed 5 900x2100",
    """
      1,1,ruby,0.0,2076.8,229.1,81.2
      1,2,gold,0.0,1959.4,608.6,608.6
      1,3,sapphire,-198.3,1936.9,167.0,167.0
      1,4,sapphire,198.3,1936.9,167.0,167.0
      1,5,ruby,-341.9,1666.6,176.2,455.6
      1,6,ruby,341.9,1666.6,176.2,455.6
      1,7,sapphire,-198.3,1540.3,167.0,167.0
      1,8,sapphire,198.3,1540.3,167.0,167.0
      1,9,sapphire,-225.0,1353.7,380.0,1353.7
      1,10,sapphire,225.0,1353.7,380.0,1353.7
      1,11,ruby,0.0,1304.8,160.2,144.9
      """,
  )
}

test "a least bar that's as thick as the finest changes no hole" with scenarios {
  check_list(
    "--unit mm --cutter 40 --bar 40 --min-bar 24 --pane 230 --seed 5 900x2100",
    """
      1,1,ruby,0.0,2076.8,229.1,81.2
      1,2,gold,0.0,1962.4,614.6,614.6
      1,3,sapphire,-196.5,1944.4,185.7,185.7
      1,4,sapphire,196.5,1944.4,185.7,185.7
      1,5,ruby,-341.9,1666.6,176.2,455.6
      1,6,ruby,341.9,1666.6,176.2,455.6
      1,7,sapphire,-196.5,1551.5,185.7,185.7
      1,8,sapphire,196.5,1551.5,185.7,185.7
      1,9,sapphire,-225.0,1357.2,386.0,1357.2
      1,10,sapphire,225.0,1357.2,386.0,1357.2
      1,11,ruby,0.0,1304.8,160.2,144.9
      """,
  )
}

test "a circle loses its trefoil if the thickened bar leaves too small a pane" with scenarios {
  check_list(
    "--unit mm --cutter 40 --bar 40 --min-bar 30 --pane 280 --seed 5 900x2100",
    """
      1,1,ruby,0.0,2076.8,229.1,81.2
      1,2,emerald,0.0,1974.4,638.6,638.6
      1,3,ruby,-341.9,1666.6,176.2,455.6
      1,4,ruby,341.9,1666.6,176.2,455.6
      1,5,sapphire,-225.0,1353.7,380.0,1353.7
      1,6,sapphire,225.0,1353.7,380.0,1353.7
      1,7,ruby,0.0,1304.8,160.2,144.9
      """,
  )
}

test "the least bar is in the designer's unit, before scaling" with scenarios {
  check_list(
    "--unit m --scale 25 --cutter 0.004 --bar 0.05 --min-bar 0.025 --pane 0.15 --seed 3 1.2x3:1.5",
    """
      1,1,ruby,0.0,118.7,16.8,7.9
      1,2,gold,0.0,110.2,32.4,32.4
      1,3,sapphire,-10.3,109.3,10.0,10.0
      1,4,sapphire,10.3,109.3,10.0,10.0
      1,5,sapphire,-10.3,88.7,10.0,10.0
      1,6,sapphire,10.3,88.7,10.0,10.0
      1,7,emerald,-18.6,85.2,7.1,7.1
      1,8,emerald,18.6,85.2,7.1,7.1
      1,9,gold,-12.0,77.2,12.2,12.2
      1,10,gold,12.0,77.2,12.2,12.2
      1,11,ruby,0.0,75.8,9.1,8.4
      1,12,sapphire,-17.5,65.4,8.8,65.4
      1,13,sapphire,-6.5,65.4,8.8,65.4
      1,14,sapphire,6.5,65.4,8.8,65.4
      1,15,sapphire,17.5,65.4,8.8,65.4
      """,
  )
}

// The thickness of each level's bars in a picture of one window, from the frame down.
fn bars_in(picture: Str) -> Text {
  layers = picture.lines().filter(line => line.contains("class='bars'"))
  layers.reversed().map(layer => layer.trim_suffix("'>").cut_last('\'').1 else "").join(" ")
}

const nave = "--bar 50 --pane 150 --seed 3 2400x4600"

test "only the bars that would be thinner than the least are thickened" with scenarios {
  with_tool(() => {
    expect bars_in(run_command(nave).stdout) == "83.333 50 30 18 10.8"
    expect run_command("--unit mm --min-bar 15 {nave} -o nave.svg") == CommandResult {}
    expect bars_in(read_file("nave.svg") else "") == "83.333 50 30 18 15"
  })
}

test "the first level at the least bar is the last, so each is still thinner" with scenarios {
  (min_bar, bars) = each(
    ("17.99999999", "83.333 50 30 18"),
    ("18", "83.333 50 30 18"),
    ("18.00000001", "83.333 50 30 18"),
    ("20", "83.333 50 30 20"),
    ("49", "83.333 50 49"),
    ("50", "83.333 50"),
    ("50.00000004", "83.333 50"),
  )

  with_tool(() => {
    expect bars_in(run_command("--min-bar {min_bar} {nave}").stdout) == bars
  })
}

test "rounding neither thins a thickened bar nor makes it equal to the next" with scenarios {
  (options, bars) = each(
    ("--bar 50 --min-bar 15.00004", "83.333 50 30 18 15.00004"),
    ("--bar 50 --min-bar 17.9999", "83.333 50 30 18 17.9999"),
    ("--bar 50.0004 --min-bar 50.0002", "83.334 50.0004 50.0002"),
  )

  with_tool(() => {
    expect bars_in(run_command("{options} --pane 150 --seed 3 2400x4600").stdout) == bars
  })
}

test "a bar gets twelve digits once it's thickened by more than a billionth" with scenarios {
  (min_bar, bars) = each(
    ("26.7576000267576", "74.327 44.596 26.758"),
    ("26.7576000267577", "74.327 44.596 26.7576000268"),
  )

  with_tool(() => {
    drawn = run_command("--bar 44.596 --min-bar {min_bar} --pane 230 --seed 5 900x2100").stdout
    expect bars_in(drawn) == bars
  })
}

const least_bar_picture: [u8] = embed "golden/least_bar.svg"

test "rounding doesn't put a bar under the least, though it wasn't thickened" with scenarios {
  with_tool(() => {
    drawn = run_command("--bar 12.3454 --min-bar 12.3454 --pane 200 480x960").stdout
    expect bars_in(drawn) == "20.576 12.3454"
    expect drawn.bytes == least_bar_picture
  })
}

const thickened_bar_picture: [u8] = embed "golden/thickened_bar.svg"

test "only the bars near a thickened one get more digits, and their faces don't" with scenarios {
  with_tool(() => {
    drawn = run_command("--bar 50.0004 --min-bar 50.0002 --pane 330 --seed 5 900x2100").stdout
    expect bars_in(drawn) == "83.334 50.0004 50.0002"
    expect drawn.bytes == thickened_bar_picture
  })
}

const model_picture: [u8] = embed "golden/model_in_inches.svg"

test "a bar that's exactly the least keeps five digits if they round it up" with scenarios {
  with_tool(() => {
    drawn =
      run_command("--unit in --scale 1:8 --bar 12.3456 --min-bar 12.3456 --pane 200 480x960").stdout
    expect bars_in(drawn) == "20.576 12.346"
    expect drawn.bytes == model_picture
  })
}

fn number_in(text: Str) -> F64 { text.to_float() else panic("it isn't a number") }

fn figures_in(picture: Str) -> List<F64> {
  bars_in(picture).split(' ').map(text => number_in(text))
}

type Millionths = Int where 0 <= it < 1_000_000

test "no bar is drawn under the least, and only one that would be gets more digits" (
  fraction: Millionths,
  spare: u8,
) with scenarios {
  bar = 40.0 + F64(fraction) / 1e6
  (pane, share) = each((400, 1.0), (230, 0.6), (120, 0.36))

  // The least is the finest bar's thickness, or so near that five digits may fall on either side.
  finest = (bar * share).to_fixed(8)
  least = each(finest, (bar * share - F64(spare) * 2e-6).to_fixed(8))
  (thickness, min_bar) = (number_in(finest), number_in(least))
  command = "--bar {bar.to_fixed(6)} --pane {pane} --seed 5 900x2100"
  with_tool(() => {
    plain = run_command(command).stdout
    rounded = figures_in(plain).min() else panic("a window has bars")
    expect rounded.is_near(thickness, 0.001)

    drawn = run_command("{command} --min-bar {least}").stdout
    expect figures_in(drawn).all(figure => figure >= min_bar)
    expect drawn
      == if rounded >= min_bar {
        plain
      } else {
        plain.replace("stroke-width='{rounded}'", "stroke-width='{thickness}'")
      }
  })
}

test "a least bar that no bar is thinner than changes nothing" with scenarios {
  output = each("", "--cut --unit mm", "--list --unit m")
  (command, min_bar) = each(
    (nave, "0.000001"),
    (nave, "10"),
    (nave, "10.8"),
    (nave, "10.80000001"),
    ("--bar 4.321 --pane 15 --seed 3 240x460", "0.933336"),
    ("--bar 1.015625 --pane 500 450x1800:2", "1.015625"),
  )

  with_tool(() => {
    before = run_command("{output} {command}")
    expect before.exit_code == 0
    expect run_command("{output} {command} --min-bar {min_bar}") == before
  })
}

fn solid(window: Int) -> Text {
  "tracery: window {window} stays solid: the cutter doesn't fit its opening\n"
}

test "a window that's cut with no hole is warned of" with scenarios {
  command = "--unit mm --bar 30 --pane 500 --cutter 500 450x1800:2"
  check_list(command, "", warnings: solid(1))
  with_tool(() => {
    expect run_command("--cut {command} -o cut.svg") == CommandResult { stderr: solid(1) }
    expect (read_file("cut.svg") else "").ends_with("</svg>\n")
  })
}

const solid_drawing: [u8] = embed "golden/solid_in_drawing.svg"

test "a solid window keeps its place in the cutting drawing, and is warned of" with scenarios {
  with_tool(() => {
    run = run_command("--cut --unit in --cutter 12 --bar 2 --pane 15 --seed 5 36x84 8x20")
    expect run.exit_code == 0 and run.stderr == solid(2)
    expect run.stdout.bytes == solid_drawing
  })
}

test "an opening in the wrong unit doesn't drop out of the list unnoticed" with scenarios {
  check_list(
    "--unit mm --bar 40 --pane 380 --seed 5 900x2100 0.9x2.1 900x2100",
    """
      1,1,ruby,0.0,2076.8,229.1,81.2
      1,2,emerald,0.0,1974.4,638.6,638.6
      1,3,ruby,-341.9,1666.6,176.2,455.6
      1,4,ruby,341.9,1666.6,176.2,455.6
      1,5,sapphire,-225.0,1357.2,386.0,1357.2
      1,6,sapphire,225.0,1357.2,386.0,1357.2
      1,7,ruby,0.0,1304.8,160.2,144.9
      3,1,emerald,0.0,2017.1,472.9,472.9
      3,2,ruby,-329.8,1821.7,182.6,376.1
      3,3,ruby,329.8,1821.7,182.6,376.1
      3,4,sapphire,-225.0,1587.9,386.0,1587.9
      3,5,sapphire,225.0,1587.9,386.0,1587.9
      3,6,ruby,0.0,1513.2,140.2,140.5
      """,
    warnings: solid(2),
  )
}

fn repeated(window: Int, earliest: Int) -> Text {
  "tracery: window {window} is identical to window {earliest}: try a smaller --pane\n"
}

test "equal openings whose lights only just fit keep their design, and are warned of"
    with scenarios {
  check_list(
    "--unit mm --cutter 100 --bar 100 --pane 160 600x600:1.5 600x600:1.5 600x600:1.5",
    """
      1,1,emerald,0.0,485.1,242.9,242.9
      1,2,sapphire,-150.0,200.0,200.0,200.0
      1,3,sapphire,150.0,200.0,200.0,200.0
      2,1,emerald,0.0,485.1,242.9,242.9
      2,2,sapphire,-150.0,200.0,200.0,200.0
      2,3,sapphire,150.0,200.0,200.0,200.0
      3,1,emerald,0.0,485.1,242.9,242.9
      3,2,sapphire,-150.0,200.0,200.0,200.0
      3,3,sapphire,150.0,200.0,200.0,200.0
      """,
    warnings: repeated(2, 1) + repeated(3, 1),
  )
}

test "the picture warns of equal openings whose lights only just fit" with scenarios {
  with_tool(() => {
    expect run_command("--bar 80 --pane 745 --seed 7 1800x2000:1.5 1800x2000:1.5").stderr
      == repeated(2, 1)
  })
}

test "a window that's both solid and identical gets both warnings, in that order" with scenarios {
  check_list(
    "--unit cm --cutter 50 --bar 3 --pane 50 45x180:2 45x180:2",
    "",
    warnings: solid(1) + solid(2) + repeated(2, 1),
  )
}

test "identical windows needn't have lights, or be neighbours" with scenarios {
  with_tool(() => {
    command = "--bar 20 --pane 300 --seed 13 450x1120:2 900x2100 450x1120:2"
    expect run_command("{command} -o row.svg") == CommandResult { stderr: repeated(3, 1) }
    expect read_file("row.svg") == run_command(command).stdout
  })
}

// Few enough that a row repeats them. They run from a speck to one with room for lights, and some
// differ by a hair, which the picture may or may not show.
const sample_openings: List<Text> = [
  "0.9x2.1",
  "100x300",
  "100x300.000001",
  "100x300.002",
  "150x400:2",
  "300x150:0",
  "600x600:1.5",
  "600.0000001x600:1.5",
  "900x2100",
]

type Sample = Int where 0 <= it < sample_openings.size
type SampleRow = List<Sample> where 1 <= it.size <= 8

test "the warnings are exactly those that the output calls for" (row: SampleRow, seed: u8)
    with scenarios {
  sizes = each("--bar 100 --pane 160", "--bar 20 --pane 300")
  cutter = each("", "--cutter 100", "--scale 2 --cutter 80")
  command = "{sizes} --seed {seed} {row.map(at => sample_openings[at]).join(" ")}"
  with_tool(() => {
    listed = run_command("--list --unit mm {cutter} {command}")
    drawn = run_command("--cut --unit mm {cutter} {command}")
    outlines = drawn.stdout.split_text("<g class='window'").list()
    shapes = pictured_windows(command)
    var when_cut = "", when_pictured = ""
    for window in 1..=row.size {
      has_hole = listed.stdout.contains("\n{window},")
      expect outlines[window].contains("class='hole'") == has_hole
      if not has_hole { when_cut.add(solid(window)) }
      if shapes[..window - 1].find(shapes[window - 1]) is some(earliest) {
        when_cut.add(repeated(window, earliest + 1))
        when_pictured.add(repeated(window, earliest + 1))
      }
    }

    expect listed.exit_code == 0 and listed.stderr == when_cut
    expect drawn.exit_code == 0 and drawn.stderr == when_cut
    expect run_command("{command} -o row.svg") == CommandResult { stderr: when_pictured }
  })
}
