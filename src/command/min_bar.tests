// `--min-bar`: what it does to the design, to the holes and to a bar's figure in the picture.
import server/scenarios { CommandResult, read_file, run_command }
import ../main { check_list, with_tool }

const nave = "--bar 50 --pane 150 --seed 3 2400x4600"

const least_bar_picture: [u8] = embed "../golden/least_bar.svg"
const thickened_bar_picture: [u8] = embed "../golden/thickened_bar.svg"
const model_picture: [u8] = embed "../golden/model_in_inches.svg"

type Millionths = Int where 0 <= it < 1_000_000

// The thickness of each level's bars in a picture of one window, from the frame down.
fn bars_in(picture: Str) -> Text {
  layers = picture.lines().filter(line => line.contains("class='bars'"))
  layers.reversed().map(layer => layer.trim_suffix("'>").cut_last('\'').1 else "").join(" ")
}

fn number_in(text: Str) -> F64 { text.to_float() else panic("it isn't a number") }

fn figures_in(picture: Str) -> List<F64> {
  bars_in(picture).split(' ').map(text => number_in(text))
}

test "only the bars that would be thinner than the least are thickened" with scenarios {
  with_tool(() => {
    expect bars_in(run_command(nave).stdout) == "83.333 50 30 18 10.8"
    expect run_command("--unit mm --min-bar 15 {nave} -o nave.svg") == CommandResult {}
    expect bars_in(read_file("nave.svg") else "") == "83.333 50 30 18 15"
  })
}

test "the first level at the least bar is the last, so each is still thinner" with scenarios {
  (min_bar, bars) = each(
    ("17.99999999", "83.333 50 30 18"),
    ("18", "83.333 50 30 18"),
    ("18.00000001", "83.333 50 30 18"),
    ("20", "83.333 50 30 20"),
    ("49", "83.333 50 49"),
    ("50", "83.333 50"),
    ("50.00000004", "83.333 50"),
  )

  with_tool(() => {
    expect bars_in(run_command("--min-bar {min_bar} {nave}").stdout) == bars
  })
}

test "a least bar that no bar is thinner than changes nothing" with scenarios {
  output = each("", "--cut --unit mm", "--list --unit m")
  (command, min_bar) = each(
    (nave, "0.000001"),
    (nave, "10"),
    (nave, "10.8"),
    (nave, "10.80000001"),
    ("--bar 4.321 --pane 15 --seed 3 240x460", "0.933336"),
    ("--bar 1.015625 --pane 500 450x1800:2", "1.015625"),
  )

  with_tool(() => {
    before = run_command("{output} {command}")
    expect before.exit_code == 0
    expect run_command("{output} {command} --min-bar {min_bar}") == before
  })
}

test "thickened bars leave smaller holes" with scenarios {
  check_list(
    "--unit mm --cutter 40 --bar 40 --min-bar 30 --pane 230 --seed 5 900x2100",
    """
      1,1,ruby,0.0,2076.8,229.1,81.2
      1,2,gold,0.0,1959.4,608.6,608.6
      1,3,sapphire,-198.3,1936.9,167.0,167.0
      1,4,sapphire,198.3,1936.9,167.0,167.0
      1,5,ruby,-341.9,1666.6,176.2,455.6
      1,6,ruby,341.9,1666.6,176.2,455.6
      1,7,sapphire,-198.3,1540.3,167.0,167.0
      1,8,sapphire,198.3,1540.3,167.0,167.0
      1,9,sapphire,-225.0,1353.7,380.0,1353.7
      1,10,sapphire,225.0,1353.7,380.0,1353.7
      1,11,ruby,0.0,1304.8,160.2,144.9
      """,
  )
}

test "a least bar that's as thick as the finest changes no hole" with scenarios {
  check_list(
    "--unit mm --cutter 40 --bar 40 --min-bar 24 --pane 230 --seed 5 900x2100",
    """
      1,1,ruby,0.0,2076.8,229.1,81.2
      1,2,gold,0.0,1962.4,614.6,614.6
      1,3,sapphire,-196.5,1944.4,185.7,185.7
      1,4,sapphire,196.5,1944.4,185.7,185.7
      1,5,ruby,-341.9,1666.6,176.2,455.6
      1,6,ruby,341.9,1666.6,176.2,455.6
      1,7,sapphire,-196.5,1551.5,185.7,185.7
      1,8,sapphire,196.5,1551.5,185.7,185.7
      1,9,sapphire,-225.0,1357.2,386.0,1357.2
      1,10,sapphire,225.0,1357.2,386.0,1357.2
      1,11,ruby,0.0,1304.8,160.2,144.9
      """,
  )
}

test "a circle loses its trefoil if the thickened bar leaves too small a pane" with scenarios {
  check_list(
    "--unit mm --cutter 40 --bar 40 --min-bar 30 --pane 280 --seed 5 900x2100",
    """
      1,1,ruby,0.0,2076.8,229.1,81.2
      1,2,emerald,0.0,1974.4,638.6,638.6
      1,3,ruby,-341.9,1666.6,176.2,455.6
      1,4,ruby,341.9,1666.6,176.2,455.6
      1,5,sapphire,-225.0,1353.7,380.0,1353.7
      1,6,sapphire,225.0,1353.7,380.0,1353.7
      1,7,ruby,0.0,1304.8,160.2,144.9
      """,
  )
}

test "the least bar is in the designer's unit, before scaling" with scenarios {
  check_list(
    "--unit m --scale 25 --cutter 0.004 --bar 0.05 --min-bar 0.025 --pane 0.15 --seed 3 1.2x3:1.5",
    """
      1,1,ruby,0.0,118.7,16.8,7.9
      1,2,gold,0.0,110.2,32.4,32.4
      1,3,sapphire,-10.3,109.3,10.0,10.0
      1,4,sapphire,10.3,109.3,10.0,10.0
      1,5,sapphire,-10.3,88.7,10.0,10.0
      1,6,sapphire,10.3,88.7,10.0,10.0
      1,7,emerald,-18.6,85.2,7.1,7.1
      1,8,emerald,18.6,85.2,7.1,7.1
      1,9,gold,-12.0,77.2,12.2,12.2
      1,10,gold,12.0,77.2,12.2,12.2
      1,11,ruby,0.0,75.8,9.1,8.4
      1,12,sapphire,-17.5,65.4,8.8,65.4
      1,13,sapphire,-6.5,65.4,8.8,65.4
      1,14,sapphire,6.5,65.4,8.8,65.4
      1,15,sapphire,17.5,65.4,8.8,65.4
      """,
  )
}

test "rounding neither thins a thickened bar nor makes it equal to the next" with scenarios {
  (options, bars) = each(
    ("--bar 50 --min-bar 15.00004", "83.333 50 30 18 15.00004"),
    ("--bar 50 --min-bar 17.9999", "83.333 50 30 18 17.9999"),
    ("--bar 50.0004 --min-bar 50.0002", "83.334 50.0004 50.0002"),
  )

  with_tool(() => {
    expect bars_in(run_command("{options} --pane 150 --seed 3 2400x4600").stdout) == bars
  })
}

test "a bar gets twelve digits once it's thickened by more than a billionth" with scenarios {
  (min_bar, bars) = each(
    ("26.7576000267576", "74.327 44.596 26.758"),
    ("26.7576000267577", "74.327 44.596 26.7576000268"),
  )

  with_tool(() => {
    drawn = run_command("--bar 44.596 --min-bar {min_bar} --pane 230 --seed 5 900x2100").stdout
    expect bars_in(drawn) == bars
  })
}

test "only the bars near a thickened one get more digits, and their faces don't" with scenarios {
  with_tool(() => {
    drawn = run_command("--bar 50.0004 --min-bar 50.0002 --pane 330 --seed 5 900x2100").stdout
    expect bars_in(drawn) == "83.334 50.0004 50.0002"
    expect drawn.bytes == thickened_bar_picture
  })
}

test "rounding doesn't put a bar under the least, though it wasn't thickened" with scenarios {
  with_tool(() => {
    drawn = run_command("--bar 12.3454 --min-bar 12.3454 --pane 200 480x960").stdout
    expect bars_in(drawn) == "20.576 12.3454"
    expect drawn.bytes == least_bar_picture
  })
}

test "a bar that's exactly the least keeps five digits if they round it up" with scenarios {
  with_tool(() => {
    drawn =
      run_command("--unit in --scale 1:8 --bar 12.3456 --min-bar 12.3456 --pane 200 480x960").stdout
    expect bars_in(drawn) == "20.576 12.346"
    expect drawn.bytes == model_picture
  })
}

test "no bar is drawn under the least, and only one that would be gets more digits" (
  fraction: Millionths,
  spare: u8,
) with scenarios {
  bar = 40.0 + F64(fraction) / 1e6
  (pane, share) = each((400, 1.0), (230, 0.6), (120, 0.36))

  // The least is the finest bar's thickness, or so near that five digits may fall on either side.
  finest = (bar * share).to_fixed(8)
  least = each(finest, (bar * share - F64(spare) * 2e-6).to_fixed(8))
  (thickness, min_bar) = (number_in(finest), number_in(least))
  command = "--bar {bar.to_fixed(6)} --pane {pane} --seed 5 900x2100"
  with_tool(() => {
    plain = run_command(command).stdout
    rounded = figures_in(plain).min() else panic("a window has bars")
    expect rounded.is_near(thickness, 0.001)

    drawn = run_command("{command} --min-bar {least}").stdout
    expect figures_in(drawn).all(figure => figure >= min_bar)
    expect drawn
      == if rounded >= min_bar {
        plain
      } else {
        plain.replace("stroke-width='{rounded}'", "stroke-width='{thickness}'")
      }
  })
}
