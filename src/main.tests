// These tests run the real main on a simulated machine.
import server/scenarios { CommandResult, read_file, run_command }

fn with_tool(scene: fn()) { scenarios.run(main, autostart: false, scene) }

fn refusal(message: Str) -> CommandResult {
  CommandResult { exit_code: 2, stderr: "tracery: {message}\n" }
}

test "it prints a window for each opening, or saves the same picture" with scenarios {
  with_tool(() => {
    printed = run_command("--pane 9 --bar 6 240x520 180x400:2")
    expect printed.exit_code == 0 and printed.stdout.starts_with("<svg ")
    expect printed.stdout.count("class='window'") == 2
    expect run_command("--pane 9 --bar 6 240x520 180x400:2 -o row.svg") == CommandResult {}
    expect read_file("row.svg") == printed.stdout
  })
}

test "a bad opening is named, and nothing is saved" with scenarios {
  with_tool(() => {
    expect run_command("--pane 9 --bar 6 240x520 4x3:1.5 -o row.svg")
      == refusal("opening 4x3:1.5: it's too low for its arch, which alone is 4 high")
    expect run_command("--pane 9 --bar 6 240x520:12")
      == refusal("opening 240x520:12: the pointedness has to be from 0 to 10")
    expect read_file("row.svg") is none
  })
}

test "a missing or impossible option is refused" with scenarios {
  with_tool(() => {
    run = run_command(
      each(
        "--pane 9 240x520",
        "--bar 6 240x520",
        "--pane 0 --bar 6 240x520",
        "--pane 9 --bar 6",
        "--pane 9 --bar 0 240x520",
        "--pane 9 --bar nan 240x520",
      )
    )
    expect run.exit_code == 2 and run.stdout == ""
  })
}

test "a picture that can't be saved is reported" with scenarios {
  with_tool(() => {
    run = run_command("--pane 9 --bar 6 240x520 -o missing/row.svg")
    expect run.exit_code == 1 and run.stderr.contains("couldn't write the picture")
  })
}

// The drawing of each window, without its position in the row.
fn drawings(arguments: Str) -> List<Text> {
  picture = run_command(arguments).stdout
  windows = picture.split_text("<g class='window'").list()
  windows[1..].map(window => (window.cut('\n').1 else "").trim_suffix("</svg>\n"))
}

test "equal openings get different windows, and the same command draws the same row"
    with scenarios {
  with_tool(() => {
    opening = each("240x520", "240x208", "240x120:0")
    command = "--pane 20 --bar 6" + " {opening}".repeat(8)
    row = drawings(command)
    expect Set.of(row).size == 8
    expect drawings(command) == row
    expect drawings("{command} --seed 2") != row
    expect drawings("{command} 100x300")[..8] == row
  })
}

test "a pane is refused if more than a thousand would fit across" with scenarios {
  with_tool(() => {
    expect run_command("--pane 0.25 --bar 100 250x500").exit_code == 0
    expect run_command("--pane 0.25 --bar 100 251x500")
      == refusal("opening 251x500: it's more than 1000 times as wide as the smallest pane")
  })
}

test "lengths that are exactly at a limit meet it" with scenarios {
  with_tool(() => {
    // This arch alone is 0.3 high, and the next opening is a thousand panes wide.
    expect run_command("--pane 0.1 --bar 0.01 0.2x0.3:4").stderr == ""
    expect run_command("--pane 0.0049 --bar 2 4.9x9.8").stderr == ""

    // Two lights leave panes of 0.2, and the circle's is larger.
    expect run_command("--pane 0.2 --bar 0.1 0.6x1.2").stdout.contains("url(#emerald)")
  })
}

// What a command makes of whole lengths, when they're given in a unit that's 10^places larger.
fn outcome(lengths: [Int; 4], pointedness: F64, places: Int) -> (Int, Int) {
  [width, height, bar, pane] = lengths
  unit = "e-{places}"
  run = run_command(
    "--bar {bar}{unit} --pane {pane}{unit} {width}{unit}x{height}{unit}:{pointedness}"
  )

  (run.exit_code, run.stdout.count("<path"))
}

test "a change of unit changes neither what's accepted nor what's drawn" (a: u8, b: u8)
    with scenarios {
  (bar, pane) = (10 + 10 * Int(a), 10 + 10 * Int(b))

  // Each of these puts some length exactly at a limit.
  width = each(pane + bar, 2 * (pane + bar), 3 * (pane + bar), 1000 * pane)
  (pointedness, tenths_high) = each((0.22, 6), (4.0, 15), (1.0, 30))
  lengths = [width, width * tenths_high / 10, if width == 1000 * pane { width } else { bar }, pane]
  with_tool(() => {
    whole = outcome(lengths, pointedness, 0)
    expect whole.0 == 0
    for places in 2..=4 { expect outcome(lengths, pointedness, places) == whole }
  })
}

test "a window isn't left without lights where its equals have room for them" with scenarios {
  with_tool(() => {
    (opening, pane) = each(("240x520:0", 112), ("240x160:0", 80), ("240x208", 84))
    row = drawings("--pane {pane} --bar 6" + " {opening}".repeat(12))
    expect row.all(window => window.contains("url(#emerald)"))
    expect Set.of(row).size == 12
  })
}

test "with a unit, the picture states its size as cut, and is otherwise the same" with scenarios {
  (options, size) = each(
    ("--unit mm", "width='334.8mm' height='603.5mm'"),
    ("--unit cm --scale 1", "width='3348mm' height='6035mm'"),
    ("--unit m --scale 1000", "width='334.8mm' height='603.5mm'"),
    ("--unit in --scale 2.5", "width='133.92in' height='241.4in'"),
    ("--unit ft --scale 24", "width='167.4in' height='301.75in'"),
  )

  with_tool(() => {
    plain = run_command("--pane 30 --bar 6 240x518.7:0").stdout
    expect plain.starts_with(
      "<svg xmlns='http://www.w3.org/2000/svg' viewBox='0 -561.1 334.8 603.5'>\n"
    )
    expect run_command("--pane 30 --bar 6 240x518.7:0 {options}").stdout
      == plain.replace("603.5'>", "603.5' {size}>")
  })
}

test "a refusal names its option, and nothing is saved" with scenarios {
  (options, name) = each(
    ("--scale 1", "--scale"),
    ("--scale 25", "--unit"),
    ("--unit yd", "--unit"),
    ("--unit inch", "--unit"),
    ("--unit mm --scale 0.99", "--scale"),
    ("--unit mm --scale 1001", "--scale"),
    ("--unit mm --scale nan", "--scale"),
  )

  with_tool(() => {
    run = run_command("--bar 40 --pane 380 900x2100 -o saved {options}")
    expect run.exit_code == 2 and run.stdout == "" and run.stderr.contains(name)
    expect read_file("saved") is none
  })
}
