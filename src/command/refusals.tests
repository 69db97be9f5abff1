// Arguments that are refused, and lengths that only just aren't. Scales are in scales.tests.
import server/scenarios { read_file, run_command }
import ../main { refusal, with_tool }

// What a command makes of whole lengths, when they're given in a unit that's 10^places larger.
fn outcome(lengths: [Int; 4], pointedness: F64, places: Int) -> (Int, Int) {
  [width, height, bar, pane] = lengths
  unit = "e-{places}"
  run = run_command(
    "--bar {bar}{unit} --pane {pane}{unit} {width}{unit}x{height}{unit}:{pointedness}"
  )

  (run.exit_code, run.stdout.count("<path"))
}

test "a missing or impossible option is refused" with scenarios {
  with_tool(() => {
    run = run_command(
      each(
        "--pane 9 240x520",
        "--bar 6 240x520",
        "--pane 0 --bar 6 240x520",
        "--pane 9 --bar 6",
        "--pane 9 --bar 0 240x520",
        "--pane 9 --bar nan 240x520",
      )
    )
    expect run.exit_code == 2 and run.stdout == ""
  })
}

test "a refusal names its option, and nothing is saved" with scenarios {
  (options, name) = each(
    ("--scale 1", "--scale"),
    ("--scale 25", "--unit"),
    ("--unit yd", "--unit"),
    ("--unit inch", "--unit"),
    ("--unit mm --scale 0.99", "--scale"),
    ("--unit mm --scale 1001", "--scale"),
    ("--unit mm --scale nan", "--scale"),
    ("--cut", "--cut"),
    ("--cut", "--unit"),
    ("--cut --list --unit mm", "--cut"),
    ("--cut --list --unit mm", "--list"),
    ("--cut --unit mm --scale 25 --cutter 16", "--cutter"),
    ("--list", "--list"),
    ("--list", "--unit"),
    ("--cutter 6", "--cutter"),
    ("--unit mm --cutter 6", "--cutter"),
    ("--list --unit mm --cutter 0.0000009", "--cutter"),
    ("--list --unit mm --cutter 2e9", "--cutter"),
    ("--list --unit mm --cutter 380.00001", "--cutter"),
    ("--list --unit mm --scale 25 --cutter 16", "--cutter"),
    ("--min-bar 41", "--min-bar"),
    ("--min-bar 40.0000001", "--min-bar"),
    ("--min-bar 41 --cut --unit mm --scale 25", "--min-bar"),
    ("--min-bar 0", "--min-bar"),
    ("--min-bar -1", "--min-bar"),
    ("--min-bar 0.0000009", "--min-bar"),
    ("--min-bar 2e9", "--min-bar"),
    ("--min-bar nan", "--min-bar"),
  )

  with_tool(() => {
    run = run_command("--bar 40 --pane 380 900x2100 -o saved {options}")
    expect run.exit_code == 2 and run.stdout == "" and run.stderr.contains(name)
    expect read_file("saved") is none
  })
}

test "a bad opening is named, and nothing is saved" with scenarios {
  with_tool(() => {
    expect run_command("--pane 9 --bar 6 240x520 4x3:1.5 -o row.svg")
      == refusal("opening 4x3:1.5: it's too low for its arch, which alone is 4 high")
    expect run_command("--pane 9 --bar 6 240x520:12")
      == refusal("opening 240x520:12: the pointedness has to be from 0 to 10")
    expect read_file("row.svg") is none
  })
}

test "a refusal says what's wrong, and nothing is printed" with scenarios {
  with_tool(() => {
    expect run_command("--bar 40 --pane 380 900x2100 900x700") == refusal(
      "opening 900x700: it's too low for its arch, which alone is 779.4228634059948 high"
    )
    expect run_command("--cut --list --unit mm --bar 40 --pane 380 900x2100")
      == refusal("--cut and --list can't be used together")
  })
}

test "a pane is refused if more than a thousand would fit across" with scenarios {
  with_tool(() => {
    expect run_command("--pane 0.25 --bar 100 250x500").exit_code == 0
    expect run_command("--pane 0.25 --bar 100 251x500")
      == refusal("opening 251x500: it's more than 1000 times as wide as the smallest pane")
  })
}

test "lengths that are exactly at a limit meet it" with scenarios {
  with_tool(() => {
    // This arch alone is 0.3 high, and the next opening is a thousand panes wide.
    expect run_command("--pane 0.1 --bar 0.01 0.2x0.3:4").stderr == ""
    expect run_command("--pane 0.0049 --bar 2 4.9x9.8").stderr == ""

    // Two lights leave panes of 0.2, and the circle's is larger.
    expect run_command("--pane 0.2 --bar 0.1 0.6x1.2").stdout.contains("url(#emerald)")
  })
}

test "a change of unit changes neither what's accepted nor what's drawn" (a: u8, b: u8)
    with scenarios {
  (bar, pane) = (10 + 10 * Int(a), 10 + 10 * Int(b))

  // Each of these puts some length exactly at a limit.
  width = each(pane + bar, 2 * (pane + bar), 3 * (pane + bar), 1000 * pane)
  (pointedness, tenths_high) = each((0.22, 6), (4.0, 15), (1.0, 30))
  lengths = [width, width * tenths_high / 10, if width == 1000 * pane { width } else { bar }, pane]
  with_tool(() => {
    whole = outcome(lengths, pointedness, 0)
    expect whole.0 == 0
    for places in 2..=4 { expect outcome(lengths, pointedness, places) == whole }
  })
}
