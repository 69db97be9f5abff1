// Windows that stay solid, and windows that are identical.
import server/scenarios { CommandResult, read_file, run_command }
import ../main { check_list, pictured_windows, with_tool }

const solid_drawing: [u8] = embed "../golden/solid_in_drawing.svg"

// Few enough that a row repeats them. They run from a speck to one with room for lights, and some
// differ by a hair, which the picture may or may not show.
const sample_openings: List<Text> = [
  "0.9x2.1",
  "100x300",
  "100x300.000001",
  "100x300.002",
  "150x400:2",
  "300x150:0",
  "600x600:1.5",
  "600.0000001x600:1.5",
  "900x2100",
]

type Sample = Int where 0 <= it < sample_openings.size
type SampleRow = List<Sample> where 1 <= it.size <= 8

fn solid(window: Int) -> Text {
  "tracery: window {window} stays solid: the cutter doesn't fit its opening\n"
}

fn repeated(window: Int, earliest: Int) -> Text {
  "tracery: window {window} is identical to window {earliest}: try a smaller --pane\n"
}

test "a window that's cut with no hole is warned of" with scenarios {
  command = "--unit mm --bar 30 --pane 500 --cutter 500 450x1800:2"
  check_list(command, "", warnings: solid(1))
  with_tool(() => {
    expect run_command("--cut {command} -o cut.svg") == CommandResult { stderr: solid(1) }
    expect (read_file("cut.svg") else "").ends_with("</svg>\n")
  })
}

test "a window whose opening is too small for the cutter has only its edge" with scenarios {
  with_tool(() => {
    command = "--unit mm --bar 30 --pane 500 --cutter 451 450x1800:2"
    drawn = run_command("--cut {command}").stdout
    expect drawn.count("<path") == 1 and drawn.count("class='edge'") == 1
    expect run_command("--list {command}").stdout == "window,hole,glass,x,top,width,height\n"
  })
}

test "a solid window keeps its place in the cutting drawing, and is warned of" with scenarios {
  with_tool(() => {
    run = run_command("--cut --unit in --cutter 12 --bar 2 --pane 15 --seed 5 36x84 8x20")
    expect run.exit_code == 0 and run.stderr == solid(2)
    expect run.stdout.bytes == solid_drawing
  })
}

test "an opening in the wrong unit doesn't drop out of the list unnoticed" with scenarios {
  check_list(
    "--unit mm --bar 40 --pane 380 --seed 5 900x2100 0.9x2.1 900x2100",
    """
      1,1,ruby,0.0,2076.8,229.1,81.2
      1,2,emerald,0.0,1974.4,638.6,638.6
      1,3,ruby,-341.9,1666.6,176.2,455.6
      1,4,ruby,341.9,1666.6,176.2,455.6
      1,5,sapphire,-225.0,1357.2,386.0,1357.2
      1,6,sapphire,225.0,1357.2,386.0,1357.2
      1,7,ruby,0.0,1304.8,160.2,144.9
      3,1,emerald,0.0,2017.1,472.9,472.9
      3,2,ruby,-329.8,1821.7,182.6,376.1
      3,3,ruby,329.8,1821.7,182.6,376.1
      3,4,sapphire,-225.0,1587.9,386.0,1587.9
      3,5,sapphire,225.0,1587.9,386.0,1587.9
      3,6,ruby,0.0,1513.2,140.2,140.5
      """,
    warnings: solid(2),
  )
}

test "equal openings whose lights only just fit keep their design, and are warned of"
    with scenarios {
  check_list(
    "--unit mm --cutter 100 --bar 100 --pane 160 600x600:1.5 600x600:1.5 600x600:1.5",
    """
      1,1,emerald,0.0,485.1,242.9,242.9
      1,2,sapphire,-150.0,200.0,200.0,200.0
      1,3,sapphire,150.0,200.0,200.0,200.0
      2,1,emerald,0.0,485.1,242.9,242.9
      2,2,sapphire,-150.0,200.0,200.0,200.0
      2,3,sapphire,150.0,200.0,200.0,200.0
      3,1,emerald,0.0,485.1,242.9,242.9
      3,2,sapphire,-150.0,200.0,200.0,200.0
      3,3,sapphire,150.0,200.0,200.0,200.0
      """,
    warnings: repeated(2, 1) + repeated(3, 1),
  )
}

test "the picture warns of equal openings whose lights only just fit" with scenarios {
  with_tool(() => {
    expect run_command("--bar 80 --pane 745 --seed 7 1800x2000:1.5 1800x2000:1.5").stderr
      == repeated(2, 1)
  })
}

test "identical windows needn't have lights, or be neighbours" with scenarios {
  with_tool(() => {
    command = "--bar 20 --pane 300 --seed 13 450x1120:2 900x2100 450x1120:2"
    expect run_command("{command} -o row.svg") == CommandResult { stderr: repeated(3, 1) }
    expect read_file("row.svg") == run_command(command).stdout
  })
}

test "a window that's both solid and identical gets both warnings, in that order" with scenarios {
  check_list(
    "--unit cm --cutter 50 --bar 3 --pane 50 45x180:2 45x180:2",
    "",
    warnings: solid(1) + solid(2) + repeated(2, 1),
  )
}

test "the warnings are exactly those that the output calls for" (row: SampleRow, seed: u8)
    with scenarios {
  sizes = each("--bar 100 --pane 160", "--bar 20 --pane 300")
  cutter = each("", "--cutter 100", "--scale 2 --cutter 80")
  command = "{sizes} --seed {seed} {row.map(at => sample_openings[at]).join(" ")}"
  with_tool(() => {
    listed = run_command("--list --unit mm {cutter} {command}")
    drawn = run_command("--cut --unit mm {cutter} {command}")
    outlines = drawn.stdout.split_text("<g class='window'").list()
    shapes = pictured_windows(command)
    var when_cut = "", when_pictured = ""
    for window in 1..=row.size {
      has_hole = listed.stdout.contains("\n{window},")
      expect outlines[window].contains("class='hole'") == has_hole
      if not has_hole { when_cut.add(solid(window)) }
      if shapes[..window - 1].find(shapes[window - 1]) is some(earliest) {
        when_cut.add(repeated(window, earliest + 1))
        when_pictured.add(repeated(window, earliest + 1))
      }
    }

    expect listed.exit_code == 0 and listed.stderr == when_cut
    expect drawn.exit_code == 0 and drawn.stderr == when_cut
    expect run_command("{command} -o row.svg") == CommandResult { stderr: when_pictured }
  })
}
