// `--unit` and `--scale`.
import server/scenarios { read_file, run_command }
import ../main { check_list, refusal, with_tool }

const bad_scale = "--scale has to be N or 1:N, with N from 1 to 1000"

// Thousandths, from below the range of scales to above it.
type Thousandths = Int where -2000 <= it <= 1_002_000

test "with a unit, the picture states its size as cut, and is otherwise the same" with scenarios {
  (options, size) = each(
    ("--unit mm", "width='334.8mm' height='603.5mm'"),
    ("--unit cm --scale 1", "width='3348mm' height='6035mm'"),
    ("--unit m --scale 1000", "width='334.8mm' height='603.5mm'"),
    ("--unit in --scale 2.5", "width='133.92in' height='241.4in'"),
    ("--unit ft --scale 24", "width='167.4in' height='301.75in'"),
  )

  with_tool(() => {
    plain = run_command("--pane 30 --bar 6 240x518.7:0").stdout
    expect plain.starts_with(
      "<svg xmlns='http://www.w3.org/2000/svg' viewBox='0 -561.1 334.8 603.5'>\n"
    )
    expect run_command("--pane 30 --bar 6 240x518.7:0 {options}").stdout
      == plain.replace("603.5'>", "603.5' {size}>")
  })
}

test "a model is listed at its own size" with scenarios {
  check_list(
    "--unit m --scale {each("25", "1:25")} --bar 0.06 --pane 0.3 --seed 17 1.2x3",
    """
      1,1,ruby,0.0,118.6,5.8,1.9
      1,2,violet,0.0,113.9,25.4,23.7
      1,3,sapphire,-9.8,112.5,7.8,13.5
      1,4,sapphire,9.8,112.5,7.8,13.5
      1,5,ruby,-16.5,101.4,12.5,32.3
      1,6,ruby,16.5,101.4,12.5,32.3
      1,7,sapphire,0.0,92.4,15.6,6.0
      1,8,emerald,-8.0,84.7,13.6,13.6
      1,9,emerald,8.0,84.7,13.6,13.6
      1,10,sapphire,-16.0,71.4,12.2,71.4
      1,11,sapphire,0.0,71.4,12.2,71.4
      1,12,sapphire,16.0,71.4,12.2,71.4
      """,
  )
}

test "a scale can be written as 1:N, whole or not" with scenarios {
  check_list(
    "--unit mm --scale 1:12.5 --cutter 6 --bar 40 --pane 380 --seed 5 900x2100",
    """
      1,1,emerald,0.0,157.9,51.1,51.1
      1,2,ruby,-27.4,133.3,14.1,36.4
      1,3,ruby,27.4,133.3,14.1,36.4
      1,4,sapphire,-18.0,108.6,30.9,108.6
      1,5,sapphire,18.0,108.6,30.9,108.6
      1,6,ruby,0.0,104.4,12.8,11.6
      """,
  )
}

test "what isn't a scale is refused with the range, and nothing is saved" with scenarios {
  given = each("2:25", "1:", "1:0.5", "abc", "0.5", "1:1001", "1:1:25", ":25", "1:nan", "-x", "''")
  unit = each("--unit mm", "")
  with_tool(() => {
    expect run_command("{unit} --scale {given} --bar 40 --pane 380 900x2100 -o saved")
      == refusal(bad_scale)
    expect read_file("saved") is none
  })
}

test "1:N does just what N does, and any other ratio is refused" (drawn: Thousandths, first: u8)
    with scenarios {
  thousandths = each(drawn, 999, 1000, 1_000_000, 1_000_001)
  number = each("{F64(thousandths) / 1000.0}", "{thousandths}e-3")
  command = "{each("", "--cut", "--list")} --unit m --bar 0.04 --pane 0.38 0.9x2.1 --scale"
  with_tool(() => {
    plain = run_command("{command} {number}")
    expect run_command("{command} 1:{number}") == plain
    expect if 1000 <= thousandths <= 1_000_000 {
      plain.exit_code == 0
    } else {
      plain == refusal(bad_scale)
    }

    expect run_command("{command} {first}:{number}")
      == if first == 1 { plain } else { refusal(bad_scale) }
  })
}
