// The list of gels, the cutting drawing and the cutter.
import server/scenarios { CommandResult, read_file, run_command }
import ../main { check_list, with_tool }

test "an opening with no tracery is one hole" with scenarios {
  check_list(
    "--unit mm --bar 30 --pane 500 450x1800:2",
    """
      1,1,sapphire,0.0,1800.0,450.0,1800.0
      """,
  )
}

test "scraps are listed, by highest top and then lowest x" with scenarios {
  check_list(
    "--unit mm --cutter 6 --bar 40 --pane 380 --seed 5 900x2100",
    """
      1,1,ruby,0.0,2076.8,229.1,81.2
      1,2,emerald,0.0,1974.4,638.6,638.6
      1,3,ruby,-341.9,1666.6,176.2,455.6
      1,4,ruby,341.9,1666.6,176.2,455.6
      1,5,sapphire,-225.0,1357.2,386.0,1357.2
      1,6,sapphire,225.0,1357.2,386.0,1357.2
      1,7,ruby,0.0,1304.8,160.2,144.9
      1,8,ruby,-358.2,1282.6,76.1,126.0
      1,9,ruby,-91.8,1282.6,76.1,126.0
      1,10,ruby,91.8,1282.6,76.1,126.0
      1,11,ruby,358.2,1282.6,76.1,126.0
      """,
  )
}

test "feet are listed in inches, and each window counts its own holes" with scenarios {
  check_list(
    "--unit ft --bar 0.15 --pane 0.8 --seed 20 1.2x5:2 3x7",
    """
      1,1,sapphire,0.00,58.74,12.60,58.74
      2,1,ruby,0.00,82.96,9.89,3.57
      2,2,gold,0.00,77.88,25.53,25.53
      2,3,sapphire,-8.21,77.07,7.48,7.48
      2,4,sapphire,8.21,77.07,7.48,7.48
      2,5,ruby,-13.75,64.53,6.70,17.38
      2,6,ruby,13.75,64.53,6.70,17.38
      2,7,sapphire,-8.21,60.64,7.48,7.48
      2,8,sapphire,8.21,60.64,7.48,7.48
      2,9,sapphire,-9.00,52.25,15.12,52.25
      2,10,sapphire,9.00,52.25,15.12,52.25
      2,11,ruby,0.00,50.31,5.96,5.29
      2,12,ruby,-14.26,49.13,2.63,4.31
      2,13,ruby,-3.74,49.13,2.63,4.31
      2,14,ruby,3.74,49.13,2.63,4.31
      2,15,ruby,14.26,49.13,2.63,4.31
      """,
  )
}

test "centimetres are listed in millimetres, and each petal of a rose has its line" with scenarios {
  check_list(
    "--unit cm --cutter 12 --bar 6 --pane 14 --seed 5 240x260:0.5",
    """
      1,1,gold,0.0,2472.7,365.4,365.4
      1,2,gold,-366.3,2246.4,335.7,335.7
      1,3,gold,366.3,2246.4,335.7,335.7
      1,4,gold,0.0,2049.7,365.4,365.4
      1,5,emerald,-772.5,1970.2,156.9,156.9
      1,6,emerald,772.5,1970.2,156.9,156.9
      1,7,gold,-366.3,1823.4,335.7,335.7
      1,8,gold,366.3,1823.4,335.7,335.7
      1,9,violet,-832.7,1740.9,317.6,294.6
      1,10,violet,832.7,1740.9,317.6,294.6
      1,11,gold,0.0,1626.8,365.4,365.4
      1,12,emerald,-1034.9,1385.8,176.2,176.2
      1,13,emerald,1034.9,1385.8,176.2,176.2
      1,14,violet,-600.0,1345.6,455.7,441.6
      1,15,violet,600.0,1345.6,455.7,441.6
      1,16,ruby,-993.2,1240.3,287.1,471.6
      1,17,ruby,-206.8,1240.3,287.1,471.6
      1,18,ruby,206.8,1240.3,287.1,471.6
      1,19,ruby,993.2,1240.3,287.1,471.6
      1,20,emerald,0.0,1172.6,181.4,181.4
      1,21,emerald,-885.0,925.9,259.8,259.8
      1,22,emerald,-315.0,925.9,259.8,259.8
      1,23,emerald,315.0,925.9,259.8,259.8
      1,24,emerald,885.0,925.9,259.8,259.8
      1,25,sapphire,-1018.5,694.7,232.4,694.7
      1,26,sapphire,-751.5,694.7,232.4,694.7
      1,27,sapphire,-448.5,694.7,232.4,694.7
      1,28,sapphire,-181.5,694.7,232.4,694.7
      1,29,sapphire,181.5,694.7,232.4,694.7
      1,30,sapphire,448.5,694.7,232.4,694.7
      1,31,sapphire,751.5,694.7,232.4,694.7
      1,32,sapphire,1018.5,694.7,232.4,694.7
      """,
  )
}

test "a cutting drawing has each listed hole, then the edge, and then the numbers" with scenarios {
  with_tool(() => {
    command = "--unit mm --bar 40 --pane 380 --seed 5 900x2100"
    expect run_command("--cut --cutter 6 {command} -o cut.svg") == CommandResult {}
    saved = read_file("cut.svg") else ""
    expect run_command("--cut --cutter 6 {command}").stdout == saved
    expect saved.lines()[0] == run_command(command).stdout.lines()[0]

    classes = saved.split_text("class='").list()[1..].map(rest => "{rest.cut('\'').0} ").join("")
    expect classes == "window " + "hole ".repeat(11) + "edge numbers "
    expect saved.count("<text") == 11 and saved.contains(">11</text>")
  })
}

test "a cutter as wide as the pane cuts only the main panes here" with scenarios {
  check_list(
    "--unit mm --cutter 380 --bar 40 --pane 380 --seed 5 900x2100",
    """
      1,1,emerald,0.0,1974.4,638.6,638.6
      1,2,sapphire,-225.0,1357.2,386.0,1357.2
      1,3,sapphire,225.0,1357.2,386.0,1357.2
      """,
  )
}

test "a cutter at the limit cuts panes that are at the limit" with scenarios {
  // The two lights leave panes of 0.2, and so, nearly, does the narrower window.
  width = each("0.6", "0.5999999997")
  cutter = each("--cutter 0.2", "--cutter 0.2000000001", "--scale 3 --cutter 0.06666666667")
  with_tool(() => {
    run = run_command("--list --unit m --pane 0.2 --bar 0.1 {cutter} {width}x1.2")
    expect run.stderr == "" and run.stdout.count("sapphire") == 2
  })
}

test "the cutter is never scaled, and is a tenth of the pane as cut unless it's given"
    with scenarios {
  with_tool(() => {
    command = "--list --unit cm --scale 20 --bar 7 --pane 20 240x520 240x520 240x520"
    usual = run_command(command).stdout
    expect run_command("{command} --cutter 0.1").stdout == usual
    expect run_command("{command} --cutter 0.09").stdout.size > usual.size
    expect run_command("{command} --cutter 0.11").stdout.size < usual.size
  })
}
