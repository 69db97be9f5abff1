// Printing the output, or saving it.
import server/scenarios { CommandResult, read_file, run_command }
import ../main { with_tool }

test "it prints a window for each opening, or saves the same picture" with scenarios {
  with_tool(() => {
    printed = run_command("--pane 9 --bar 6 240x520 180x400:2")
    expect printed.exit_code == 0 and printed.stdout.starts_with("<svg ")
    expect printed.stdout.count("class='window'") == 2
    expect run_command("--pane 9 --bar 6 240x520 180x400:2 -o row.svg") == CommandResult {}
    expect read_file("row.svg") == printed.stdout
  })
}

test "a picture that can't be saved is reported" with scenarios {
  with_tool(() => {
    run = run_command("--pane 9 --bar 6 240x520 -o missing/row.svg")
    expect run.exit_code == 1 and run.stderr.contains("couldn't write the picture")
  })
}

test "a list that can't be saved is reported" with scenarios {
  with_tool(() => {
    run = run_command("--list --unit mm --bar 40 --pane 380 900x2100 -o missing/gels.csv")
    expect run.exit_code == 1
      and run.stdout == ""
      and run.stderr.contains("couldn't write the list")
  })
}
