// What the tests in command/ share. They run the real main on a simulated machine.
import server/scenarios { CommandResult, read_file, run_command }

pub fn with_tool(scene: fn()) { scenarios.run(main, autostart: false, scene) }

pub fn refusal(message: Str) -> CommandResult {
  CommandResult { exit_code: 2, stderr: "tracery: {message}\n" }
}

// The shapes of each window in the picture, without its position in the row.
pub fn pictured_windows(arguments: Str) -> List<Text> {
  picture = run_command(arguments).stdout
  windows = picture.split_text("<g class='window'").list()
  windows[1..].map(window => (window.cut('\n').1 else "").trim_suffix("</svg>\n"))
}

// The list has these lines below its heading, whether it's printed or saved.
pub fn check_list(arguments: Str, lines: Str, warnings: Str = "") {
  heading = "window,hole,glass,x,top,width,height\n"
  list = if lines.is_empty() { heading } else { "{heading}{lines}\n" }
  with_tool(() => {
    expect run_command("--list {arguments}") == CommandResult { stdout: list, stderr: warnings }
    expect run_command("--list {arguments} -o gels.csv") == CommandResult { stderr: warnings }
    expect read_file("gels.csv") == list
  })
}
