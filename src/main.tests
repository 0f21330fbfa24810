// These tests run the real main on a simulated machine.
import server/scenarios { CommandResult, run_command, write_file }

const triangle = "from,to,rise,length\nA,B,1,100\nB,C,1,100\nA,C,2,50\n"

fn with_tool(scene: fn()) {
  scenarios.run(main, autostart: false, files: [("triangle.csv", triangle)], scene)
}

fn refused(message: Str) -> CommandResult {
  CommandResult { exit_code: 2, stderr: "short-loops: {message}\n" }
}

test "a survey comes from a file or standard input" with scenarios {
  with_tool(() => {
    expect run_command("triangle.csv").stdout.starts_with("3 readings between 3 marks")
    expect run_command("", input: triangle) == run_command("triangle.csv")
  })
}

test "a survey that can't be read exits with 2, and prints no report" with scenarios {
  with_tool(() => {
    write_file("latin1.csv", concat([triangle, [0xd1], ",A,1,10\n"]))
    expect run_command("latin1.csv")
      == refused("the survey isn't UTF-8 text, so save it as CSV UTF-8")
    expect run_command("x") == refused("\"x\": no such file or folder")
    expect run_command("", input: "A,B,1,100") == refused("the header has no column named from")
  })
}
