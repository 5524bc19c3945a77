// These tests run the real main on a simulated machine.
import server/scenarios { CommandResult, run_command }

fn with_tool(scene: fn()) {
  scenarios.run(main, autostart: false, files: [("log", "100 50 50\n100.1 53 50\n")], scene)
}

fn refusal(exit_code: u8, message: Str) -> CommandResult {
  CommandResult { exit_code, stderr: "ridge-plot: {message}\n" }
}

test "a log is read from a file or standard input" with scenarios {
  with_tool(() => {
    expect run_command("log") == CommandResult { stdout: "2 rings\n" }
    expect run_command("-", input: "1,50\r\n") == CommandResult { stdout: "1 ring\n" }
  })
}

test "a bad log is refused with its reason" with scenarios {
  with_tool(() => {
    expect run_command("-", input: "# nothing\n") == refusal(1, "the log has no rings")
    expect run_command("-", input: "1 50 50\n\n2 50\n")
      == refusal(1, "line 3: this ring has 1 radius, but the first had 2")
    expect run_command("x") == refusal(2, "\"x\": no such file or folder")
  })
}
