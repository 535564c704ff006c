// These tests run the real main on a simulated machine.
import server/scenarios { CommandResult, run_command }

fn with_tool(scene: fn()) {
  scenarios.run(main, autostart: false, files: [("list", "a\nb\n")], scene)
}

fn refusal(message: Str) -> CommandResult {
  CommandResult { exit_code: 2, stderr: "spoiled: {message}\n" }
}

test "the list comes from a file or from standard input" with scenarios {
  with_tool(() => {
    expect run_command("--tests list") == CommandResult { stdout: "a\nb\n" }
    expect run_command("", input: "c\nc\n") == CommandResult { stdout: "c\n" }
  })
}

test "a list that can't be used is refused" with scenarios {
  with_tool(() => {
    expect run_command("-t x") == refusal(`"x": no such file or folder`)
    expect run_command("", input: "\n") == refusal("the list of tests is empty")
    expect run_command("", input: [0xff]) == refusal("the list of tests isn't UTF-8")
    expect run_command("", input: "a\tb")
      == refusal("the test name on line 1 has a control character")
  })
}
