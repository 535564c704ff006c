// These tests run the real main on a simulated machine.
import server/scenarios { CommandResult, run_command }
import ./fake_suite

with worker.Pipes = fake_suite.SocketsForPipes {}

fn with_tool(scene: fn()) {
  scenarios.run(
    main,
    autostart: false,
    files: [("list", "a\nb\n")],
    other_programs: _ => fake_suite.work(),
    scene,
  )
}

fn refusal(message: Str) -> CommandResult {
  CommandResult { exit_code: 2, stderr: "spoiled: {message}\n" }
}

test "the list comes from a file or from standard input" with scenarios {
  with_tool(() => {
    expect run_command("--tests list worker") == CommandResult { stdout: "passed a\npassed b\n" }
    expect run_command("worker", input: "c\nc\n") == CommandResult { stdout: "passed c\n" }
  })
}

test "a list that can't be used is refused" with scenarios {
  with_tool(() => {
    expect run_command("-t x worker") == refusal(`"x": no such file or folder`)
    expect run_command("worker", input: "\n") == refusal("the list of tests is empty")
    expect run_command("worker", input: [0xff]) == refusal("the list of tests isn't UTF-8")
    expect run_command("worker", input: "a\tb")
      == refusal("the test name on line 1 has a control character")
  })
}

test "a test fails if its worker says so, dies or runs out of time" with scenarios {
  with_tool(() => {
    expect run_command("worker", input: "fail\nexit:0\nsleep:61\nsleep:59").stdout.lines() == [
      "failed fail: reported a failure",
      "failed exit:0: exited with code 0",
      "failed sleep:61: ran out of time",
      "passed sleep:59",
    ]
  })
}

test "a forged answer isn't a verdict" with scenarios {
  with_tool(() => {
    expect run_command("worker", input: "forge:pass+fail\nforge:fail").stdout.lines()
      == ["failed forge:pass+fail: reported a failure", "passed forge:fail"]
  })
}
