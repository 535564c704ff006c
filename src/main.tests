// Runs the real main on a simulated machine, and tests its command line. The tests in end_to_end/
// use these helpers too, and have a file for each other subject.
import json
import server/scenarios { CommandResult, read_file, run_command, write_file }
import ./fake_suite { Start, Witness }
import ./end_to_end/report_reader { verdict_lines }

with worker.Pipes = fake_suite.SocketsForPipes {}, Witness = fake_suite.Sightings.new()
with fake_suite.Lock = fake_suite.Holders.new()

pub const hunting = "--hunt -j 1"

pub fn with_tool(scene: fn()) { with_starts([], scene) }

// `starts` says how the first workers start.
pub fn with_starts(starts: [Start], scene: fn()) {
  scenarios.run(
    main,
    autostart: false,
    files: [("list", "a\nb\n")],
    other_programs: _ => fake_suite.work(starts),
    scene,
  )
}

// Runs the tests that are named by the words of `suite`.
pub fn run_suite(suite: Str, options: Str = "-j 1") -> CommandResult {
  run_command("{options} worker", input: suite.replace(" ", "\n"))
}

// Returns the report of a run that has to finish, with nothing on standard error.
pub fn report_on(suite: Str, options: Str = "-j 1") -> Text {
  result = run_suite(suite, options)
  expect result.exit_code <= 1 and result.stderr == ""
  result.stdout
}

// Returns the report's line for each test.
pub fn verdicts(suite: Str, options: Str = "-j 1") -> List<Text> {
  verdict_lines(report_on(suite, options))
}

pub fn refusal(message: Str) -> CommandResult {
  CommandResult { exit_code: 2, stderr: "spoiled: {message}\n" }
}

pub fn forget_times() { write_file(".spoiled-times.json", `{"milliseconds":{}}`) }

pub fn saved_times() -> timings.Timings {
  saved = read_file(".spoiled-times.json") else panic("no times were saved")
  json.decode<timings.Timings>(saved) catch e { panic("{e}") }
}

pub fn timed_tests() -> List<Text> { saved_times().milliseconds.keys().sorted() }

test "the list comes from a file or from standard input" with scenarios {
  with_tool(() => {
    expect run_command("--tests list worker") == CommandResult {
      stdout: "passed a\npassed b\n\n2 tests: 2 passed, 0 broken, 0 erratic, 0 spoiled\n",
    }

    expect verdicts("c c") == ["passed c"]
  })
}

test "a list that can't be used is refused" with scenarios {
  with_tool(() => {
    expect run_command("-t x worker") == refusal(`"x": no such file or folder`)
    expect run_command("worker", input: "\n") == refusal("the list of tests is empty")
    expect run_command("worker", input: [0xff]) == refusal("the list of tests isn't UTF-8")
    expect run_command("worker", input: "a\tb")
      == refusal("the test name on line 1 has a control character")
  })
}

test "numbers that are out of range are refused" with scenarios {
  option = each("--jobs 0", "--repeats 0", "--timeout 0s")
  with_tool(() => {
    result = run_suite("a", option)
    expect result.exit_code == 2 and result.stderr.contains("has to be")
  })
}

test "a time for judging that's negative or unreadable is refused" with scenarios {
  option = each("--judge-time -1s", "--judge-time=-1us", "--judge-time soon", "--judge-time=")
  with_tool(() => {
    result = run_suite("a", option)
    expect result.exit_code == 2 and result.stdout == "" and result.stderr.contains("--judge-time")
    expect Witness.hands().is_empty()
  })
}
