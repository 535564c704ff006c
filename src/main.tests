// Runs the real main on a simulated machine, and tests its command line. The tests in end_to_end/
// use these helpers too, and have a file for each other subject.
import exec { Script }
import json
import server/scenarios { CommandResult, read_file, run_command, write_file }
import ./fake_suite { Hand, Start, Witness }
import ./end_to_end/report_reader { entry_of, verdict_lines, verdict_of }
import ./end_to_end/roles { FewJobs, HuntSuite, PlainSuite, hidden_need, names_of }
import ./end_to_end/witnessed { dealt_names, expect_truthful, later_hands }

with worker.Pipes = fake_suite.SocketsForPipes {}, Witness = fake_suite.Sightings.new()
with fake_suite.Lock = fake_suite.Holders.new()

pub const hunting = "--hunt -j 1"

pub fn with_tool(scene: fn()) { with_starts([], scene) }

// `starts` says how the first workers start.
pub fn with_starts(starts: [Start], scene: fn()) {
  scenarios.run(
    main,
    autostart: false,
    files: [("list", "a\nb\n")],
    other_programs: _ => fake_suite.work(starts),
    scene,
  )
}

// Runs the tests that are named by the words of `suite`.
pub fn run_suite(suite: Str, options: Str = "-j 1") -> CommandResult {
  run_command("{options} worker", input: suite.replace(" ", "\n"))
}

// Returns the report of a run that has to finish, with nothing on standard error.
pub fn report_on(suite: Str, options: Str = "-j 1") -> Text {
  result = run_suite(suite, options)
  expect result.exit_code <= 1 and result.stderr == ""
  result.stdout
}

// Returns the report's line for each test.
pub fn verdicts(suite: Str, options: Str = "-j 1") -> List<Text> {
  verdict_lines(report_on(suite, options))
}

pub fn refusal(message: Str) -> CommandResult {
  CommandResult { exit_code: 2, stderr: "spoiled: {message}\n" }
}

pub fn forget_times() { write_file(".spoiled-times.json", `{"milliseconds":{}}`) }

pub fn saved_times() -> timings.Timings {
  saved = read_file(".spoiled-times.json") else panic("no times were saved")
  json.decode<timings.Timings>(saved) catch e { panic("{e}") }
}

pub fn timed_tests() -> List<Text> { saved_times().milliseconds.keys().sorted() }

test "the list comes from a file or from standard input" with scenarios {
  with_tool(() => {
    expect run_command("--tests list worker") == CommandResult {
      stdout: "passed a\npassed b\n\n2 tests: 2 passed, 0 broken, 0 erratic, 0 spoiled\n",
    }

    expect verdicts("c c") == ["passed c"]
  })
}

test "a list that can't be used is refused" with scenarios {
  with_tool(() => {
    expect run_command("-t x worker") == refusal(`"x": no such file or folder`)
    expect run_command("worker", input: "\n") == refusal("the list of tests is empty")
    expect run_command("worker", input: [0xff]) == refusal("the list of tests isn't UTF-8")
    expect run_command("worker", input: "a\tb")
      == refusal("the test name on line 1 has a control character")
  })
}

test "a worker that never gets ready ends the run, and fails no test" with scenarios {
  with_tool(() => {
    Exec.register("dies", Script { steps: [:stdout("no module\n")], code: 7 })
    expect run_command("dies", input: "a")
      == refusal("a worker exited with code 7 before it said that it was ready\n    | no module")
    Exec.register("hangs", Script { steps: [:sleep(1h)] })
    expect run_command("hangs", input: "a")
      == refusal("a worker ran out of time before it said that it was ready")
  })
}

test "running out of pipes ends the run, and fails no test" with scenarios {
  with_tool(() => {
    worker.Pipes.open.answer_next(:failed(:denied))
    expect run_suite("a") == refusal("can't start a worker: no pipe: access is denied")
  })
}

test "numbers that are out of range are refused" with scenarios {
  option = each("--jobs 0", "--repeats 0", "--timeout 0s")
  with_tool(() => {
    result = run_suite("a", option)
    expect result.exit_code == 2 and result.stderr.contains("has to be")
  })
}

test "a worker that's slow to fail keeps no test from the one that's ready" with scenarios {
  // No third worker could start, so the one that's ready has to take both tests, in order.
  starts: List<Start> = each([:dies_late, :quick], [:quick, :hangs])
  with_starts(starts + [Start.dies], () => {
    result = run_suite("a b", "-j 2")
    expect result.exit_code == 0 and result.stdout.starts_with("passed a\npassed b\n")
    expect Witness.hands().flat_map(hand => hand.names) == ["a", "b"]
  })
}

test "the start that's described is the first to fail" with scenarios {
  third = each(Start.quick, Start.dies_late)
  with_starts([:dies_late, :dies, third, :dies], () => {
    expect run_suite("a b fail", "-j 3").stderr
      == refusal("a worker exited with code 7 before it said that it was ready").stderr
        + "    | worker 1 won't start\n"
  })
}

test "a start that fails at any step of the search leaves the victim unjudged" with scenarios {
  // After the dealing come three retries, the history, its two halves, and three pairs to confirm.
  good = each(1..=12)
  with_starts(List.filled(good, Start.quick) + [each(Start.dies, Start.hangs)], () => {
    result = run_suite("set:x a hates:x")
    expect result.exit_code == 2 and Witness.hands().size == good + 1
    expect result.stdout.ends_with("2 passed, 0 broken, 0 erratic, 0 spoiled, 1 unjudged\n")
  })
}

// A worker that hangs is killed, which hides its leaving from the witness.
type EarlyStarts = List<Start> where it.size <= 5 and not it.has(:hangs)

// After the early starts, so many more go well. Then one fails, and any after that would go well.
type GoodStarts = Int where 0 <= it <= 50

test "whichever starts fail, the report has every test and all that was learned" (
  suite: PlainSuite,
  jobs: FewJobs,
  early: EarlyStarts,
  good: GoodStarts,
) with scenarios {
  names = names_of(suite)
  with_starts(early + List.filled(good, Start.quick) + [Start.dies], () => {
    result = run_suite(names.join(" "), "-j {jobs}")
    hands = Witness.hands()
    failed_starts = hands.filter(hand => not hand.start.gets_ready)
    expect result.stderr.count("won't start") == min(failed_starts.size, 1)
    expect result.stderr.lines().size == 2 * min(failed_starts.size, 1)

    // The dealing goes on for as long as any worker is left.
    dealt = dealt_names()
    seats_left = min(jobs, names.size) - failed_starts.count(hand => not hand.is_after_dealing)
    expect seats_left == 0 or (seats_left > 0 and dealt == names.sorted())
    if failed_starts.size == hands.size {
      expect result.exit_code == 2 and result.stdout == ""
      return
    }

    expect timed_tests() == dealt
    expect_truthful(result.stdout, dealt)

    // A retry that can't start is the last, and only that leaves a test that was dealt unjudged.
    expect hands[..hands.size - 1].all(hand => hand.start.gets_ready or not hand.is_after_dealing)
    was_cut_short = failed_starts.any(hand => hand.is_after_dealing)
    var has_stopped = false, exit_code = 0
    for index, role in suite {
      name = names[index]
      word = verdict_of(name, result.stdout)
      retries = hands.filter(hand => hand.is_after_dealing and hand.names.last() == name)
      if not dealt.has(name) {
        expect result.stdout.contains("unjudged {name}\n    It was never run")
      } else if word == "unjudged" {
        expect result.stdout.contains("unjudged {name}\n    It failed")
        expect was_cut_short and (role is :hates_x or role.alone != "passed")
        expect not has_stopped or retries.is_empty()
        has_stopped = true
      } else {
        expect word == role.alone or (role is :hates_x and word == "spoiled")
        expect word == "passed" or (not has_stopped and retries.size >= 3)
      }

      exit_code = max(exit_code, match word {
        "passed" => 0
        "unjudged" => 2
        else => 1
      })
    }

    expect has_stopped == was_cut_short and result.exit_code == exit_code
  })
}

test "a worker that won't start for a sweep is the last, and leaves tests unjudged" with scenarios {
  // The reverse sweep needs a second worker, for the first test.
  (good, passed) = each((1, 0), (2, 0), (3, 1))
  with_starts(List.filled(good, Start.quick) + [each(Start.dies, Start.hangs)], () => {
    result = run_suite("a dies_of:x fail set:x", hunting)
    expect result.exit_code == 2 and Witness.hands().size == good + 1
    expect result.stderr.count("before it said that it was ready") == 1
    expect result.stdout.contains("unjudged a\n    It passed, and no worker could be started to")
    expect result.stdout.contains("unjudged fail\n    It failed, and no worker could be started")
    expect result.stdout.contains("exited with code 9") == (good == 3)
    expect result.stdout.ends_with(
      "{passed} passed, 0 broken, 0 erratic, 0 spoiled, {4 - passed} unjudged\n"
    )
  })
}

test "a test that was never dealt isn't swept" with scenarios {
  with_starts([:quick, :dies], () => {
    result = run_suite("a exit:1 b", hunting)
    expect later_hands()[..3] == ["a", "a", "exit:1"]
    expect result.stdout.starts_with("passed a\n\nbroken exit:1\n")
    expect result.stdout.contains("unjudged b\n    It was never run")
  })
}

test "a start that fails at any step of the search for helpers leaves the test unjudged"
    with scenarios {
  // After the dealing come two sweeps, three retries, the history, its halves, and three pairs.
  good = each(3..=14)
  with_starts(List.filled(good, Start.quick) + [Start.dies], () => {
    result = run_suite("set:x a needs:x", hunting)
    expect result.exit_code == 2 and Witness.hands().size == good + 1
    expect result.stdout.contains("unjudged needs:x\n    It failed, and no worker")
  })
}

test "a failed start doesn't leave a test broken once it has passed in a replay" with scenarios {
  good = each(6..40)
  with_starts(List.filled(good, Start.quick) + [Start.dies], () => {
    printed = run_suite(hidden_need.join(" "), hunting).stdout
    has_passed = later_hands().any(hand => hand.starts_with("set:x+set:a needs:x+set:b"))
    expect printed.contains("broken needs:x+set:b") == not has_passed
    expect Witness.hands().size <= good + 1
  })
}

test "whichever start fails in a hunt, each test has one verdict, and it's true" (
  suite: HuntSuite,
  jobs: FewJobs,
  good: GoodStarts,
) with scenarios {
  names = names_of(suite)
  with_starts(List.filled(good + 1, Start.quick) + [Start.dies], () => {
    result = run_suite(names.join(" "), "--hunt -j {jobs}")
    hands = Witness.hands()
    expect hands[..hands.size - 1].all(hand => hand.start.gets_ready or not hand.is_after_dealing)
    expect result.stderr.count("won't start") == hands.count(hand => not hand.start.gets_ready)
    expect (result.exit_code == 2) == result.stdout.contains("unjudged")
    for name in names {
      passes = hands.count(hand => hand.passed_names.has(name))
      match verdict_of(name, result.stdout) {
        "passed" => { expect passes >= 3 }
        "broken" => { expect passes == 0 }
        "unjudged" => { expect hands.size > good + 1 }
        word => { expect word is "spoiled" | "dependent" and passes >= 3 }
      }
    }
  })
}

const out_of_time = "    It failed, and the time for judging ran out."

test "all the tests share the time for judging, and those that miss it are unjudged"
    with scenarios {
  expected = """
    passed a

    broken sleep:10+fail
        It fails alone too.
        The worker reported a failure.

    unjudged sleep:10+say:oops+fail
        It failed, and the time for judging ran out.
        The worker reported a failure.
        | oops
    unjudged exit:3
        It failed, and the time for judging ran out.
        The worker exited with code 3.

    4 tests: 1 passed, 1 broken, 0 erratic, 0 spoiled, 2 unjudged

    """
  with_tool(() => {
    started = Clock.monotonic()
    expect run_suite("sleep:10+fail sleep:10+say:oops+fail exit:3 a", "-j 1 --judge-time 45s")
      == CommandResult { exit_code: 2, stdout: expected }
    expect (Clock.monotonic() - started).seconds() == 20 + 45
    expect later_hands().size == 5
  })
}

test "with no time for judging, the tests are still dealt, timed and swept" with scenarios {
  (options, sweeps) = each(("-j 1", 0), (hunting, 2))
  with_tool(() => {
    result = run_suite("sleep:5 fail", "{options} --judge-time 0s")
    expect result.exit_code == 2 and result.stderr == ""
    expect result.stdout.starts_with("passed sleep:5\n\nunjudged fail\n{out_of_time}\n")
    expect later_hands().size == sweeps
    expect saved_times().milliseconds.map((_, ms) => ms / 1000) == [5, 0]
    expect run_suite("a", "{options} --judge-time 0s").exit_code == 0
  })
}

test "the clock for judging starts after the sweeps" with scenarios {
  with_tool(() => {
    expect verdicts("sleep:50 fail", "{hunting} --judge-time 1s")
      == ["passed sleep:50", "broken fail"]
  })
}

test "a time for judging that's negative or unreadable is refused" with scenarios {
  option = each("--judge-time -1s", "--judge-time=-1us", "--judge-time soon", "--judge-time=")
  with_tool(() => {
    result = run_suite("a", option)
    expect result.exit_code == 2 and result.stdout == "" and result.stderr.contains("--judge-time")
    expect Witness.hands().is_empty()
  })
}

test "a retry that's cut off isn't taken for the test's own timeout" with scenarios {
  // The one retry would run out of its own time at 60s.
  (time, line) = each(("59s", out_of_time), ("61s", "    It fails alone too."))
  with_tool(() => {
    printed = run_suite("hangs:5000", "--repeats 1 --judge-time {time}").stdout
    expect printed.lines()[1..3] == [line, "    The worker ran out of time."]
  })
}

test "a worker that's cut off as it starts isn't a failed start" with scenarios {
  with_starts([Start.quick, each(Start.slow, Start.dies_late, Start.hangs)], () => {
    started = Clock.monotonic()
    result = run_suite("fail fail+again", "-j 1 --judge-time 10s")
    expect result.stdout.count(out_of_time) == 2 and result.stderr == ""
    expect Witness.hands().size == 2 and (Clock.monotonic() - started).seconds() == 10
  })
}

test "tests that a failed start leaves unjudged keep their lines when the time is up"
    with scenarios {
  // The start that fails is a sweep's or a retry's.
  options = each("{hunting} --judge-time 0s", "-j 1 --judge-time 61s")
  with_starts([:quick, :hangs], () => {
    result = run_suite("fail fail+again", options)
    expect result.stdout.count("    It failed, and no worker could be started") == 2
    expect result.stderr
      == refusal("a worker ran out of time before it said that it was ready").stderr
  })
}

test "a failed start in the dealing doesn't hide that the time ran out" with scenarios {
  with_starts([:quick, :dies], () => {
    result = run_suite("exit:1 a", "-j 1 --judge-time 0s")
    expect result.stdout.starts_with("unjudged exit:1\n{out_of_time}\n")
    expect result.stdout.contains("unjudged a\n    It was never run")
    expect result.stderr.count("won't start") == 1
  })
}

test "a test whose last retry is in keeps its verdict, though its worker lingers" with scenarios {
  with_tool(() => {
    printed = run_suite("lingers+fail fail", "-j 1 --repeats 1 --judge-time 1s").stdout
    expect printed.starts_with("broken lingers+fail\n")
    expect printed.contains("unjudged fail\n{out_of_time}\n") and later_hands().size == 1
  })
}

test "running out of time doesn't leave a test broken once it has passed in a replay"
    with scenarios {
  names = hidden_need.map(name => "sleep:2+{name}")
  seconds = each(3..50) * 2 + 1
  with_tool(() => {
    printed = run_suite(names.join(" "), "{hunting} --judge-time {seconds}s").stdout
    has_passed = Witness.hands().any(hand => hand.passed_names.has(names[2]))
    expect printed.contains("broken {names[2]}") == not has_passed
  })
}

data Trial { result: CommandResult, took: Duration, hands: List<Hand> }

// Hunts among `names` or just judges them, with no saved times.
fn trial(names: [Text], is_hunt: Bool, limit: Str) -> Trial {
  forget_times()
  started = Clock.monotonic()
  earlier = Witness.hands().size
  result = run_suite(names.join(" "), "{if is_hunt { hunting } else { "-j 1" }} {limit}")
  Trial { result, took: Clock.monotonic() - started, hands: Witness.hands()[earlier..] }
}

type Percent = Int where 0 <= it <= 120

test "wherever the time runs out, the run is the start of one with no limit, and ends in time" (
  suite: HuntSuite,
  is_hunt: Bool,
  lingers: Bool,
  percent: Percent,
) with scenarios {
  names = names_of(suite).map(name => "sleep:7+{if lingers { "lingers+" } else { "" }}{name}")
  with_tool(() => {
    unjudged = trial(names, is_hunt, "--judge-time 0s")
    whole = trial(names, is_hunt, "")
    needed = max(whole.took - unjudged.took, 0s)
    allowance = (needed * percent / 100).round_down(1ms)
    limited = trial(names, is_hunt, "--judge-time {allowance.ms()}ms")
    expect limited.took - unjudged.took < allowance + 5s and limited.result.stderr == ""

    // Each worker but the last is given just what it would have been.
    (given, planned) = (limited.hands.map(hand => hand.names), whole.hands.map(hand => hand.names))
    last = given.size - 1
    expect given[..last] == planned[..last] and planned[last].starts_with(given[last])
    if percent > 100 { expect limited.result == whole.result and given == planned }

    expect (limited.result.exit_code == 2) == limited.result.stdout.contains(out_of_time)
    for name in names {
      entry = entry_of(name, limited.result.stdout)
      if is_hunt and entry[0] == "broken {name}" {
        // A replay that was never made might have seen it pass.
        expect limited.hands.all(hand => not hand.passed_names.has(name))
        expect limited.hands.count(hand => hand.names == [name]) >= 3
      } else {
        expect entry == entry_of(name, whole.result.stdout)
          or entry == entry_of(name, unjudged.result.stdout)
      }
    }
  })
}
