// Runs the real main on a simulated machine, and tests its command line. The tests in end_to_end/
// use these helpers too, and have a file for each other subject.
import exec { Script }
import json
import server/scenarios { CommandResult, read_file, run_command, write_file }
import ./fake_suite { Hand, Start, Witness }
import ./end_to_end/report_reader { culprits_of, entry_of, helpers_of, verdict_lines, verdict_of }
import ./end_to_end/roles { FewJobs, HuntSuite, PlainSuite, hidden_need, names_of }
import ./end_to_end/witnessed { dealt_names, expect_truthful, later_hands, replays_of }

with worker.Pipes = fake_suite.SocketsForPipes {}, Witness = fake_suite.Sightings.new()
with fake_suite.Lock = fake_suite.Holders.new()

pub const hunting = "--hunt -j 1"

pub fn with_tool(scene: fn()) { with_starts([], scene) }

// `starts` says how the first workers start.
pub fn with_starts(starts: [Start], scene: fn()) {
  scenarios.run(
    main,
    autostart: false,
    files: [("list", "a\nb\n")],
    other_programs: _ => fake_suite.work(starts),
    scene,
  )
}

// Runs the tests that are named by the words of `suite`.
pub fn run_suite(suite: Str, options: Str = "-j 1") -> CommandResult {
  run_command("{options} worker", input: suite.replace(" ", "\n"))
}

// Returns the report of a run that has to finish, with nothing on standard error.
pub fn report_on(suite: Str, options: Str = "-j 1") -> Text {
  result = run_suite(suite, options)
  expect result.exit_code <= 1 and result.stderr == ""
  result.stdout
}

// Returns the report's line for each test.
pub fn verdicts(suite: Str, options: Str = "-j 1") -> List<Text> {
  verdict_lines(report_on(suite, options))
}

pub fn refusal(message: Str) -> CommandResult {
  CommandResult { exit_code: 2, stderr: "spoiled: {message}\n" }
}

pub fn forget_times() { write_file(".spoiled-times.json", `{"milliseconds":{}}`) }

pub fn saved_times() -> timings.Timings {
  saved = read_file(".spoiled-times.json") else panic("no times were saved")
  json.decode<timings.Timings>(saved) catch e { panic("{e}") }
}

pub fn timed_tests() -> List<Text> { saved_times().milliseconds.keys().sorted() }

test "the list comes from a file or from standard input" with scenarios {
  with_tool(() => {
    expect run_command("--tests list worker") == CommandResult {
      stdout: "passed a\npassed b\n\n2 tests: 2 passed, 0 broken, 0 erratic, 0 spoiled\n",
    }

    expect verdicts("c c") == ["passed c"]
  })
}

test "a list that can't be used is refused" with scenarios {
  with_tool(() => {
    expect run_command("-t x worker") == refusal(`"x": no such file or folder`)
    expect run_command("worker", input: "\n") == refusal("the list of tests is empty")
    expect run_command("worker", input: [0xff]) == refusal("the list of tests isn't UTF-8")
    expect run_command("worker", input: "a\tb")
      == refusal("the test name on line 1 has a control character")
  })
}

test "a worker that never gets ready ends the run, and fails no test" with scenarios {
  with_tool(() => {
    Exec.register("dies", Script { steps: [:stdout("no module\n")], code: 7 })
    expect run_command("dies", input: "a")
      == refusal("a worker exited with code 7 before it said that it was ready\n    | no module")
    Exec.register("hangs", Script { steps: [:sleep(1h)] })
    expect run_command("hangs", input: "a")
      == refusal("a worker ran out of time before it said that it was ready")
  })
}

test "running out of pipes ends the run, and fails no test" with scenarios {
  with_tool(() => {
    worker.Pipes.open.answer_next(:failed(:denied))
    expect run_suite("a") == refusal("can't start a worker: no pipe: access is denied")
  })
}

test "numbers that are out of range are refused" with scenarios {
  option = each("--jobs 0", "--repeats 0", "--timeout 0s")
  with_tool(() => {
    result = run_suite("a", option)
    expect result.exit_code == 2 and result.stderr.contains("has to be")
  })
}

test "a worker that's slow to fail keeps no test from the one that's ready" with scenarios {
  // No third worker could start, so the one that's ready has to take both tests, in order.
  starts: List<Start> = each([:dies_late, :quick], [:quick, :hangs])
  with_starts(starts + [Start.dies], () => {
    result = run_suite("a b", "-j 2")
    expect result.exit_code == 0 and result.stdout.starts_with("passed a\npassed b\n")
    expect Witness.hands().flat_map(hand => hand.names) == ["a", "b"]
  })
}

test "the start that's described is the first to fail" with scenarios {
  third = each(Start.quick, Start.dies_late)
  with_starts([:dies_late, :dies, third, :dies], () => {
    expect run_suite("a b fail", "-j 3").stderr
      == refusal("a worker exited with code 7 before it said that it was ready").stderr
        + "    | worker 1 won't start\n"
  })
}

test "a start that fails at any step of the search leaves the victim unjudged" with scenarios {
  // After the dealing come three retries, the history, its two halves, and three pairs to confirm.
  good = each(1..=12)
  with_starts(List.filled(good, Start.quick) + [each(Start.dies, Start.hangs)], () => {
    result = run_suite("set:x a hates:x")
    expect result.exit_code == 2 and Witness.hands().size == good + 1
    expect result.stdout.ends_with("2 passed, 0 broken, 0 erratic, 0 spoiled, 1 unjudged\n")
  })
}

// A worker that hangs is killed, which hides its leaving from the witness.
type EarlyStarts = List<Start> where it.size <= 5 and not it.has(:hangs)

// After the early starts, so many more go well. Then one fails, and any after that would go well.
type GoodStarts = Int where 0 <= it <= 50

test "whichever starts fail, the report has every test and all that was learned" (
  suite: PlainSuite,
  jobs: FewJobs,
  early: EarlyStarts,
  good: GoodStarts,
) with scenarios {
  names = names_of(suite)
  with_starts(early + List.filled(good, Start.quick) + [Start.dies], () => {
    result = run_suite(names.join(" "), "-j {jobs}")
    hands = Witness.hands()
    failed_starts = hands.filter(hand => not hand.start.gets_ready)
    expect result.stderr.count("won't start") == min(failed_starts.size, 1)
    expect result.stderr.lines().size == 2 * min(failed_starts.size, 1)

    // The dealing goes on for as long as any worker is left.
    dealt = dealt_names()
    seats_left = min(jobs, names.size) - failed_starts.count(hand => not hand.is_after_dealing)
    expect seats_left == 0 or (seats_left > 0 and dealt == names.sorted())
    if failed_starts.size == hands.size {
      expect result.exit_code == 2 and result.stdout == ""
      return
    }

    expect timed_tests() == dealt
    expect_truthful(result.stdout, dealt)

    // A retry that can't start is the last, and only that leaves a test that was dealt unjudged.
    expect hands[..hands.size - 1].all(hand => hand.start.gets_ready or not hand.is_after_dealing)
    was_cut_short = failed_starts.any(hand => hand.is_after_dealing)
    var has_stopped = false, exit_code = 0
    for index, role in suite {
      name = names[index]
      word = verdict_of(name, result.stdout)
      retries = hands.filter(hand => hand.is_after_dealing and hand.names.last() == name)
      if not dealt.has(name) {
        expect result.stdout.contains("unjudged {name}\n    It was never run")
      } else if word == "unjudged" {
        expect result.stdout.contains("unjudged {name}\n    It failed")
        expect was_cut_short and (role is :hates_x or role.alone != "passed")
        expect not has_stopped or retries.is_empty()
        has_stopped = true
      } else {
        expect word == role.alone or (role is :hates_x and word == "spoiled")
        expect word == "passed" or (not has_stopped and retries.size >= 3)
      }

      exit_code = max(exit_code, match word {
        "passed" => 0
        "unjudged" => 2
        else => 1
      })
    }

    expect has_stopped == was_cut_short and result.exit_code == exit_code
  })
}

test "a hunt sweeps in the order of the list and then in reverse, on one worker" with scenarios {
  jobs = each(1, 3)
  with_tool(() => {
    expect run_suite("b sleep:5 a", "--hunt -j {jobs}").exit_code == 0
    expect later_hands() == ["b sleep:5 a", "a sleep:5 b"]
    expect Witness.hands().all(hand => not hand.is_after_dealing or hand.company == 0)
  })
}

test "a sweep leaves out the tests that ended their worker as they were dealt" with scenarios {
  with_tool(() => {
    expect verdicts("a exit:1 fail sleep:61 b", hunting)
      == ["passed a", "passed b", "broken exit:1", "broken fail", "broken sleep:61"]
    expect later_hands()[..3] == ["a fail b", "b fail a", "exit:1"]
  })
}

test "no worker is started for a sweep that has no tests" with scenarios {
  with_tool(() => {
    expect verdicts("exit:1", hunting) == ["broken exit:1"]
    expect later_hands() == ["exit:1", "exit:1", "exit:1"]
  })
}

test "a sweep goes on from the next test when one ends its worker" with scenarios {
  with_tool(() => {
    printed = report_on("a dies_of:x b set:x", hunting)
    expect later_hands()[..3] == ["a dies_of:x b set:x", "set:x b dies_of:x", "a"]
    expect printed.contains("dies_of:x\n    by set:x\n    The worker exited with code 9.\n")
  })
}

test "a hunt finds victims on either side of their culprit, however they're dealt" with scenarios {
  jobs = each(1, 2, 3)
  with_tool(() => {
    printed = report_on("hates:x+sleep:9 set:x+sleep:5 hates:x", "--hunt -j {jobs}")
    for victim in ["hates:x+sleep:9", "hates:x"] {
      expect culprits_of(victim, printed) == ["set:x+sleep:5"]
    }
  })
}

test "a hunt judges a test from its first failure" with scenarios {
  // It fails after the first test, and dies after the last. Those with no saved time are dealt
  // first.
  (timed, culprit) = each((`"set:x":1`, "set:y"), (`"set:x":1,"set:y":1`, "set:x"))
  with_tool(() => {
    write_file(".spoiled-times.json", `{"milliseconds":{"hates:x+dies_of:y":2,` + timed + `}}`)
    printed = report_on("set:x hates:x+dies_of:y set:y", hunting)
    expect culprits_of("hates:x+dies_of:y", printed) == [culprit]
  })
}

test "a worker that won't start for a sweep is the last, and leaves tests unjudged" with scenarios {
  // The reverse sweep needs a second worker, for the first test.
  (good, passed) = each((1, 0), (2, 0), (3, 1))
  with_starts(List.filled(good, Start.quick) + [each(Start.dies, Start.hangs)], () => {
    result = run_suite("a dies_of:x fail set:x", hunting)
    expect result.exit_code == 2 and Witness.hands().size == good + 1
    expect result.stderr.count("before it said that it was ready") == 1
    expect result.stdout.contains("unjudged a\n    It passed, and no worker could be started to")
    expect result.stdout.contains("unjudged fail\n    It failed, and no worker could be started")
    expect result.stdout.contains("exited with code 9") == (good == 3)
    expect result.stdout.ends_with(
      "{passed} passed, 0 broken, 0 erratic, 0 spoiled, {4 - passed} unjudged\n"
    )
  })
}

test "a test that was never dealt isn't swept" with scenarios {
  with_starts([:quick, :dies], () => {
    result = run_suite("a exit:1 b", hunting)
    expect later_hands()[..3] == ["a", "a", "exit:1"]
    expect result.stdout.starts_with("passed a\n\nbroken exit:1\n")
    expect result.stdout.contains("unjudged b\n    It was never run")
  })
}

// The runs are the dealt one, the two sweeps, and then the retries.
test "retries that disagree with a sweep's first test make it erratic" with scenarios {
  suite = each("runs:PFPP a", "a runs:PPFP", "runs:FPF a", "a runs:FFPF", "runs:PPF", "runs:PFP")
  with_tool(() => {
    expect report_on(suite, hunting)
      .contains("\n    Alone, it sometimes passes and sometimes fails.")
  })
}

test "a test that follows a crash in a sweep has run alone" with scenarios {
  with_tool(() => {
    expect report_on("a lives:PFP runs:PFP b", hunting)
      .contains("erratic runs:PFP\n    Alone, it sometimes passes")
  })
}

test "a victim that fails alone in a sweep isn't blamed on its predecessors" with scenarios {
  with_tool(() => {
    expect verdicts("set:x hates:x+runs:PPFP", hunting)
      == ["passed set:x", "erratic hates:x+runs:PPFP"]
  })
}

test "a test that's only first as it's dealt hasn't run alone" with scenarios {
  with_tool(() => {
    printed = report_on("a runs:FP b", "--hunt -j 3")
    expect printed.contains("erratic runs:FP\n    It passes alone")
  })
}

test "just the tests that another needs are named, however they're dealt" with scenarios {
  (suite, helpers) = each(
    ("a set:y b set:x c needs:x,y d", "set:y set:x"),
    ("a needs:x,y set:y b set:x", "set:x set:y"),
    ("set:x+fail set:y needs:x,y", "set:x+fail set:y"),
  )
  jobs = each(1, 3)
  with_tool(() => {
    expect helpers_of("needs:x,y", report_on(suite, "--hunt -j {jobs}")).join(" ") == helpers
  })
}

test "without a hunt, no test is called dependent" with scenarios {
  with_tool(() => {
    expect verdicts("needs:x set:x needs:x+again")
      == ["passed set:x", "passed needs:x+again", "broken needs:x"]
  })
}

test "a dependent test is shown with a failure alone, and an erratic one with its first"
    with scenarios {
  (results, shown) = each(("P", "reported a failure"), ("PPF", "exited with code 9"))
  with_tool(() => {
    // It dies in the reverse sweep, and only reports a failure when it's alone.
    printed = report_on("set:x dies_of:y+needs:x+runs:{results} set:y", hunting)
    expect printed.contains("The worker {shown}.\n") and printed.count("The worker") == 1
  })
}

// The runs are the dealt one, the two sweeps, three alone, the history, and three pairs to confirm.
test "one run out of line is enough to name no helpers" with scenarios {
  results = each("PPFFFFF", "PPFFFFPF", "PPFFFFPP", "PPFFFFPPFPFF", "PPFFFFPPFPFPP")
  with_tool(() => {
    expect report_on("a runs:{results}", hunting).contains(
      "erratic runs:{results}\n    It fails alone, and no earlier tests reliably make it pass.\n"
    )
  })
}

test "the helpers stand when every run is in line" with scenarios {
  with_tool(() => {
    expect helpers_of("runs:PPFFFFPPFPFPF", report_on("a runs:PPFFFFPPFPFPF", hunting)) == ["a"]
  })
}

test "--repeats sets how many times the helpers are confirmed" with scenarios {
  with_tool(() => {
    expect verdicts("set:x needs:x", "{hunting} --repeats 2")
      == ["passed set:x", "dependent needs:x"]

    // After the sweeps come the retries alone, the whole history, and the pairs that confirm.
    expect replays_of("needs:x")[1..] == ["", "", "set:x", "set:x", "", "set:x", ""]
  })
}

test "a test that only passed with nothing before it has no helpers" with scenarios {
  with_tool(() => {
    printed = report_on("a runs:PF b", "--hunt -j 3")
    expect printed.contains("erratic runs:PF\n    It fails alone, and no earlier tests")
  })
}

test "known helpers are replayed first, in the order they ran, and then shortened" with scenarios {
  with_tool(() => {
    printed = report_on("set:x a set:y b needs:y needs:x needs:y+again c", hunting)
    expect helpers_of("needs:y+again", printed) == ["set:y"]
    expect replays_of("needs:y+again")
      == ["", "", "", "set:x set:y", "set:y", "set:y", "", "set:y", "", "set:y", ""]
  })
}

test "the whole history is searched if the known helpers aren't enough" with scenarios {
  with_tool(() => {
    printed = report_on("set:x a set:y needs:x needs:x,y", hunting)
    expect helpers_of("needs:x,y", printed) == ["set:x", "set:y"]
  })
}

// The runs are the dealt one, the two sweeps, three alone, the known helper, and then the pairs.
test "the whole history is searched if a known helper stops helping" with scenarios {
  name = "needs:y+runs:PPPPPPPFP"
  with_tool(() => {
    printed = report_on("set:y+first set:y+set:x needs:x {name}", hunting)
    expect replays_of(name)[1..7]
      == ["", "", "", "set:y+set:x", "set:y+set:x", "set:y+first set:y+set:x needs:x"]
    expect helpers_of(name, printed) == ["set:y+set:x"]
  })
}

test "a test that passes alone as a known helper is confirmed is erratic at once" with scenarios {
  name = "runs:PPFFFFPPPPPFPFPF"
  with_tool(() => {
    expect report_on("set:x a needs:x {name}", hunting)
      .contains("erratic {name}\n    It fails alone,")
    expect replays_of(name)[1..] == ["", "", "", "set:x", "set:x", ""]
  })
}

test "a start that fails at any step of the search for helpers leaves the test unjudged"
    with scenarios {
  // After the dealing come two sweeps, three retries, the history, its halves, and three pairs.
  good = each(3..=14)
  with_starts(List.filled(good, Start.quick) + [Start.dies], () => {
    result = run_suite("set:x a needs:x", hunting)
    expect result.exit_code == 2 and Witness.hands().size == good + 1
    expect result.stdout.contains("unjudged needs:x\n    It failed, and no worker")
  })
}

test "in a hunt, a test that only passes in another's replay isn't broken" with scenarios {
  // That replay comes after the test is judged, or before.
  names = each(hidden_need, hidden_need.reversed())
  with_tool(() => {
    printed = report_on(names.join(" "), hunting)
    expect helpers_of("needs:x+set:b", printed) == ["set:x+set:a"]
    expect printed.ends_with("2 passed, 0 broken, 0 erratic, 1 spoiled, 1 dependent\n")
  })
}

test "without a hunt, a pass in another's replay changes nothing" with scenarios {
  with_tool(() => {
    expect verdicts(hidden_need.join(" ")).has("broken needs:x+set:b")
  })
}

test "a failed start doesn't leave a test broken once it has passed in a replay" with scenarios {
  good = each(6..40)
  with_starts(List.filled(good, Start.quick) + [Start.dies], () => {
    printed = run_suite(hidden_need.join(" "), hunting).stdout
    has_passed = later_hands().any(hand => hand.starts_with("set:x+set:a needs:x+set:b"))
    expect printed.contains("broken needs:x+set:b") == not has_passed
    expect Witness.hands().size <= good + 1
  })
}

fn ends_worker(hand: Hand, name: Str) -> Bool {
  not hand.passed_names.has(name) and (name.starts_with("exit") or name.starts_with("dies_of"))
}

// Takes the hands that make up a sweep of `names` from the front of `hands`, and returns them.
fn expect_sweep(names: [Text], edit hands: List<Hand>) -> List<Hand> {
  var swept = List<Hand>(), done = 0
  while done < names.size {
    hand = hands.remove(0)
    expect hand.names == names[done..done + hand.names.size] and not hand.names.is_empty()
    done += hand.names.size
    expect done == names.size or ends_worker(hand, names[done - 1])
    swept.push(hand)
  }

  swept
}

// The `named` tests ran before `name` in `origin`, gave that outcome, and have none to spare.
fn expect_explained(name: Str, named: [Text], origin: Hand, retries: [Hand]) {
  sequence = named + [name]
  passes = origin.passed_names.has(name)
  expect not named.is_empty() and origin.names.filter(other => sequence.has(other)) == sequence
  expect retries.count(hand => hand.names == sequence and hand.has_last_passed == passes) >= 3
  expect retries.count(hand => hand.names == [name] and hand.has_last_passed != passes) >= 6
  for spare in named {
    shorter = sequence.filter(other => other != spare)
    expect retries.any(
      hand => shorter.starts_with(hand.names)
        and (hand.names != shorter or hand.has_last_passed != passes)
    )
  }
}

test "a hunt's verdicts agree with what the workers saw" (suite: HuntSuite, jobs: FewJobs)
    with scenarios {
  names = names_of(suite)
  with_tool(() => {
    printed = report_on(names.join(" "), "--hunt -j {jobs}")
    hands = Witness.hands()
    dealt = hands.filter(hand => not hand.is_after_dealing)
    var retries = hands.filter(hand => hand.is_after_dealing)
    expect retries.all(hand => hand.company == 0)

    hunted =
      names.filter(name => dealt.any(hand => hand.names.has(name) and not ends_worker(hand, name)))
    forward = expect_sweep(hunted, edit retries)
    rounds = dealt + forward + expect_sweep(hunted.reversed(), edit retries)
    for index, role in suite {
      name = names[index]
      word = verdict_of(name, printed)
      failure = rounds.first_where(
        hand => hand.names.has(name) and not hand.passed_names.has(name)
      ) else {
        expect word == "passed"
        continue
      }

      pass = hands.first_where(hand => hand.passed_names.has(name)) else {
        expect word == "broken"
        continue
      }

      expect word == role.if_mixed
      if role.if_mixed == "spoiled" {
        expect_explained(name, culprits_of(name, printed), failure, retries)
      } else {
        expect_explained(name, helpers_of(name, printed), pass, retries)
      }
    }
  })
}

test "whichever start fails in a hunt, each test has one verdict, and it's true" (
  suite: HuntSuite,
  jobs: FewJobs,
  good: GoodStarts,
) with scenarios {
  names = names_of(suite)
  with_starts(List.filled(good + 1, Start.quick) + [Start.dies], () => {
    result = run_suite(names.join(" "), "--hunt -j {jobs}")
    hands = Witness.hands()
    expect hands[..hands.size - 1].all(hand => hand.start.gets_ready or not hand.is_after_dealing)
    expect result.stderr.count("won't start") == hands.count(hand => not hand.start.gets_ready)
    expect (result.exit_code == 2) == result.stdout.contains("unjudged")
    for name in names {
      passes = hands.count(hand => hand.passed_names.has(name))
      match verdict_of(name, result.stdout) {
        "passed" => { expect passes >= 3 }
        "broken" => { expect passes == 0 }
        "unjudged" => { expect hands.size > good + 1 }
        word => { expect word is "spoiled" | "dependent" and passes >= 3 }
      }
    }
  })
}

const out_of_time = "    It failed, and the time for judging ran out."

test "all the tests share the time for judging, and those that miss it are unjudged"
    with scenarios {
  expected = """
    passed a

    broken sleep:10+fail
        It fails alone too.
        The worker reported a failure.

    unjudged sleep:10+say:oops+fail
        It failed, and the time for judging ran out.
        The worker reported a failure.
        | oops
    unjudged exit:3
        It failed, and the time for judging ran out.
        The worker exited with code 3.

    4 tests: 1 passed, 1 broken, 0 erratic, 0 spoiled, 2 unjudged

    """
  with_tool(() => {
    started = Clock.monotonic()
    expect run_suite("sleep:10+fail sleep:10+say:oops+fail exit:3 a", "-j 1 --judge-time 45s")
      == CommandResult { exit_code: 2, stdout: expected }
    expect (Clock.monotonic() - started).seconds() == 20 + 45
    expect later_hands().size == 5
  })
}

test "with no time for judging, the tests are still dealt, timed and swept" with scenarios {
  (options, sweeps) = each(("-j 1", 0), (hunting, 2))
  with_tool(() => {
    result = run_suite("sleep:5 fail", "{options} --judge-time 0s")
    expect result.exit_code == 2 and result.stderr == ""
    expect result.stdout.starts_with("passed sleep:5\n\nunjudged fail\n{out_of_time}\n")
    expect later_hands().size == sweeps
    expect saved_times().milliseconds.map((_, ms) => ms / 1000) == [5, 0]
    expect run_suite("a", "{options} --judge-time 0s").exit_code == 0
  })
}

test "the clock for judging starts after the sweeps" with scenarios {
  with_tool(() => {
    expect verdicts("sleep:50 fail", "{hunting} --judge-time 1s")
      == ["passed sleep:50", "broken fail"]
  })
}

test "a time for judging that's negative or unreadable is refused" with scenarios {
  option = each("--judge-time -1s", "--judge-time=-1us", "--judge-time soon", "--judge-time=")
  with_tool(() => {
    result = run_suite("a", option)
    expect result.exit_code == 2 and result.stdout == "" and result.stderr.contains("--judge-time")
    expect Witness.hands().is_empty()
  })
}

test "a retry that's cut off isn't taken for the test's own timeout" with scenarios {
  // The one retry would run out of its own time at 60s.
  (time, line) = each(("59s", out_of_time), ("61s", "    It fails alone too."))
  with_tool(() => {
    printed = run_suite("hangs:5000", "--repeats 1 --judge-time {time}").stdout
    expect printed.lines()[1..3] == [line, "    The worker ran out of time."]
  })
}

test "a worker that's cut off as it starts isn't a failed start" with scenarios {
  with_starts([Start.quick, each(Start.slow, Start.dies_late, Start.hangs)], () => {
    started = Clock.monotonic()
    result = run_suite("fail fail+again", "-j 1 --judge-time 10s")
    expect result.stdout.count(out_of_time) == 2 and result.stderr == ""
    expect Witness.hands().size == 2 and (Clock.monotonic() - started).seconds() == 10
  })
}

test "tests that a failed start leaves unjudged keep their lines when the time is up"
    with scenarios {
  // The start that fails is a sweep's or a retry's.
  options = each("{hunting} --judge-time 0s", "-j 1 --judge-time 61s")
  with_starts([:quick, :hangs], () => {
    result = run_suite("fail fail+again", options)
    expect result.stdout.count("    It failed, and no worker could be started") == 2
    expect result.stderr
      == refusal("a worker ran out of time before it said that it was ready").stderr
  })
}

test "a failed start in the dealing doesn't hide that the time ran out" with scenarios {
  with_starts([:quick, :dies], () => {
    result = run_suite("exit:1 a", "-j 1 --judge-time 0s")
    expect result.stdout.starts_with("unjudged exit:1\n{out_of_time}\n")
    expect result.stdout.contains("unjudged a\n    It was never run")
    expect result.stderr.count("won't start") == 1
  })
}

test "a test whose last retry is in keeps its verdict, though its worker lingers" with scenarios {
  with_tool(() => {
    printed = run_suite("lingers+fail fail", "-j 1 --repeats 1 --judge-time 1s").stdout
    expect printed.starts_with("broken lingers+fail\n")
    expect printed.contains("unjudged fail\n{out_of_time}\n") and later_hands().size == 1
  })
}

test "running out of time doesn't leave a test broken once it has passed in a replay"
    with scenarios {
  names = hidden_need.map(name => "sleep:2+{name}")
  seconds = each(3..50) * 2 + 1
  with_tool(() => {
    printed = run_suite(names.join(" "), "{hunting} --judge-time {seconds}s").stdout
    has_passed = Witness.hands().any(hand => hand.passed_names.has(names[2]))
    expect printed.contains("broken {names[2]}") == not has_passed
  })
}

data Trial { result: CommandResult, took: Duration, hands: List<Hand> }

// Hunts among `names` or just judges them, with no saved times.
fn trial(names: [Text], is_hunt: Bool, limit: Str) -> Trial {
  forget_times()
  started = Clock.monotonic()
  earlier = Witness.hands().size
  result = run_suite(names.join(" "), "{if is_hunt { hunting } else { "-j 1" }} {limit}")
  Trial { result, took: Clock.monotonic() - started, hands: Witness.hands()[earlier..] }
}

type Percent = Int where 0 <= it <= 120

test "wherever the time runs out, the run is the start of one with no limit, and ends in time" (
  suite: HuntSuite,
  is_hunt: Bool,
  lingers: Bool,
  percent: Percent,
) with scenarios {
  names = names_of(suite).map(name => "sleep:7+{if lingers { "lingers+" } else { "" }}{name}")
  with_tool(() => {
    unjudged = trial(names, is_hunt, "--judge-time 0s")
    whole = trial(names, is_hunt, "")
    needed = max(whole.took - unjudged.took, 0s)
    allowance = (needed * percent / 100).round_down(1ms)
    limited = trial(names, is_hunt, "--judge-time {allowance.ms()}ms")
    expect limited.took - unjudged.took < allowance + 5s and limited.result.stderr == ""

    // Each worker but the last is given just what it would have been.
    (given, planned) = (limited.hands.map(hand => hand.names), whole.hands.map(hand => hand.names))
    last = given.size - 1
    expect given[..last] == planned[..last] and planned[last].starts_with(given[last])
    if percent > 100 { expect limited.result == whole.result and given == planned }

    expect (limited.result.exit_code == 2) == limited.result.stdout.contains(out_of_time)
    for name in names {
      entry = entry_of(name, limited.result.stdout)
      if is_hunt and entry[0] == "broken {name}" {
        // A replay that was never made might have seen it pass.
        expect limited.hands.all(hand => not hand.passed_names.has(name))
        expect limited.hands.count(hand => hand.names == [name]) >= 3
      } else {
        expect entry == entry_of(name, whole.result.stdout)
          or entry == entry_of(name, unjudged.result.stdout)
      }
    }
  })
}
