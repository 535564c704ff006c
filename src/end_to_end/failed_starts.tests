// Workers that won't start, in the dealing, the sweeps or the judging.
import exec { Script }
import server/scenarios { run_command }
import ../fake_suite { Start, Witness }
import ../main { hunting, refusal, run_suite, timed_tests, with_starts, with_tool }
import ../worker
import ./report_reader { verdict_of }
import ./roles { FewJobs, HuntSuite, PlainSuite, hidden_need, names_of }
import ./witnessed { dealt_names, expect_truthful, later_hands }

with worker.Pipes = fake_suite.SocketsForPipes {}, Witness = fake_suite.Sightings.new()
with fake_suite.Lock = fake_suite.Holders.new()

// A worker that hangs is killed, which hides its leaving from the witness.
type EarlyStarts = List<Start> where it.size <= 5 and not it.has(:hangs)

// After the early starts, so many more go well. Then one fails, and any after that would go well.
type GoodStarts = Int where 0 <= it <= 50

test "a worker that never gets ready ends the run, and fails no test" with scenarios {
  with_tool(() => {
    Exec.register("dies", Script { steps: [:stdout("no module\n")], code: 7 })
    expect run_command("dies", input: "a")
      == refusal("a worker exited with code 7 before it said that it was ready\n    | no module")
    Exec.register("hangs", Script { steps: [:sleep(1h)] })
    expect run_command("hangs", input: "a")
      == refusal("a worker ran out of time before it said that it was ready")
  })
}

test "running out of pipes ends the run, and fails no test" with scenarios {
  with_tool(() => {
    worker.Pipes.open.answer_next(:failed(:denied))
    expect run_suite("a") == refusal("can't start a worker: no pipe: access is denied")
  })
}

test "a worker that's slow to fail keeps no test from the one that's ready" with scenarios {
  // No third worker could start, so the one that's ready has to take both tests, in order.
  starts: List<Start> = each([:dies_late, :quick], [:quick, :hangs])
  with_starts(starts + [Start.dies], () => {
    result = run_suite("a b", "-j 2")
    expect result.exit_code == 0 and result.stdout.starts_with("passed a\npassed b\n")
    expect Witness.hands().flat_map(hand => hand.names) == ["a", "b"]
  })
}

test "the start that's described is the first to fail" with scenarios {
  third = each(Start.quick, Start.dies_late)
  with_starts([:dies_late, :dies, third, :dies], () => {
    expect run_suite("a b fail", "-j 3").stderr
      == refusal("a worker exited with code 7 before it said that it was ready").stderr
        + "    | worker 1 won't start\n"
  })
}

test "a test that was never dealt isn't swept" with scenarios {
  with_starts([:quick, :dies], () => {
    result = run_suite("a exit:1 b", hunting)
    expect later_hands()[..3] == ["a", "a", "exit:1"]
    expect result.stdout.starts_with("passed a\n\nbroken exit:1\n")
    expect result.stdout.contains("unjudged b\n    It was never run")
  })
}

test "a worker that won't start for a sweep is the last, and leaves tests unjudged" with scenarios {
  // The reverse sweep needs a second worker, for the first test.
  (good, passed) = each((1, 0), (2, 0), (3, 1))
  with_starts(List.filled(good, Start.quick) + [each(Start.dies, Start.hangs)], () => {
    result = run_suite("a dies_of:x fail set:x", hunting)
    expect result.exit_code == 2 and Witness.hands().size == good + 1
    expect result.stderr.count("before it said that it was ready") == 1
    expect result.stdout.contains("unjudged a\n    It passed, and no worker could be started to")
    expect result.stdout.contains("unjudged fail\n    It failed, and no worker could be started")
    expect result.stdout.contains("exited with code 9") == (good == 3)
    expect result.stdout.ends_with(
      "{passed} passed, 0 broken, 0 erratic, 0 spoiled, {4 - passed} unjudged\n"
    )
  })
}

test "a start that fails at any step of the search leaves the victim unjudged" with scenarios {
  // After the dealing come three retries, the history, its two halves, and three pairs to confirm.
  good = each(1..=12)
  with_starts(List.filled(good, Start.quick) + [each(Start.dies, Start.hangs)], () => {
    result = run_suite("set:x a hates:x")
    expect result.exit_code == 2 and Witness.hands().size == good + 1
    expect result.stdout.ends_with("2 passed, 0 broken, 0 erratic, 0 spoiled, 1 unjudged\n")
  })
}

test "a start that fails at any step of the search for helpers leaves the test unjudged"
    with scenarios {
  // After the dealing come two sweeps, three retries, the history, its halves, and three pairs.
  good = each(3..=14)
  with_starts(List.filled(good, Start.quick) + [Start.dies], () => {
    result = run_suite("set:x a needs:x", hunting)
    expect result.exit_code == 2 and Witness.hands().size == good + 1
    expect result.stdout.contains("unjudged needs:x\n    It failed, and no worker")
  })
}

test "a failed start doesn't leave a test broken once it has passed in a replay" with scenarios {
  good = each(6..40)
  with_starts(List.filled(good, Start.quick) + [Start.dies], () => {
    printed = run_suite(hidden_need.join(" "), hunting).stdout
    has_passed = later_hands().any(hand => hand.starts_with("set:x+set:a needs:x+set:b"))
    expect printed.contains("broken needs:x+set:b") == not has_passed
    expect Witness.hands().size <= good + 1
  })
}

test "whichever starts fail, the report has every test and all that was learned" (
  suite: PlainSuite,
  jobs: FewJobs,
  early: EarlyStarts,
  good: GoodStarts,
) with scenarios {
  names = names_of(suite)
  with_starts(early + List.filled(good, Start.quick) + [Start.dies], () => {
    result = run_suite(names.join(" "), "-j {jobs}")
    hands = Witness.hands()
    failed_starts = hands.filter(hand => not hand.start.gets_ready)
    expect result.stderr.count("won't start") == min(failed_starts.size, 1)
    expect result.stderr.lines().size == 2 * min(failed_starts.size, 1)

    // The dealing goes on for as long as any worker is left.
    dealt = dealt_names()
    seats_left = min(jobs, names.size) - failed_starts.count(hand => not hand.is_after_dealing)
    expect seats_left == 0 or (seats_left > 0 and dealt == names.sorted())
    if failed_starts.size == hands.size {
      expect result.exit_code == 2 and result.stdout == ""
      return
    }

    expect timed_tests() == dealt
    expect_truthful(result.stdout, dealt)

    // A retry that can't start is the last, and only that leaves a test that was dealt unjudged.
    expect hands[..hands.size - 1].all(hand => hand.start.gets_ready or not hand.is_after_dealing)
    was_cut_short = failed_starts.any(hand => hand.is_after_dealing)
    var has_stopped = false, exit_code = 0
    for index, role in suite {
      name = names[index]
      word = verdict_of(name, result.stdout)
      retries = hands.filter(hand => hand.is_after_dealing and hand.names.last() == name)
      if not dealt.has(name) {
        expect result.stdout.contains("unjudged {name}\n    It was never run")
      } else if word == "unjudged" {
        expect result.stdout.contains("unjudged {name}\n    It failed")
        expect was_cut_short and (role is :hates_x or role.alone != "passed")
        expect not has_stopped or retries.is_empty()
        has_stopped = true
      } else {
        expect word == role.alone or (role is :hates_x and word == "spoiled")
        expect word == "passed" or (not has_stopped and retries.size >= 3)
      }

      exit_code = max(exit_code, match word {
        "passed" => 0
        "unjudged" => 2
        else => 1
      })
    }

    expect has_stopped == was_cut_short and result.exit_code == exit_code
  })
}

test "whichever start fails in a hunt, each test has one verdict, and it's true" (
  suite: HuntSuite,
  jobs: FewJobs,
  good: GoodStarts,
) with scenarios {
  names = names_of(suite)
  with_starts(List.filled(good + 1, Start.quick) + [Start.dies], () => {
    result = run_suite(names.join(" "), "--hunt -j {jobs}")
    hands = Witness.hands()
    expect hands[..hands.size - 1].all(hand => hand.start.gets_ready or not hand.is_after_dealing)
    expect result.stderr.count("won't start") == hands.count(hand => not hand.start.gets_ready)
    expect (result.exit_code == 2) == result.stdout.contains("unjudged")
    for name in names {
      passes = hands.count(hand => hand.passed_names.has(name))
      match verdict_of(name, result.stdout) {
        "passed" => { expect passes >= 3 }
        "broken" => { expect passes == 0 }
        "unjudged" => { expect hands.size > good + 1 }
        word => { expect word is "spoiled" | "dependent" and passes >= 3 }
      }
    }
  })
}
