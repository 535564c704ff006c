// The limit on the time for judging.
import server/scenarios { CommandResult }
import ../fake_suite { Hand, Start, Witness }
import ../main {
  forget_times, hunting, refusal, run_suite, saved_times, verdicts, with_starts, with_tool,
}
import ../worker
import ./report_reader { entry_of }
import ./roles { HuntSuite, hidden_need, names_of }
import ./witnessed { later_hands }

with worker.Pipes = fake_suite.SocketsForPipes {}, Witness = fake_suite.Sightings.new()
with fake_suite.Lock = fake_suite.Holders.new()

const out_of_time = "    It failed, and the time for judging ran out."

data Trial { result: CommandResult, took: Duration, hands: List<Hand> }

// Hunts among `names` or just judges them, with no saved times.
fn trial(names: [Text], is_hunt: Bool, limit: Str) -> Trial {
  forget_times()
  started = Clock.monotonic()
  earlier = Witness.hands().size
  result = run_suite(names.join(" "), "{if is_hunt { hunting } else { "-j 1" }} {limit}")
  Trial { result, took: Clock.monotonic() - started, hands: Witness.hands()[earlier..] }
}

type Percent = Int where 0 <= it <= 120

test "all the tests share the time for judging, and those that miss it are unjudged"
    with scenarios {
  expected = """
    passed a

    broken sleep:10+fail
        It fails alone too.
        The worker reported a failure.

    unjudged sleep:10+say:oops+fail
        It failed, and the time for judging ran out.
        The worker reported a failure.
        | oops
    unjudged exit:3
        It failed, and the time for judging ran out.
        The worker exited with code 3.

    4 tests: 1 passed, 1 broken, 0 erratic, 0 spoiled, 2 unjudged

    """
  with_tool(() => {
    started = Clock.monotonic()
    expect run_suite("sleep:10+fail sleep:10+say:oops+fail exit:3 a", "-j 1 --judge-time 45s")
      == CommandResult { exit_code: 2, stdout: expected }
    expect (Clock.monotonic() - started).seconds() == 20 + 45
    expect later_hands().size == 5
  })
}

test "with no time for judging, the tests are still dealt, timed and swept" with scenarios {
  (options, sweeps) = each(("-j 1", 0), (hunting, 2))
  with_tool(() => {
    result = run_suite("sleep:5 fail", "{options} --judge-time 0s")
    expect result.exit_code == 2 and result.stderr == ""
    expect result.stdout.starts_with("passed sleep:5\n\nunjudged fail\n{out_of_time}\n")
    expect later_hands().size == sweeps
    expect saved_times().milliseconds.map((_, ms) => ms / 1000) == [5, 0]
    expect run_suite("a", "{options} --judge-time 0s").exit_code == 0
  })
}

test "the clock for judging starts after the sweeps" with scenarios {
  with_tool(() => {
    expect verdicts("sleep:50 fail", "{hunting} --judge-time 1s")
      == ["passed sleep:50", "broken fail"]
  })
}

test "a retry that's cut off isn't taken for the test's own timeout" with scenarios {
  // The one retry would run out of its own time at 60s.
  (time, line) = each(("59s", out_of_time), ("61s", "    It fails alone too."))
  with_tool(() => {
    printed = run_suite("hangs:5000", "--repeats 1 --judge-time {time}").stdout
    expect printed.lines()[1..3] == [line, "    The worker ran out of time."]
  })
}

test "a worker that's cut off as it starts isn't a failed start" with scenarios {
  with_starts([Start.quick, each(Start.slow, Start.dies_late, Start.hangs)], () => {
    started = Clock.monotonic()
    result = run_suite("fail fail+again", "-j 1 --judge-time 10s")
    expect result.stdout.count(out_of_time) == 2 and result.stderr == ""
    expect Witness.hands().size == 2 and (Clock.monotonic() - started).seconds() == 10
  })
}

test "tests that a failed start leaves unjudged keep their lines when the time is up"
    with scenarios {
  // The start that fails is a sweep's or a retry's.
  options = each("{hunting} --judge-time 0s", "-j 1 --judge-time 61s")
  with_starts([:quick, :hangs], () => {
    result = run_suite("fail fail+again", options)
    expect result.stdout.count("    It failed, and no worker could be started") == 2
    expect result.stderr
      == refusal("a worker ran out of time before it said that it was ready").stderr
  })
}

test "a failed start in the dealing doesn't hide that the time ran out" with scenarios {
  with_starts([:quick, :dies], () => {
    result = run_suite("exit:1 a", "-j 1 --judge-time 0s")
    expect result.stdout.starts_with("unjudged exit:1\n{out_of_time}\n")
    expect result.stdout.contains("unjudged a\n    It was never run")
    expect result.stderr.count("won't start") == 1
  })
}

test "a test whose last retry is in keeps its verdict, though its worker lingers" with scenarios {
  with_tool(() => {
    printed = run_suite("lingers+fail fail", "-j 1 --repeats 1 --judge-time 1s").stdout
    expect printed.starts_with("broken lingers+fail\n")
    expect printed.contains("unjudged fail\n{out_of_time}\n") and later_hands().size == 1
  })
}

test "running out of time doesn't leave a test broken once it has passed in a replay"
    with scenarios {
  names = hidden_need.map(name => "sleep:2+{name}")
  seconds = each(3..50) * 2 + 1
  with_tool(() => {
    printed = run_suite(names.join(" "), "{hunting} --judge-time {seconds}s").stdout
    has_passed = Witness.hands().any(hand => hand.passed_names.has(names[2]))
    expect printed.contains("broken {names[2]}") == not has_passed
  })
}

test "wherever the time runs out, the run is the start of one with no limit, and ends in time" (
  suite: HuntSuite,
  is_hunt: Bool,
  lingers: Bool,
  percent: Percent,
) with scenarios {
  names = names_of(suite).map(name => "sleep:7+{if lingers { "lingers+" } else { "" }}{name}")
  with_tool(() => {
    unjudged = trial(names, is_hunt, "--judge-time 0s")
    whole = trial(names, is_hunt, "")
    needed = max(whole.took - unjudged.took, 0s)
    allowance = (needed * percent / 100).round_down(1ms)
    limited = trial(names, is_hunt, "--judge-time {allowance.ms()}ms")
    expect limited.took - unjudged.took < allowance + 5s and limited.result.stderr == ""

    // Each worker but the last is given just what it would have been.
    (given, planned) = (limited.hands.map(hand => hand.names), whole.hands.map(hand => hand.names))
    last = given.size - 1
    expect given[..last] == planned[..last] and planned[last].starts_with(given[last])
    if percent > 100 { expect limited.result == whole.result and given == planned }

    expect (limited.result.exit_code == 2) == limited.result.stdout.contains(out_of_time)
    for name in names {
      entry = entry_of(name, limited.result.stdout)
      if is_hunt and entry[0] == "broken {name}" {
        // A replay that was never made might have seen it pass.
        expect limited.hands.all(hand => not hand.passed_names.has(name))
        expect limited.hands.count(hand => hand.names == [name]) >= 3
      } else {
        expect entry == entry_of(name, whole.result.stdout)
          or entry == entry_of(name, unjudged.result.stdout)
      }
    }
  })
}
