// The wording and the order of the report.
import server/scenarios { CommandResult }
import ../fake_suite { Start, Witness }
import ../main { hunting, report_on, run_suite, with_starts, with_tool }
import ../worker
import ./report_reader { all_quotes }

with worker.Pipes = fake_suite.SocketsForPipes {}, Witness = fake_suite.Sightings.new()
with fake_suite.Lock = fake_suite.Holders.new()

test "the report separates the verdicts, and shows what each failed test printed" with scenarios {
  expected = """
    passed set:x+say:hello

    broken say:oops+fail
        It fails alone too.
        The worker reported a failure.
        | oops

    erratic runs:FPF
        Alone, it sometimes passes and sometimes fails.
        The worker reported a failure.
    erratic runs:FP
        It passes alone, and after a replay of its worker's history.
        The worker reported a failure.

    spoiled hates:x
        by set:x+say:hello
        The worker reported a failure.

    5 tests: 1 passed, 1 broken, 2 erratic, 1 spoiled

    """
  with_tool(() => {
    expect run_suite("runs:FPF set:x+say:hello hates:x say:oops+fail runs:FP")
      == CommandResult { exit_code: 1, stdout: expected }
  })
}

test "dependent tests come between the spoiled and the unjudged" with scenarios {
  expected = """
    passed set:x

    spoiled hates:x
        by set:x
        The worker reported a failure.

    dependent say:oops+needs:x
        needs set:x
        It fails alone.
        The worker reported a failure.
        | oops

    unjudged fail
        It failed, and no worker could be started to find out why.
        The worker reported a failure.

    4 tests: 1 passed, 0 broken, 0 erratic, 1 spoiled, 1 dependent, 1 unjudged

    """

  // The dealing and the sweeps take three workers, and the two searches take 10 and 12.
  with_starts(List.filled(25, Start.quick) + [Start.dies], () => {
    expect run_suite("set:x say:oops+needs:x hates:x fail", hunting).stdout == expected
  })
}

fn quoted(suite: Str) -> List<Text> { all_quotes(report_on(suite)) }

test "the report quotes the last 2,000 bytes that the test itself printed" with scenarios {
  with_tool(() => {
    // With their line ends, "first" and "last" take 11 bytes.
    expect quoted("say:earlier say:first+pad:1989+say:last+fail")
      == ["first", "x".repeat(1988), "last"]
    expect quoted("say:first+pad:1990+say:last+fail") == ["irst", "x".repeat(1989), "last"]
    expect quoted("pad:200000+say:last+exit:1") == ["x".repeat(1994), "last"]
    expect quoted("say:earlier say:own+fail") == ["own"]
  })
}
