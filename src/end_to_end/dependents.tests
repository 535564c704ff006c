// The search for the helpers that a dependent test needs.
import server/scenarios
import ../fake_suite { Witness }
import ../main { hunting, report_on, verdicts, with_tool }
import ../worker
import ./report_reader { helpers_of }
import ./roles { hidden_need }
import ./witnessed { replays_of }

with worker.Pipes = fake_suite.SocketsForPipes {}, Witness = fake_suite.Sightings.new()
with fake_suite.Lock = fake_suite.Holders.new()

test "just the tests that another needs are named, however they're dealt" with scenarios {
  (suite, helpers) = each(
    ("a set:y b set:x c needs:x,y d", "set:y set:x"),
    ("a needs:x,y set:y b set:x", "set:x set:y"),
    ("set:x+fail set:y needs:x,y", "set:x+fail set:y"),
  )
  jobs = each(1, 3)
  with_tool(() => {
    expect helpers_of("needs:x,y", report_on(suite, "--hunt -j {jobs}")).join(" ") == helpers
  })
}

test "without a hunt, no test is called dependent" with scenarios {
  with_tool(() => {
    expect verdicts("needs:x set:x needs:x+again")
      == ["passed set:x", "passed needs:x+again", "broken needs:x"]
  })
}

test "a dependent test is shown with a failure alone, and an erratic one with its first"
    with scenarios {
  (results, shown) = each(("P", "reported a failure"), ("PPF", "exited with code 9"))
  with_tool(() => {
    // It dies in the reverse sweep, and only reports a failure when it's alone.
    printed = report_on("set:x dies_of:y+needs:x+runs:{results} set:y", hunting)
    expect printed.contains("The worker {shown}.\n") and printed.count("The worker") == 1
  })
}

// The runs are the dealt one, the two sweeps, three alone, the history, and three pairs to confirm.
test "one run out of line is enough to name no helpers" with scenarios {
  results = each("PPFFFFF", "PPFFFFPF", "PPFFFFPP", "PPFFFFPPFPFF", "PPFFFFPPFPFPP")
  with_tool(() => {
    expect report_on("a runs:{results}", hunting).contains(
      "erratic runs:{results}\n    It fails alone, and no earlier tests reliably make it pass.\n"
    )
  })
}

test "the helpers stand when every run is in line" with scenarios {
  with_tool(() => {
    expect helpers_of("runs:PPFFFFPPFPFPF", report_on("a runs:PPFFFFPPFPFPF", hunting)) == ["a"]
  })
}

test "--repeats sets how many times the helpers are confirmed" with scenarios {
  with_tool(() => {
    expect verdicts("set:x needs:x", "{hunting} --repeats 2")
      == ["passed set:x", "dependent needs:x"]

    // After the sweeps come the retries alone, the whole history, and the pairs that confirm.
    expect replays_of("needs:x")[1..] == ["", "", "set:x", "set:x", "", "set:x", ""]
  })
}

test "a test that only passed with nothing before it has no helpers" with scenarios {
  with_tool(() => {
    printed = report_on("a runs:PF b", "--hunt -j 3")
    expect printed.contains("erratic runs:PF\n    It fails alone, and no earlier tests")
  })
}

test "known helpers are replayed first, in the order they ran, and then shortened" with scenarios {
  with_tool(() => {
    printed = report_on("set:x a set:y b needs:y needs:x needs:y+again c", hunting)
    expect helpers_of("needs:y+again", printed) == ["set:y"]
    expect replays_of("needs:y+again")
      == ["", "", "", "set:x set:y", "set:y", "set:y", "", "set:y", "", "set:y", ""]
  })
}

test "the whole history is searched if the known helpers aren't enough" with scenarios {
  with_tool(() => {
    printed = report_on("set:x a set:y needs:x needs:x,y", hunting)
    expect helpers_of("needs:x,y", printed) == ["set:x", "set:y"]
  })
}

// The runs are the dealt one, the two sweeps, three alone, the known helper, and then the pairs.
test "the whole history is searched if a known helper stops helping" with scenarios {
  name = "needs:y+runs:PPPPPPPFP"
  with_tool(() => {
    printed = report_on("set:y+first set:y+set:x needs:x {name}", hunting)
    expect replays_of(name)[1..7]
      == ["", "", "", "set:y+set:x", "set:y+set:x", "set:y+first set:y+set:x needs:x"]
    expect helpers_of(name, printed) == ["set:y+set:x"]
  })
}

test "a test that passes alone as a known helper is confirmed is erratic at once" with scenarios {
  name = "runs:PPFFFFPPPPPFPFPF"
  with_tool(() => {
    expect report_on("set:x a needs:x {name}", hunting)
      .contains("erratic {name}\n    It fails alone,")
    expect replays_of(name)[1..] == ["", "", "", "set:x", "set:x", ""]
  })
}

test "in a hunt, a test that only passes in another's replay isn't broken" with scenarios {
  // That replay comes after the test is judged, or before.
  names = each(hidden_need, hidden_need.reversed())
  with_tool(() => {
    printed = report_on(names.join(" "), hunting)
    expect helpers_of("needs:x+set:b", printed) == ["set:x+set:a"]
    expect printed.ends_with("2 passed, 0 broken, 0 erratic, 1 spoiled, 1 dependent\n")
  })
}

test "without a hunt, a pass in another's replay changes nothing" with scenarios {
  with_tool(() => {
    expect verdicts(hidden_need.join(" ")).has("broken needs:x+set:b")
  })
}
