// The search for the tests that spoil another.
import server/scenarios
import ../fake_suite { Witness }
import ../main { forget_times, report_on, verdicts, with_tool }
import ../worker
import ./report_reader { all_culprits, culprits_of }
import ./witnessed { expect_truthful, replays_of }

with worker.Pipes = fake_suite.SocketsForPipes {}, Witness = fake_suite.Sightings.new()
with fake_suite.Lock = fake_suite.Holders.new()

// Returns the tests that the report blames. It clears the times, so that they run as listed.
fn blamed(suite: Str) -> List<Text> {
  forget_times()
  all_culprits(report_on(suite))
}

test "just the tests that a failure needs are blamed, in the order they ran" with scenarios {
  with_tool(() => {
    expect blamed("a set:y b c set:x d hates:x,y e") == ["set:y", "set:x"]
    expect blamed("set:x+fail a hates:x") == ["set:x+fail"]
    expect blamed("a set:x b dies_of:x") == ["set:x"]
    expect blamed("set:x set:y hates:y hates:x") == ["set:y", "set:x"]
    expect blamed("set:x unset:x hates:x").is_empty()
  })
}

test "a test isn't blamed for a crash that only a shortened history gives" with scenarios {
  with_tool(() => {
    // As they're dealt, x is put back, and the victim only fails because of y.
    expect blamed("set:y a set:x unset:x dies_of:x+hates:y") == ["set:y"]
    expect blamed("set:x a set:y unset:x dies_of:x+hates:y") == ["set:y"]
    expect blamed("set:y set:x unset:x a dies_of:x+hates:y") == ["set:y"]
  })
}

// The runs are the first one, three alone, the whole history, and then three pairs to confirm.
test "one run out of line is enough to withhold the blame" with scenarios {
  results = each("FPPPP", "FPPPFP", "FPPPFF", "FPPPFFPFPP", "FPPPFFPFPFF")
  with_tool(() => {
    expect verdicts("a runs:{results}") == ["passed a", "erratic runs:{results}"]
  })
}

test "a replay that fails in another way is out of line" with scenarios {
  (lives, doubt) = each(("PPPPFP", "fails in another way"), ("PPPPPFP", "not consistently"))
  with_tool(() => {
    printed = report_on("a runs:FPPPFFPFPFP+lives:{lives}")
    expect printed.contains(doubt) and printed.ends_with("1 erratic, 0 spoiled\n")
  })
}

test "the blame stands when every run is in line" with scenarios {
  with_tool(() => { expect blamed("a runs:FPPPFFPFPFP") == ["a"] })
}

test "--repeats sets how many times the blame is confirmed" with scenarios {
  with_tool(() => {
    expect verdicts("set:x hates:x", "-j 1 --repeats 5") == ["passed set:x", "spoiled hates:x"]

    // After the dealing come the retries alone, the whole history, and the pairs that confirm.
    expect Witness.hands().map(hand => hand.names.size)
      == [2, 1, 1, 1, 1, 1, 2, 2, 1, 2, 1, 2, 1, 2, 1, 2, 1]
  })
}

test "a predecessor that dies in a replay hasn't reproduced anything" with scenarios {
  with_tool(() => {
    printed = report_on("lives:PF runs:FP")
    expect printed.contains("erratic runs:FP\n") and printed.contains("died before reaching it")
  })
}

test "known culprits are replayed first, in the order they ran, and then shortened" with scenarios {
  with_tool(() => {
    printed = report_on("set:x a set:y b hates:y hates:x hates:y+again")
    expect culprits_of("hates:y+again", printed) == ["set:y"]
    expect replays_of("hates:y+again")
      == ["", "", "", "set:x set:y", "set:y", "set:y", "", "set:y", "", "set:y", ""]
  })
}

test "the whole history is searched if the known culprits aren't enough" with scenarios {
  with_tool(() => {
    expect blamed("set:x a set:y hates:x hates:x,y") == ["set:x", "set:x", "set:y"]
    expect blamed("set:x a set:y hates:x hates:y") == ["set:x", "set:y"]

    // After the known culprit alone, the victim fails in another way.
    expect blamed("set:x hates:x unset:x set:y dies_of:x+hates:y") == ["set:x", "set:y"]
  })
}

// The runs are the first one, three alone, the known culprit, and then three pairs to confirm it.
test "the whole history is searched if a known culprit stops reproducing the failure"
    with scenarios {
  results = each("PPPPFP", "PPPPFFPP", "PPPPFFPFPP")
  with_tool(() => {
    expect blamed("set:x set:y hates:x hates:y+runs:{results}") == ["set:x", "set:y"]
  })
}

test "a victim that fails alone as a known culprit is confirmed isn't blamed on another"
    with scenarios {
  results = each("PPPPFFFP", "PPPPFFPFPFFP")
  with_tool(() => {
    printed = report_on("set:x set:y hates:x hates:y+runs:{results}")
    expect printed.contains("erratic hates:y+runs:{results}\n    It failed again after earlier")
  })
}

test "a known culprit that ran on another worker isn't replayed" with scenarios {
  names: List<Text> = ["set:x+sleep:10", "set:x+sleep:15", "hates:x+sleep:30", "hates:x"]
  with_tool(() => {
    printed = report_on(names.join(" "), "-j 2")
    expect culprits_of(names[2], printed) == [names[0]]
    expect replays_of(names[3]).all(earlier => earlier is "" | "set:x+sleep:15")
    expect_truthful(printed, names)
  })
}

test "victims on different workers each get their own culprit, in any order of tasks"
    with scenarios {
  // Tests go to two workers in turn, and the first victim takes longer to investigate.
  names: List<Text> = ["set:x+sleep:10", "set:y+sleep:15", "hates:x+sleep:30", "hates:y+sleep:10"]
  with_tool(() => {
    printed = simulate(only: [], () => report_on(names.join(" "), "-j 2"))
    expect culprits_of(names[2], printed) == [names[0]]
    expect culprits_of(names[3], printed) == [names[1]]
    expect_truthful(printed, names)
  })
}

test "a lock that's leaked in one victim's replay doesn't spoil another's retries" with scenarios {
  // The first test keeps one worker busy, so the rest all go to the other.
  names: List<Text> = ["sleep:50", "locks+sleep:10", "hates_lock", "sleep:3+hates_lock"]
  with_tool(() => {
    printed = report_on(names.join(" "), "-j 2")
    expect printed.ends_with("2 passed, 0 broken, 0 erratic, 2 spoiled\n")
    for victim in names[2..] { expect culprits_of(victim, printed) == [names[1]] }
  })
}
