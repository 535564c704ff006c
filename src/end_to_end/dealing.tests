// How tests are dealt to workers, and what counts as a pass or a failure there.
import server/scenarios
import ../fake_suite { Witness }
import ../main { report_on, verdicts, with_tool }
import ../worker
import ./roles { PlainSuite, names_of }
import ./witnessed { expect_truthful }

with worker.Pipes = fake_suite.SocketsForPipes {}, Witness = fake_suite.Sightings.new()
with fake_suite.Lock = fake_suite.Holders.new()

test "a test fails if its worker says so, dies or runs out of time" with scenarios {
  with_tool(() => {
    expect verdicts("fail exit:0 sleep:61 sleep:59")
      == ["passed sleep:59", "broken fail", "broken exit:0", "broken sleep:61"]
  })
}

test "a forged answer isn't a verdict" with scenarios {
  with_tool(() => {
    expect verdicts("forge:pass+fail forge:fail") == ["passed forge:fail", "broken forge:pass+fail"]
  })
}

test "a late or repeated answer to one test doesn't decide another" with scenarios {
  with_tool(() => {
    expect verdicts("a late:pass+fail late:fail")
      == ["passed a", "passed late:fail", "broken late:pass+fail"]
  })
}

test "tests are dealt to as many workers as --jobs says, and retried on one" with scenarios {
  jobs = each(1, 2, 3)
  suite = List.filled_by(6, index => "sleep:10+fail+{index}").join(" ")
  with_tool(() => {
    started = Clock.monotonic()
    expect verdicts(suite, "-j {jobs}").size == 6
    expect Witness.most_at_once() == jobs

    // Each test is dealt once, with no seat left idle, and then retried three times.
    expect (Clock.monotonic() - started).seconds() == 6 * 10 / jobs + 6 * 3 * 10
  })
}

test "no worker is started once the deck is empty" with scenarios {
  with_tool(() => {
    expect verdicts("a exit:1") == ["passed a", "broken exit:1"]
    expect Witness.hands().count(hand => not hand.is_after_dealing) == 1
  })
}

test "each test is dealt once, and all blame agrees with what the workers saw" (suite: PlainSuite)
    with scenarios {
  names = names_of(suite)
  with_tool(() => { expect_truthful(report_on(names.join(" "), "-j 2"), names) })
}
