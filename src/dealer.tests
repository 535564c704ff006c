import server/scenarios
import ./fake_suite { in_process, recipe }

with worker.Pipes = fake_suite.SocketsForPipes {}, fake_suite.Witness = fake_suite.Sightings.new()
with fake_suite.Lock = fake_suite.Holders.new()

// Returns the names that each worker ran, joined by spaces.
fn hands(names: [Text], jobs: Jobs) -> List<Text> {
  book = deal(recipe(), names, jobs).book catch e { panic("{e}") }
  book.histories.map(history => history.runs.map(run => copy run.name).join(" ")).sorted()
}

test "whichever worker is free takes the next test" with scenarios {
  in_process(() => {
    started = Clock.monotonic()
    expect hands(["sleep:50", "sleep:30", "sleep:10", "last"], 2)
      == ["sleep:30 sleep:10 last", "sleep:50"]
    expect Clock.monotonic() - started < 55s
  })
}

test "a worker is kept after a failure, and replaced after a crash or a timeout" with scenarios {
  in_process(() => {
    expect hands(["a", "fail", "exit:1", "b", "sleep:99", "c"], 1)
      == ["a fail exit:1", "b sleep:99", "c"]
  })
}

test "no more workers are started than there are tests" with scenarios {
  in_process(() => { expect hands(["a", "b"], Int.max_value()) == ["a", "b"] })
}
