import server/scenarios
import ./fake_suite { descriptor, in_process, recipe, with_worker }

with Pipes = fake_suite.SocketsForPipes {}, fake_suite.Witness = fake_suite.Sightings.new()
with fake_suite.Lock = fake_suite.Holders.new()

fn new_worker() -> Worker {
  Worker.start(recipe()) catch e { panic("{e}") }
}

fn failure_of(process: Worker, name: Str) -> Failure {
  :failed(failure) = (process.run(name) catch e { panic("{e}") }) else panic("{name} passed")
  failure
}

test "no token is used twice, even for the same test or by another worker" with scenarios {
  in_process(() => {
    var tokens = Set<Text>()
    for _ in 0..2 {
      process = new_worker()
      for _ in 0..3 {
        failure = failure_of(process, "say_token+fail")
        expect failure.cause == :reported  // Otherwise the worker can't be given another test.
        tokens.add(failure.output.trim())
      }
    }

    expect tokens.size == 6 and tokens.all(token => token.size == 32)
  })
}

// A worker that writes these to descriptor 4, so that each is read by itself, and then exits.
fn greet(pieces: [Text]) -> u8 {
  replies = descriptor("4") else return 1
  for piece in pieces {
    _ = Net.write(replies, piece)
    _ = tasks.sleep(1s)
  }

  0
}

test "a worker is ready exactly if it wrote that line, however it's split up" with scenarios {
  noise = each("", "\n", "not ", "not ready\n", "rea\n")
  greeting = noise + each("ready\n", "ready", "ready now\n", "dy\n")
  split_at = each(0..greeting.size)

  // The filler leaves the last word at the very start of what's kept for the next read.
  filler = "x".repeat(kept_reply_bytes - "ready\n".size)
  pieces: List<Text> = [greeting[..split_at], greeting[split_at..], filler, "x"]
  with_worker(
    () => greet(pieces),
    () => {
      is_ready = {
        _ = Worker.start(recipe())
        true
      } catch _ {
        false
      }

      expect is_ready == pieces.join("").lines().has("ready")
    },
  )
}

// Whether `duration` has passed since `started`, and hardly any more.
fn has_taken(duration: Duration, started: MonotonicTime) -> Bool {
  duration <= Clock.monotonic() - started < duration + 50ms
}

test "a test that runs out of time gets SIGTERM, and can clean up" with scenarios {
  in_process(() => {
    process = new_worker()
    started = Clock.monotonic()
    expect failure_of(process, "hangs:1900")
      == Failure { cause: :timed_out, output: "got SIGTERM\ncleaned up\n" }
    expect has_taken(61.9s, started)
  })
}

test "SIGKILL comes 2 seconds after SIGTERM" with scenarios {
  in_process(() => {
    process = new_worker()
    started = Clock.monotonic()
    expect failure_of(process, "hangs:2100")
      == Failure { cause: :timed_out, output: "got SIGTERM\n" }
    expect has_taken(62s, started)
  })
}

test "after its last test, a worker has 2 seconds to exit, and 2 more after SIGTERM"
    with scenarios {
  in_process(() => {
    process = new_worker()
    _ = failure_of(process, "lingers+fail")
    started = Clock.monotonic()
    process.finish()
    expect has_taken(4s, started)
    expect Exec.signals == [:term, :cont, :kill]  // SIGCONT lets a paused worker see the SIGTERM.
  })
}

test "a worker that exits when it's asked to gets no signal, and isn't waited for any longer"
    with scenarios {
  in_process(() => {
    process = new_worker()
    started = Clock.monotonic()
    process.finish()
    expect has_taken(0s, started) and Exec.signals.is_empty()
  })
}

fn recipe_for(time: Duration) -> Recipe {
  Recipe { ..recipe(), deadline: Clock.monotonic() + time }
}

fn worker_for(time: Duration) -> Worker {
  Worker.start(recipe_for(time)) catch e { panic("{e}") }
}

test "at the deadline, a test is stopped as if it ran out of time, but hasn't failed"
    with scenarios {
  (name, stopped) = each(("hangs:1900", 11.9s), ("hangs:2100", 12s))
  in_process(() => {
    started = Clock.monotonic()
    process = worker_for(10s)
    _ = failure_of(process, "sleep:6+fail")
    expect process.run(name) fails OutOfTime {}
    expect has_taken(stopped, started) and Exec.signals.starts_with([:term])
  })
}

test "a test that runs out of its own time before the deadline has failed" with scenarios {
  in_process(() => {
    expect failure_of(worker_for(61s), "hangs:1900")
      == Failure { cause: :timed_out, output: "got SIGTERM\ncleaned up\n" }
  })
}

test "after the deadline, no test is sent and no worker is started" with scenarios {
  in_process(() => {
    process = worker_for(1s)
    _ = tasks.sleep(2s)
    expect process.run("a") fails OutOfTime {}
    expect Worker.start(recipe_for(each(0s, -1s))) fails OutOfTime {}
    expect fake_suite.Witness.hands().map(hand => hand.names.size) == [0]
  })
}

test "a worker that isn't ready by the deadline is stopped, and isn't a failed start"
    with scenarios {
  with_worker(
    () => fake_suite.work([:slow]),
    () => {
      started = Clock.monotonic()
      expect Worker.start(recipe_for(10s)) fails OutOfTime {}
      expect has_taken(10s, started) and Exec.signals.starts_with([:term])
    },
  )
}

test "the deadline ends a worker's time to exit" with scenarios {
  in_process(() => {
    started = Clock.monotonic()
    process = worker_for(500ms)
    _ = failure_of(process, "lingers+fail")
    process.finish()
    expect has_taken(2.5s, started) and Exec.signals == [:term, :cont, :kill]
  })
}
