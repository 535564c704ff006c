import server/scenarios
import ./fake_suite { in_process, recipe }

with Pipes = fake_suite.SocketsForPipes {}

fn new_worker() -> Worker {
  Worker.start(recipe()) catch e { panic("{e}") }
}

fn failure_of(process: Worker, name: Str) -> Failure {
  :failed(failure) = (process.run(name) catch e { panic("{e}") }) else panic("{name} passed")
  failure
}

test "no token is used twice, even for the same test or by another worker" with scenarios {
  in_process(() => {
    var tokens = Set<Text>()
    for _ in 0..2 {
      process = new_worker()
      for _ in 0..3 {
        tokens.add(failure_of(process, "say_token+fail").output.trim())
      }
    }

    expect tokens.size == 6 and tokens.all(token => token.size == 32)
  })
}
