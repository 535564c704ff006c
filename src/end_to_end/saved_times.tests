// The times that are saved, and the order that they give the next run.
import tasks
import server/scenarios { read_file, write_file }
import ../fake_suite { Witness }
import ../main { hunting, report_on, run_suite, saved_times, timed_tests, verdicts, with_tool }
import ../worker

with worker.Pipes = fake_suite.SocketsForPipes {}, Witness = fake_suite.Sightings.new()
with fake_suite.Lock = fake_suite.Holders.new()

test "the next run deals the longest test first" with scenarios {
  with_tool(() => {
    expect verdicts("hates:x set:x+sleep:5") == ["passed hates:x", "passed set:x+sleep:5"]
    expect verdicts("hates:x set:x+sleep:5") == ["passed set:x+sleep:5", "spoiled hates:x"]
  })
}

test "a test's saved time is that of its latest dealt run, even if it failed" with scenarios {
  with_tool(() => {
    write_file(
      ".spoiled-times.json",
      `{"milliseconds":{"sleep:2":9000,"sleep:5+fail":1000,"sleep:99":0,"unlisted":7000}}`,
    )
    _ = report_on("sleep:2 sleep:5+fail sleep:99 sleep:3")
    expect saved_times().milliseconds.map((name, ms) => "{name} {ms / 1000}s").sorted()
      == ["sleep:2 2s", "sleep:3 3s", "sleep:5+fail 5s", "sleep:99 60s", "unlisted 7s"]
  })
}

test "the dealing order follows a test whose time has changed" with scenarios {
  with_tool(() => {
    write_file(".spoiled-times.json", `{"milliseconds":{"hates:x":9000,"set:x+sleep:5":1}}`)
    expect verdicts("hates:x set:x+sleep:5") == ["passed hates:x", "passed set:x+sleep:5"]
    expect verdicts("hates:x set:x+sleep:5") == ["passed set:x+sleep:5", "spoiled hates:x"]
  })
}

test "a sweep's times aren't saved" with scenarios {
  with_tool(() => {
    // In both sweeps, it dies before it gets to sleep.
    _ = report_on("lives:PF+sleep:7", hunting)
    expect saved_times().milliseconds.map((_, ms) => ms / 1000) == [7]
  })
}

test "times that can't be saved only get a warning" with scenarios {
  with_tool(() => {
    result = run_suite("a", "--times nowhere/times")
    expect result.exit_code == 0 and result.stdout.starts_with("passed a\n")
    expect result.stderr.starts_with("spoiled: the times weren't saved: ")
  })
}

test "a file that doesn't hold times is refused, and left alone" with scenarios {
  contents = each("", `{}`, `{"milliseconds":{},"name":"app"}`, `{"milliseconds":{"a":-1}}`)
  with_tool(() => {
    write_file("other", contents)
    result = run_suite("a", "--times other")
    expect result.exit_code == 2 and result.stderr.contains("isn't a file of test times")
    expect read_file("other") == contents
  })
}

test "a run that can't start a worker leaves the saved times alone" with scenarios {
  with_tool(() => {
    _ = report_on("old")
    worker.Pipes.open.answer_next(:failed(:denied))
    expect run_suite("new").exit_code == 2 and timed_tests() == ["old"]
  })
}

test "runs at the same time keep each other's times" with scenarios {
  with_tool(() => {
    expect tasks.map(["a", "b", "c"], suite => run_suite(suite).exit_code) == [0, 0, 0]
    expect timed_tests() == ["a", "b", "c"]
  })
}

test "whatever fails, the saved times survive and a failed test doesn't pass" with scenarios {
  with_tool(() => {
    _ = run_suite("old")
    simulate(() => {
      result = run_suite("fail")
      expect result.exit_code != 0 and not result.stdout.contains("passed fail")
    })

    expect timed_tests() == ["old"] or timed_tests() == ["fail", "old"]
  })
}
