// How retries tell broken tests from erratic ones.
import server/scenarios
import ../fake_suite { Witness }
import ../main { report_on, verdicts, with_tool }
import ../worker
import ./report_reader { all_culprits, verdict_of }
import ./roles { PlainSuite, names_of }

with worker.Pipes = fake_suite.SocketsForPipes {}, Witness = fake_suite.Sightings.new()
with fake_suite.Lock = fake_suite.Holders.new()

test "a test is broken only if it fails every retry" with scenarios {
  with_tool(() => {
    expect verdicts("runs:FFFP runs:FFFFP") == ["broken runs:FFFFP", "erratic runs:FFFP"]
    expect verdicts("runs:FFP", "--repeats 1") == ["broken runs:FFP"]
  })
}

test "whether a test passed is settled when it's dealt" with scenarios {
  with_tool(() => {
    // The first fails in each replay that it's part of, and the last passes every retry.
    expect verdicts("set:x+runs:PF hates:x runs:FP")
      == ["passed set:x+runs:PF", "erratic runs:FP", "spoiled hates:x"]
  })
}

test "a worker's first test that passes every retry isn't said to fail alone" with scenarios {
  with_tool(() => {
    printed = report_on("locks+sleep:10 sleep:3+hates_lock", "-j 2")
    expect printed.contains("erratic sleep:3+hates_lock\n    It passes alone")
  })
}

test "on one worker, the verdicts match a simple model" (suite: PlainSuite) with scenarios {
  names = names_of(suite)
  var expected = List<Text>(), is_dirty = false
  for index, role in suite {
    word = if role is :hates_x and is_dirty { "spoiled" } else { role.alone }
    expected.push("{word} {names[index]}")
    if role is :sets_x { is_dirty = true }
    if role is :clears_x | :crashes { is_dirty = false }
  }

  with_tool(() => {
    expect verdicts(names.join(" ")).sorted() == expected.sorted()
  })
}

test "on several workers, each test gets one verdict and only polluters are blamed" (
  suite: PlainSuite,
) with scenarios {
  names = names_of(suite)
  with_tool(() => {
    printed = report_on(names.join(" "), "-j 3")
    for index, role in suite {
      word = verdict_of(names[index], printed)
      expect word == role.alone or (role is :hates_x and word == "spoiled")
    }

    expect all_culprits(printed).all(name => name.starts_with("set:x"))
  })
}
