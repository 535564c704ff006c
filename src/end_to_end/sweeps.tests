// The two sweeps of a hunt, and the verdicts that they lead to.
import server/scenarios { write_file }
import ../fake_suite { Hand, Witness }
import ../main { hunting, report_on, run_suite, verdicts, with_tool }
import ../worker
import ./report_reader { culprits_of, helpers_of, verdict_of }
import ./roles { FewJobs, HuntSuite, names_of }
import ./witnessed { later_hands }

with worker.Pipes = fake_suite.SocketsForPipes {}, Witness = fake_suite.Sightings.new()
with fake_suite.Lock = fake_suite.Holders.new()

fn ends_worker(hand: Hand, name: Str) -> Bool {
  not hand.passed_names.has(name) and (name.starts_with("exit") or name.starts_with("dies_of"))
}

// Takes the hands that make up a sweep of `names` from the front of `hands`, and returns them.
fn expect_sweep(names: [Text], edit hands: List<Hand>) -> List<Hand> {
  var swept = List<Hand>(), done = 0
  while done < names.size {
    hand = hands.remove(0)
    expect hand.names == names[done..done + hand.names.size] and not hand.names.is_empty()
    done += hand.names.size
    expect done == names.size or ends_worker(hand, names[done - 1])
    swept.push(hand)
  }

  swept
}

// The `named` tests ran before `name` in `origin`, gave that outcome, and have none to spare.
fn expect_explained(name: Str, named: [Text], origin: Hand, retries: [Hand]) {
  sequence = named + [name]
  passes = origin.passed_names.has(name)
  expect not named.is_empty() and origin.names.filter(other => sequence.has(other)) == sequence
  expect retries.count(hand => hand.names == sequence and hand.has_last_passed == passes) >= 3
  expect retries.count(hand => hand.names == [name] and hand.has_last_passed != passes) >= 6
  for spare in named {
    shorter = sequence.filter(other => other != spare)
    expect retries.any(
      hand => shorter.starts_with(hand.names)
        and (hand.names != shorter or hand.has_last_passed != passes)
    )
  }
}

test "a hunt sweeps in the order of the list and then in reverse, on one worker" with scenarios {
  jobs = each(1, 3)
  with_tool(() => {
    expect run_suite("b sleep:5 a", "--hunt -j {jobs}").exit_code == 0
    expect later_hands() == ["b sleep:5 a", "a sleep:5 b"]
    expect Witness.hands().all(hand => not hand.is_after_dealing or hand.company == 0)
  })
}

test "a sweep leaves out the tests that ended their worker as they were dealt" with scenarios {
  with_tool(() => {
    expect verdicts("a exit:1 fail sleep:61 b", hunting)
      == ["passed a", "passed b", "broken exit:1", "broken fail", "broken sleep:61"]
    expect later_hands()[..3] == ["a fail b", "b fail a", "exit:1"]
  })
}

test "no worker is started for a sweep that has no tests" with scenarios {
  with_tool(() => {
    expect verdicts("exit:1", hunting) == ["broken exit:1"]
    expect later_hands() == ["exit:1", "exit:1", "exit:1"]
  })
}

test "a sweep goes on from the next test when one ends its worker" with scenarios {
  with_tool(() => {
    printed = report_on("a dies_of:x b set:x", hunting)
    expect later_hands()[..3] == ["a dies_of:x b set:x", "set:x b dies_of:x", "a"]
    expect printed.contains("dies_of:x\n    by set:x\n    The worker exited with code 9.\n")
  })
}

test "a hunt finds victims on either side of their culprit, however they're dealt" with scenarios {
  jobs = each(1, 2, 3)
  with_tool(() => {
    printed = report_on("hates:x+sleep:9 set:x+sleep:5 hates:x", "--hunt -j {jobs}")
    for victim in ["hates:x+sleep:9", "hates:x"] {
      expect culprits_of(victim, printed) == ["set:x+sleep:5"]
    }
  })
}

test "a hunt judges a test from its first failure" with scenarios {
  // It fails after the first test, and dies after the last. Those with no saved time are dealt
  // first.
  (timed, culprit) = each((`"set:x":1`, "set:y"), (`"set:x":1,"set:y":1`, "set:x"))
  with_tool(() => {
    write_file(".spoiled-times.json", `{"milliseconds":{"hates:x+dies_of:y":2,` + timed + `}}`)
    printed = report_on("set:x hates:x+dies_of:y set:y", hunting)
    expect culprits_of("hates:x+dies_of:y", printed) == [culprit]
  })
}

// The runs are the dealt one, the two sweeps, and then the retries.
test "retries that disagree with a sweep's first test make it erratic" with scenarios {
  suite = each("runs:PFPP a", "a runs:PPFP", "runs:FPF a", "a runs:FFPF", "runs:PPF", "runs:PFP")
  with_tool(() => {
    expect report_on(suite, hunting)
      .contains("\n    Alone, it sometimes passes and sometimes fails.")
  })
}

test "a test that follows a crash in a sweep has run alone" with scenarios {
  with_tool(() => {
    expect report_on("a lives:PFP runs:PFP b", hunting)
      .contains("erratic runs:PFP\n    Alone, it sometimes passes")
  })
}

test "a victim that fails alone in a sweep isn't blamed on its predecessors" with scenarios {
  with_tool(() => {
    expect verdicts("set:x hates:x+runs:PPFP", hunting)
      == ["passed set:x", "erratic hates:x+runs:PPFP"]
  })
}

test "a test that's only first as it's dealt hasn't run alone" with scenarios {
  with_tool(() => {
    printed = report_on("a runs:FP b", "--hunt -j 3")
    expect printed.contains("erratic runs:FP\n    It passes alone")
  })
}

test "a hunt's verdicts agree with what the workers saw" (suite: HuntSuite, jobs: FewJobs)
    with scenarios {
  names = names_of(suite)
  with_tool(() => {
    printed = report_on(names.join(" "), "--hunt -j {jobs}")
    hands = Witness.hands()
    dealt = hands.filter(hand => not hand.is_after_dealing)
    var retries = hands.filter(hand => hand.is_after_dealing)
    expect retries.all(hand => hand.company == 0)

    hunted =
      names.filter(name => dealt.any(hand => hand.names.has(name) and not ends_worker(hand, name)))
    forward = expect_sweep(hunted, edit retries)
    rounds = dealt + forward + expect_sweep(hunted.reversed(), edit retries)
    for index, role in suite {
      name = names[index]
      word = verdict_of(name, printed)
      failure = rounds.first_where(
        hand => hand.names.has(name) and not hand.passed_names.has(name)
      ) else {
        expect word == "passed"
        continue
      }

      pass = hands.first_where(hand => hand.passed_names.has(name)) else {
        expect word == "broken"
        continue
      }

      expect word == role.if_mixed
      if role.if_mixed == "spoiled" {
        expect_explained(name, culprits_of(name, printed), failure, retries)
      } else {
        expect_explained(name, helpers_of(name, printed), pass, retries)
      }
    }
  })
}
