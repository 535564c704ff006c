// Gives each test its verdict. It hands those that failed to the investigator, and keeps track of
// what carries over from one test to the next.
import ./evidence { Evidence }
import ./experiment { has_kept_watch, replay, was_seen_passing }
import ./grounds {
  always_passed, explains, first_failed_with, has_failed_alone, has_got_to, has_halted,
  has_kept_halt, has_passed_alone, has_start_failed, has_time_run_out, is_doubt_founded, is_excused,
  is_founded, is_steady_alone, never_passed, ran_before_failure, was_replayed, was_shown,
}
import ./investigator { Investigator, Repeats }
import ./outcome { Failure }
import ./shrinker { is_drawn_from }
import ./verdict { Finding, Halt, Verdict }
import ./watch { Watch }
import ./worker { Canceled, FailedStart, OutOfTime, Recipe, Worker }

data Judge {
  investigator: Investigator,
  halt: Halt?,                  // once there is one, no test is tried again
  culprits: Set<Text> = Set(),  // the tests that have been blamed so far
  helpers: Set<Text> = Set(),   // those that have been named as another's helpers
}

// `failed_start` is the one that put an end to the sweeps or the retries, if any did.
pub data Judgment { findings: List<Finding>, failed_start: FailedStart? }

// Tests are judged one at a time. A replay runs culprits on purpose, and a lock or a port that they
// leak would spoil a test that another worker was trying alone.
pub fn judge_all(recipe: Recipe, repeats: Repeats, evidence: Evidence, names: [Text]) -> Judgment {
  // Each test gets exactly one verdict.
  claim if succeeds {
    result.findings.size == names.size
      and every index, name in names { result.findings[index].name == name }
  }

  // And that's the verdict on that very test. Only a hunt goes on from finding one broken.
  claim if succeeds {
    every finding in result.findings { was_judged(finding, evidence) }
  }

  // A test is called passed exactly if it passed when it was dealt, and in every sweep.
  claim if succeeds {
    every finding in result.findings {
      (finding.verdict is :passed) == always_passed(evidence, finding.name)
    }
  }

  // It's called broken, erratic, spoiled or dependent only on the evidence of its own runs.
  claim if succeeds {
    every finding in result.findings { is_founded(finding, evidence) }
  }

  // In a hunt, a broken test hasn't passed in any retry or replay either, even another test's.
  claim if succeeds and evidence.is_hunt() {
    every finding in result.findings {
      if finding.verdict is :broken(_) { not was_seen_passing(finding.name) }
    }
  }

  // A test is unjudged only if it was never dealt or missed a sweep, or for the reason that's
  // given: a start has failed, or the time has run out.
  claim if succeeds {
    every finding in result.findings {
      if finding.verdict is :unjudged(progress) { is_excused(evidence, finding.name, progress) }
    }
  }

  // No test is tried off the record.
  claim never uses replay except [Judge.judge, Judge.reconsider]

  // After a failed start, or once the time has run out, no more workers are started.
  claim before Worker.start(_) { evidence.failed_start is none and not has_halted() }

  // Only a hunt cares whether a test that has never passed does so in another's replay.
  watch = Watch.new(names.filter(name => evidence.is_hunt() and not evidence.has_passed(name)))
  spec at_first = watch
  var judge = Judge {
    investigator: Investigator { recipe, repeats, watch },
    halt: evidence.failed_start.map(reason => Halt.failed_start(reason)),
  }

  var findings = List<Finding>()
  for index, name in names {
    invariant findings.size == index
    invariant (judge.halt is some(:failed_start(_)))
      == (evidence.failed_start is not none or has_start_failed())
    invariant (judge.halt is some(:out_of_time)) == has_time_run_out()
    invariant has_kept_watch(at_first, judge.investigator.watch)
    invariant every done, finding in findings { finding.name == names[done] }
    invariant every finding in findings { was_judged(finding, evidence) }
    invariant every finding in findings {
      (finding.verdict is :passed) == always_passed(evidence, finding.name)
    }

    invariant every finding in findings { is_founded(finding, evidence) }
    invariant every finding in findings {
      if finding.verdict is :unjudged(progress) { is_excused(evidence, finding.name, progress) }
    }

    so_far = judge.judge(evidence, name)
    findings.push(Finding { name, verdict: judge.reconsider(evidence, name, so_far) })
  }

  // A test can pass in another's replay after it was found broken.
  var settled: Size = 0
  while findings[settled..].find_where(finding => judge.is_refuted(finding)) is some(offset) {
    invariant findings.size == names.size
    invariant settled <= findings.size and (settled == 0 or judge.halt is not none)
    invariant every done in 0..settled { not judge.is_refuted(findings[done]) }
    invariant (judge.halt is some(:failed_start(_)))
      == (evidence.failed_start is not none or has_start_failed())
    invariant (judge.halt is some(:out_of_time)) == has_time_run_out()
    invariant has_kept_watch(at_first, judge.investigator.watch)
    invariant every done, finding in findings { finding.name == names[done] }

    // After a halt there are no replays to refute an earlier test, so one pass does the rest.
    index = settled + offset
    if judge.halt is not none { settled = index }
    edit finding = findings[index]
    finding.verdict = judge.reconsider(evidence, finding.name, finding.verdict)
  }

  Judgment {
    findings,
    failed_start: if judge.halt is some(:failed_start(reason)) { reason } else { none },
  }
}

fn Judge.is_refuted(self, finding: Finding) -> Bool {
  finding.verdict is :broken(_) and @investigator.watch.has_passed(finding.name)
}

spec fn was_judged(finding: Finding, evidence: Evidence) -> Bool {
  any Judge.judge(name: judged) returned verdict {
    judged == finding.name
      and (verdict == finding.verdict
        or (verdict is :broken(_) and evidence.is_hunt() and was_reconsidered(finding)))
  }
}

spec fn was_reconsidered(finding: Finding) -> Bool {
  any Judge.reconsider(name: judged) returned verdict {
    judged == finding.name and verdict == finding.verdict
  }
}

// Gives a test the verdict that its own runs call for.
fn Judge.judge(edit self, evidence: Evidence, name: Str) -> Verdict {
  // No retry turns a failure into a pass.
  claim if succeeds { (result is :passed) == always_passed(evidence, name) }

  // A judged failure has the verdict that `diagnose` gave this test, and no retry is made
  // elsewhere.
  claim never uses replay except [Investigator.diagnose]
  claim Investigator.diagnose.calls.size <= 1
  claim if succeeds and result is :broken(_) | :erratic(_, _) | :spoiled(_) {
    any Investigator.diagnose(subject: diagnosed) returned verdict {
      diagnosed == name and verdict == result
    }
  }

  // Only the tests that ran before its first failure can be blamed for it.
  claim if succeeds and result is :spoiled(blame) {
    ran_before_failure(blame.culprits, evidence, name)
  }

  // The evidence that `diagnose` finds is about this test.
  claim if succeeds and result is :broken(failure) {
    has_failed_alone(name) and first_failed_with(failure, evidence, name)
  }

  claim if succeeds and result is :erratic(_, doubt) {
    doubt is not :no_helpers and is_doubt_founded(doubt, evidence, name)
  }

  claim if succeeds and result is :spoiled(blame) {
    was_replayed(blame.culprits, name, :failed(blame.failure)) and has_passed_alone(name)
  }

  claim if succeeds and result is :spoiled(blame) { explains(blame, evidence, name) }

  // A failed start or the end of the time leaves this test unjudged, and no start follows it.
  claim if succeeds and has_halted() { result is :unjudged(:failed(_, _)) }
  claim if succeeds { has_kept_halt(old @halt, @halt) }
  claim before Worker.start(_) { old @halt is none and not has_halted() }

  // Nothing else does, unless it was never dealt or missed a sweep.
  claim if succeeds {
    (result is :unjudged(:never_dealt)) == not evidence.dealt.has_run(name)
  }

  claim if succeeds and result is :unjudged(progress) { has_got_to(progress, evidence, name) }
  claim if succeeds and result is :unjudged(:failed(_, reason)) { @halt == reason }
  claim if succeeds { result is not :dependent(_) }
  claim has_kept_watch(old @investigator.watch, @investigator.watch)

  if not evidence.dealt.has(name) { return :unjudged(:never_dealt) }
  first = evidence.first_failure(name) else {
    return if evidence.missed_sweep(name) { :unjudged(:missed_sweep) } else { :passed }
  }

  conclusion = unless_halted(edit @halt, first.failure, () => {
    history = first.book.predecessors(name)
    @investigator.diagnose(name, first.failure, history, evidence.runs_alone(name), @culprits)
  })

  if conclusion is :spoiled(blame) { @culprits.extend(blame.culprits) }
  conclusion
}

// A test that fails alone isn't broken if it has ever passed, so this looks for the tests that it
// needs. Any other verdict stands.
fn Judge.reconsider(edit self, evidence: Evidence, name: Str, so_far: Verdict) -> Verdict {
  // Just a broken test that has passed gets another verdict.
  claim if succeeds {
    if so_far is :broken(first)
        and (not never_passed(evidence, name) or (old @investigator.watch).has_passed(name)) {
      result is :dependent(_)
        or result == :erratic(first, :no_helpers)
        or (@halt is some(reason) and result == :unjudged(:failed(first, reason)))
    } else {
      result == so_far and Worker.start never called
    }
  }

  // Helpers come from the history of its first pass, and it has passed after them and never alone.
  claim if succeeds and so_far is :broken(_) and result is :dependent(need) {
    not need.helpers.is_empty()
      and (evidence.first_pass(name) else (old @investigator.watch).first_pass(name))
        is some(history)
      and is_drawn_from(need.helpers, history)
  }

  claim if succeeds and so_far is :broken(_) and result is :dependent(need) {
    was_shown(need.helpers, need.failure, name, :passed) and is_steady_alone(false)
  }

  // A failed start or the end of the time leaves it unjudged, and no start follows. Nothing else
  // does.
  claim if succeeds and has_halted() { result is :unjudged(_) }
  claim if succeeds and so_far is :broken(_) and result is :unjudged(_) { @halt is not none }
  claim if succeeds { has_kept_halt(old @halt, @halt) }
  claim before Worker.start(_) { old @halt is none and not has_halted() }
  claim has_kept_watch(old @investigator.watch, @investigator.watch)
  claim if old @halt is not none { identical(@investigator.watch, old @investigator.watch) }

  :broken(failure) = so_far else return so_far
  if not evidence.has_passed(name) and not @investigator.watch.has_passed(name) { return so_far }
  conclusion = unless_halted(edit @halt, failure, () => {
    history = evidence.first_pass(name) else @investigator.watch.first_pass(name)
    @investigator.seek_helpers(name, failure, history else panic("it has passed"), @helpers)
  })

  if conclusion is :dependent(need) { @helpers.extend(need.helpers) }
  conclusion
}

// A failed start or the end of the time halts the judging for good. The test that was being
// investigated is unjudged, with its first `failure`, and so is each that would have been later.
fn unless_halted(
  edit halt: Halt?,
  failure: Failure,
  investigate: fn() -> Verdict fails FailedStart | OutOfTime | Canceled,
) -> Verdict {
  if halt is some(reason) { return :unjudged(:failed(failure, reason)) }
  investigate() catch e {
    reason: Halt = match e {
      FailedStart(start) => :failed_start(start)
      OutOfTime(_) => :out_of_time
      else => fail e
    }

    halt = reason
    :unjudged(:failed(failure, reason))
  }
}
