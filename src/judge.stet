// Gives each test its verdict, by trying the ones that failed again on fresh workers.
import ./evidence { Evidence }
import ./experiment { has_kept_watch, replay, was_seen_passing }
import ./grounds {
  always_passed, explains, first_failed_with, has_failed_alone, has_got_to, has_halted,
  has_kept_halt, has_passed, has_passed_alone, has_start_failed, has_time_run_out, is_excused,
  is_founded, is_steady_alone, never_passed, ran_before_failure, was_replayed, was_shown,
}
import ./outcome { Failure, Outcome }
import ./shrinker { is_drawn_from, shrink }
import ./verdict { Blame, Doubt, Finding, Halt, Need, Progress, Verdict }
import ./watch { Watch }
import ./worker { FailedStart, OutOfTime, Recipe, Worker }

// How many times in a row an experiment has to come out the same way to be believed.
pub type Repeats = Int where it >= 1, "has to be at least 1"

pub data Judge { recipe: Recipe, repeats: Repeats, watch: Watch = Watch.new([]) }

// `failed_start` is the one that put an end to the sweeps or the retries, if any did.
pub data Judgment { findings: List<Finding>, failed_start: FailedStart? }

// Tests are judged one at a time. A replay runs culprits on purpose, and a lock or a port that they
// leak would spoil a test that another worker was trying alone.
pub fn Judge.judge_all(take self, evidence: Evidence, names: [Text]) -> Judgment {
  // Each test gets exactly one verdict.
  claim if succeeds {
    result.findings.size == names.size
      and every index, name in names { result.findings[index].name == name }
  }

  // And that's the verdict on that very test. Only a hunt goes on from finding one broken.
  claim if succeeds {
    every finding in result.findings { was_judged(finding, evidence) }
  }

  // A test is called passed exactly if it passed when it was dealt, and in every sweep.
  claim if succeeds {
    every finding in result.findings {
      (finding.verdict is :passed) == always_passed(evidence, finding.name)
    }
  }

  // It's called broken, erratic, spoiled or dependent only on the evidence of its own runs.
  claim if succeeds {
    every finding in result.findings { is_founded(finding, evidence) }
  }

  // In a hunt, a broken test hasn't passed in any retry or replay either, even another test's.
  claim if succeeds and evidence.is_hunt() {
    every finding in result.findings {
      if finding.verdict is :broken(_) { not was_seen_passing(finding.name) }
    }
  }

  // A test is unjudged only if it was never dealt or missed a sweep, or for the reason that's
  // given: a start has failed, or the time has run out.
  claim if succeeds {
    every finding in result.findings {
      if finding.verdict is :unjudged(progress) { is_excused(evidence, finding.name, progress) }
    }
  }

  // No test is tried off the record.
  claim never uses replay except [Judge.judge, Judge.reconsider]

  // After a failed start, or once the time has run out, no more workers are started.
  claim before Worker.start(_) { evidence.failed_start is none and not has_halted() }

  @watch = Watch.new(names.filter(name => evidence.is_hunt() and not evidence.has_passed(name)))
  spec at_first = @watch
  var findings = List<Finding>(), blamed = Set<Text>(), helpers = Set<Text>()
  var halt = evidence.failed_start.map(reason => Halt.failed_start(reason))
  for index, name in names {
    invariant findings.size == index
    invariant (halt is some(:failed_start(_)))
      == (evidence.failed_start is not none or has_start_failed())
    invariant (halt is some(:out_of_time)) == has_time_run_out()
    invariant has_kept_watch(at_first, @watch)
    invariant every done, finding in findings { finding.name == names[done] }
    invariant every finding in findings { was_judged(finding, evidence) }
    invariant every finding in findings {
      (finding.verdict is :passed) == always_passed(evidence, finding.name)
    }

    invariant every finding in findings { is_founded(finding, evidence) }
    invariant every finding in findings {
      if finding.verdict is :unjudged(progress) { is_excused(evidence, finding.name, progress) }
    }

    so_far = @judge(evidence, name, blamed, edit halt)
    conclusion = @reconsider(evidence, name, so_far, edit helpers, edit halt)
    if conclusion is :spoiled(blame) { blamed.extend(blame.culprits) }
    findings.push(Finding { name, verdict: conclusion })
  }

  // A test can pass in another's replay after it was found broken.
  var settled: Size = 0
  while findings[settled..].find_where(finding => is_refuted(finding, @watch)) is some(offset) {
    invariant findings.size == names.size
    invariant settled <= findings.size and (settled == 0 or halt is not none)
    invariant every done in 0..settled { not is_refuted(findings[done], @watch) }
    invariant (halt is some(:failed_start(_)))
      == (evidence.failed_start is not none or has_start_failed())
    invariant (halt is some(:out_of_time)) == has_time_run_out()
    invariant has_kept_watch(at_first, @watch)
    invariant every done, finding in findings { finding.name == names[done] }

    // After a halt there are no replays to refute an earlier test, so one pass does the rest.
    index = settled + offset
    if halt is not none { settled = index }
    edit finding = findings[index]
    finding.verdict = @reconsider(evidence, finding.name, finding.verdict, edit helpers, edit halt)
  }

  Judgment {
    findings,
    failed_start: if halt is some(:failed_start(reason)) { reason } else { none },
  }
}

fn is_refuted(finding: Finding, watch: Watch) -> Bool {
  finding.verdict is :broken(_) and watch.has_passed(finding.name)
}

spec fn was_judged(finding: Finding, evidence: Evidence) -> Bool {
  any Judge.judge(name: judged) returned verdict {
    judged == finding.name
      and (verdict == finding.verdict
        or (verdict is :broken(_) and evidence.is_hunt() and was_reconsidered(finding)))
  }
}

spec fn was_reconsidered(finding: Finding) -> Bool {
  any Judge.reconsider(name: judged) returned verdict {
    judged == finding.name and verdict == finding.verdict
  }
}

// Once there's a `halt`, no test is tried again.
fn Judge.judge(
  edit self,
  evidence: Evidence,
  name: Str,
  blamed: Set<Text>,
  edit halt: Halt?,
) -> Verdict {
  // No retry turns a failure into a pass.
  claim if succeeds { (result is :passed) == always_passed(evidence, name) }

  // A judged failure has the verdict that `diagnose` gave this test, and no retry is made
  // elsewhere.
  claim never uses replay except [Judge.diagnose]
  claim Judge.diagnose.calls.size <= 1
  claim if succeeds and result is :broken(_) | :erratic(_, _) | :spoiled(_) {
    any Judge.diagnose(victim: diagnosed) returned verdict {
      diagnosed == name and verdict == result
    }
  }

  // Only the tests that ran before its first failure can be blamed for it.
  claim if succeeds and result is :spoiled(blame) {
    ran_before_failure(blame.culprits, evidence, name)
  }

  // The evidence that `diagnose` finds is about this test.
  claim if succeeds and result is :broken(failure) {
    has_failed_alone(name) and first_failed_with(failure, evidence, name)
  }

  claim if succeeds and result is :erratic(_, doubt) {
    doubt is not :no_helpers and has_passed(evidence, name, doubt)
  }

  claim if succeeds and result is :spoiled(blame) {
    was_replayed(blame.culprits, name, :failed(blame.failure)) and has_passed_alone(name)
  }

  claim if succeeds and result is :spoiled(blame) { explains(blame, evidence, name) }

  // A failed start or the end of the time leaves this test unjudged, and no start follows it.
  claim if succeeds and has_halted() { result is :unjudged(:failed(_, _)) }
  claim if succeeds { has_kept_halt(old halt, halt) }
  claim before Worker.start(_) { old halt is none and not has_halted() }

  // Nothing else does, unless it was never dealt or missed a sweep.
  claim if succeeds {
    (result is :unjudged(:never_dealt)) == not evidence.dealt.has_run(name)
  }

  claim if succeeds and result is :unjudged(progress) { has_got_to(progress, evidence, name) }
  claim if succeeds and result is :unjudged(:failed(_, reason)) { halt == reason }
  claim if succeeds { result is not :dependent(_) }
  claim has_kept_watch(old @watch, @watch)

  if not evidence.dealt.has(name) { return :unjudged(:never_dealt) }
  first = evidence.first_failure(name) else {
    return if evidence.missed_sweep(name) { :unjudged(:missed_sweep) } else { :passed }
  }

  if halt is some(reason) { return :unjudged(:failed(first.failure, reason)) }
  swept_alone = evidence.runs_alone(name)
  history = first.book.predecessors(name)
  @diagnose(name, first.failure, history, swept_alone, blamed) catch e {
    reason: Halt = match e {
      FailedStart(start) => :failed_start(start)
      OutOfTime(_) => :out_of_time
      else => fail e
    }

    halt = reason
    :unjudged(:failed(first.failure, reason))
  }
}

// A test that fails alone isn't broken if it has ever passed, so this looks for the tests that it
// needs. Any other verdict stands. `helpers` has those that are named for other tests.
fn Judge.reconsider(
  edit self,
  evidence: Evidence,
  name: Str,
  so_far: Verdict,
  edit helpers: Set<Text>,
  edit halt: Halt?,
) -> Verdict {
  // Just a broken test that has passed gets another verdict.
  claim if succeeds {
    if so_far is :broken(first)
        and (not never_passed(evidence, name) or (old @watch).has_passed(name)) {
      result is :dependent(_)
        or result == :erratic(first, :no_helpers)
        or (halt is some(reason) and result == :unjudged(:failed(first, reason)))
    } else {
      result == so_far and Worker.start never called
    }
  }

  // Helpers come from the history of its first pass, and it has passed after them and never alone.
  claim if succeeds and so_far is :broken(_) and result is :dependent(need) {
    not need.helpers.is_empty()
      and (evidence.first_pass(name) else (old @watch).first_pass(name)) is some(history)
      and is_drawn_from(need.helpers, history)
  }

  claim if succeeds and so_far is :broken(_) and result is :dependent(need) {
    was_shown(need.helpers, need.failure, name, :passed) and is_steady_alone(false)
  }

  // A failed start or the end of the time leaves it unjudged, and no start follows. Nothing else
  // does.
  claim if succeeds and has_halted() { result is :unjudged(_) }
  claim if succeeds and so_far is :broken(_) and result is :unjudged(_) { halt is not none }
  claim if succeeds { has_kept_halt(old halt, halt) }
  claim before Worker.start(_) { old halt is none and not has_halted() }
  claim has_kept_watch(old @watch, @watch)
  claim if old halt is not none { identical(@watch, old @watch) }

  :broken(failure) = so_far else return so_far
  if not evidence.has_passed(name) and not @watch.has_passed(name) { return so_far }
  if halt is some(reason) { return :unjudged(:failed(failure, reason)) }
  history = evidence.first_pass(name) else @watch.first_pass(name) else panic("it has passed")
  explanation = @explain(name, :passed, history, helpers) catch e {
    reason: Halt = match e {
      FailedStart(start) => :failed_start(start)
      OutOfTime(_) => :out_of_time
      else => fail e
    }

    halt = reason
    return :unjudged(:failed(failure, reason))
  }

  :found(needed, alone) = explanation else return :erratic(failure, :no_helpers)
  helpers.extend(needed)
  :dependent(Need { helpers: needed, failure: alone })
}

// `history` is what the victim's worker had run before it failed, `swept_alone` is how it did alone
// in any sweeps, and `blamed` has the culprits of the victims that were judged before it.
fn Judge.diagnose(
  edit self,
  victim: Str,
  failure: Failure,
  history: [Text],
  swept_alone: [Outcome],
  blamed: Set<Text>,
) -> Verdict {
  claim if succeeds { result is :broken(_) | :erratic(_, _) | :spoiled(_) }

  // A failed start or the end of the time ends it with no verdict.
  claim (fails FailedStart(_)) == has_start_failed()
  claim (fails OutOfTime(_)) == has_time_run_out()
  claim before Worker.start(_) { not has_halted() }

  // A broken test has failed alone, and never passed.
  claim if succeeds and result is :broken(shown) { shown == failure and has_failed_alone(victim) }
  claim if succeeds and result is :broken(_) {
    replay.calls.size == old @repeats and every replay(_, earlier, name) returned outcome {
      earlier.is_empty() and name == victim and outcome is some(:failed(_))
    }
  }

  // A test that has never passed isn't called erratic.
  claim if succeeds and result is :erratic(_, doubt) {
    doubt is not :no_helpers and (has_passed_alone(victim) or swept_alone.has(:passed))
  }

  // Each reason that says how it does alone is true. Only `:not_confirmed` doesn't say.
  claim if succeeds and result is :erratic(_, doubt) and doubt is not :not_confirmed {
    (doubt is :mixed_alone)
      == (has_failed_alone(victim) or swept_alone.any(outcome => outcome is :failed(_)))
  }

  // Tests are blamed only if just that sequence gave that failure, and the victim has passed alone.
  claim if succeeds and result is :spoiled(blame) {
    was_replayed(blame.culprits, victim, :failed(blame.failure))
  }

  claim if succeeds and result is :spoiled(_) { has_passed_alone(victim) }

  // A crash doesn't explain a failed assertion, nor a timeout a crash.
  claim if succeeds and result is :spoiled(blame) { blame.failure.cause == failure.cause }

  // Nobody is blamed for a test that was seen to fail all by itself.
  claim if succeeds and result is :spoiled(_) {
    is_steady_alone(true) and swept_alone.all(outcome => outcome is :passed)
  }

  // Somebody is named, and never a test that hadn't run yet or that ran on another worker.
  claim if succeeds and result is :spoiled(blame) {
    not blame.culprits.is_empty() and is_drawn_from(blame.culprits, history)
  }

  claim has_kept_watch(old @watch, @watch)

  passes = @run_alone(victim) is :passed
  if swept_alone.any(outcome => (outcome is :passed) != passes) {
    return :erratic(failure, :mixed_alone)
  }

  for _ in 1..@repeats {
    invariant every replay(_, earlier, name) returned outcome {
      earlier.is_empty()
        and name == victim
        and outcome is some(seen)
        and (seen is :passed) == passes
    }

    if (@run_alone(victim) is :passed) != passes { return :erratic(failure, :mixed_alone) }
  }

  if not passes { return :broken(failure) }
  match @explain(victim, :failed(failure), history, blamed) {
    :found(culprits, reproduced) => :spoiled(Blame { culprits, failure: reproduced })
    :doubted(doubt) => :erratic(failure, doubt)
  }
}

// With `tests` before it, a test does the opposite of what it does alone. One of the two is
// `failure`.
type Explanation = found(tests: List<Text>, failure: Failure) | doubted(Doubt)

// Finds the tests in `history` that gave the `subject` this `outcome`, when alone it does the
// opposite. Those in `named` have done the same to other tests.
fn Judge.explain(
  edit self,
  subject: Str,
  outcome: Outcome,
  history: [Text],
  named: Set<Text>,
) -> Explanation {
  claim if succeeds and result is :found(tests, failure) {
    not tests.is_empty()
      and is_drawn_from(tests, history)
      and was_shown(tests, failure, subject, outcome)
  }

  claim if succeeds and result is :found(_, failure) and outcome is :failed(first) {
    failure.cause == first.cause
  }

  claim if succeeds { result is not :doubted(:mixed_alone | :no_helpers) }
  claim if succeeds and result is not :doubted(:not_confirmed) {
    is_steady_alone(outcome is :failed(_))
  }

  claim (fails FailedStart(_)) == has_start_failed()
  claim (fails OutOfTime(_)) == has_time_run_out()
  claim before Worker.start(_) { not has_halted() }
  claim has_kept_watch(old @watch, @watch)

  if history.is_empty() { return :doubted(:no_history) }

  // One test often affects many, and trying it first saves each of them the whole search.
  known = history.filter(name => named.has(name))
  if not known.is_empty() and @reproduce(known, subject, outcome) is not none {
    match @search(known, subject, outcome) {
      :confirmed(tests, failure) => {
        // They're drawn from `known`, which is drawn from the history.
        proof shrinker.drawing_twice_keeps_order(history, named, tests)
        return :found(tests, failure)
      }
      :same_alone => return :doubted(:not_confirmed)  // No other search can undo that.
      :not_reproduced => {}
    }
  }

  match replay(@recipe, history, subject, edit @watch) {
    some(seen) if seen.is_like(outcome) => {}
    some(:failed(_)) => return :doubted(:other_failure)
    some(:passed) => return :doubted(:not_reproduced)
    none => return :doubted(:not_reached)
  }

  match @search(history, subject, outcome) {
    :confirmed(tests, failure) => :found(tests, failure)
    :same_alone | :not_reproduced => :doubted(:not_confirmed)
  }
}

type Confirmation = confirmed(tests: List<Text>, failure: Failure) | not_reproduced | same_alone

// Shortens a `sequence` that has reproduced the `outcome`, and confirms what's left of it.
fn Judge.search(edit self, sequence: [Text], subject: Str, outcome: Outcome) -> Confirmation {
  proved require not sequence.is_empty()
  claim if succeeds and result is :confirmed(tests, _) {
    not tests.is_empty() and is_drawn_from(tests, sequence)
  }

  claim if succeeds and result is :confirmed(tests, failure) {
    was_shown(tests, failure, subject, outcome)
  }

  claim if succeeds and result is :confirmed(_, failure) and outcome is :failed(first) {
    failure.cause == first.cause
  }

  claim if succeeds and result is not :same_alone { is_steady_alone(outcome is :failed(_)) }
  claim (fails FailedStart(_)) == has_start_failed()
  claim (fails OutOfTime(_)) == has_time_run_out()
  claim before Worker.start(_) { not has_halted() }
  claim has_kept_watch(old @watch, @watch)

  suspects = shrink(sequence, shorter => @reproduce(shorter, subject, outcome) is not none)
  @confirm(suspects, subject, outcome)
}

// A test that fails by chance can lead the search to innocent suspects, so they're tried afresh.
// Runs with and without them alternate, so that a brief outage can't look like their doing.
fn Judge.confirm(edit self, suspects: [Text], subject: Str, outcome: Outcome) -> Confirmation {
  var latest: Failure? = none
  for _ in 0..@repeats {
    after_suspects = @reproduce(suspects, subject, outcome) else return :not_reproduced
    latest = match (after_suspects, @run_alone(subject)) {
      (:failed(failure), :passed) | (:passed, :failed(failure)) => failure
      else => return :same_alone
    }
  }

  :confirmed(suspects, latest else panic("there is at least one repeat"))
}

// Leaving tests out can make a victim fail in a new way, which isn't the failure to be explained.
fn Judge.reproduce(edit self, suspects: [Text], subject: Str, outcome: Outcome) -> Outcome? {
  seen = try replay(@recipe, suspects, subject, edit @watch)
  if seen.is_like(outcome) { seen } else { none }
}

fn Judge.run_alone(edit self, subject: Str) -> Outcome {
  replay(@recipe, [], subject, edit @watch)
    else panic("only a predecessor can keep a test from running")
}
