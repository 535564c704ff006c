// Retries one test on fresh workers, and searches its history for its culprits or its helpers.
import ./experiment { has_kept_watch, replay }
import ./grounds {
  has_failed_alone, has_halted, has_passed_alone, has_start_failed, has_time_run_out,
  is_steady_alone, was_replayed, was_shown,
}
import ./outcome { Failure, Outcome }
import ./shrinker { is_drawn_from, shrink }
import ./verdict { Blame, Doubt, Need, Verdict }
import ./watch { Watch }
import ./worker { FailedStart, OutOfTime, Recipe, Worker }

// How many times in a row an experiment has to come out the same way to be believed.
pub type Repeats = Int where it >= 1, "has to be at least 1"

// The `watch` is told of every pass in its retries and replays.
pub data Investigator { recipe: Recipe, repeats: Repeats, watch: Watch }

// Finds out why a test failed. `history` is what its worker had run before that, `swept_alone` is
// how it did alone in any sweeps, and `blamed` has the culprits of the tests that were judged
// before it.
pub fn Investigator.diagnose(
  edit self,
  subject: Str,
  failure: Failure,
  history: [Text],
  swept_alone: [Outcome],
  blamed: Set<Text>,
) -> Verdict {
  claim if succeeds { result is :broken(_) | :erratic(_, _) | :spoiled(_) }

  // A failed start or the end of the time ends it with no verdict.
  claim (fails FailedStart(_)) == has_start_failed()
  claim (fails OutOfTime(_)) == has_time_run_out()
  claim before Worker.start(_) { not has_halted() }

  // A broken test has failed alone, and never passed.
  claim if succeeds and result is :broken(shown) { shown == failure and has_failed_alone(subject) }
  claim if succeeds and result is :broken(_) {
    replay.calls.size == old @repeats and every replay(_, earlier, name) returned outcome {
      earlier.is_empty() and name == subject and outcome is some(:failed(_))
    }
  }

  // A test that has never passed isn't called erratic.
  claim if succeeds and result is :erratic(_, doubt) {
    doubt is not :no_helpers and (has_passed_alone(subject) or swept_alone.has(:passed))
  }

  // Each reason that says how it does alone is true. Only `:not_confirmed` doesn't say.
  claim if succeeds and result is :erratic(_, doubt) and doubt is not :not_confirmed {
    (doubt is :mixed_alone)
      == (has_failed_alone(subject) or swept_alone.any(outcome => outcome is :failed(_)))
  }

  // Tests are blamed only if just that sequence gave that failure, and the subject has passed
  // alone.
  claim if succeeds and result is :spoiled(blame) {
    was_replayed(blame.culprits, subject, :failed(blame.failure))
  }

  claim if succeeds and result is :spoiled(_) { has_passed_alone(subject) }

  // A crash doesn't explain a failed assertion, nor a timeout a crash.
  claim if succeeds and result is :spoiled(blame) { blame.failure.cause == failure.cause }

  // Nobody is blamed for a test that was seen to fail all by itself.
  claim if succeeds and result is :spoiled(_) {
    is_steady_alone(true) and swept_alone.all(outcome => outcome is :passed)
  }

  // Somebody is named, and never a test that hadn't run yet or that ran on another worker.
  claim if succeeds and result is :spoiled(blame) {
    not blame.culprits.is_empty() and is_drawn_from(blame.culprits, history)
  }

  claim has_kept_watch(old @watch, @watch)

  passes = @run_alone(subject) is :passed
  if swept_alone.any(outcome => (outcome is :passed) != passes) {
    return :erratic(failure, :mixed_alone)
  }

  for _ in 1..@repeats {
    invariant every replay(_, earlier, name) returned outcome {
      earlier.is_empty()
        and name == subject
        and outcome is some(seen)
        and (seen is :passed) == passes
    }

    if (@run_alone(subject) is :passed) != passes { return :erratic(failure, :mixed_alone) }
  }

  if not passes { return :broken(failure) }
  match @explain(subject, :failed(failure), history, blamed) {
    :found(culprits, reproduced) => :spoiled(Blame { culprits, failure: reproduced })
    :doubted(doubt) => :erratic(failure, doubt)
  }
}

// Finds out why a broken test has passed after `history`. `failure` is its first, and `known` has
// the helpers of the tests that were judged before it.
pub fn Investigator.seek_helpers(
  edit self,
  name: Str,
  failure: Failure,
  history: [Text],
  known: Set<Text>,
) -> Verdict {
  match @explain(name, :passed, history, known) {
    :found(helpers, alone) => :dependent(Need { helpers, failure: alone })
    :doubted(_) => :erratic(failure, :no_helpers)
  }
}

// With `tests` before it, a test does the opposite of what it does alone. One of the two is
// `failure`.
type Explanation = found(tests: List<Text>, failure: Failure) | doubted(Doubt)

// Finds the tests in `history` that gave the `subject` this `outcome`, when alone it does the
// opposite. Those in `named` have done the same to other tests.
fn Investigator.explain(
  edit self,
  subject: Str,
  outcome: Outcome,
  history: [Text],
  named: Set<Text>,
) -> Explanation {
  claim if succeeds and result is :found(tests, failure) {
    not tests.is_empty()
      and is_drawn_from(tests, history)
      and was_shown(tests, failure, subject, outcome)
  }

  claim if succeeds and result is :found(_, failure) and outcome is :failed(first) {
    failure.cause == first.cause
  }

  claim if succeeds { result is not :doubted(:mixed_alone | :no_helpers) }
  claim if succeeds and result is not :doubted(:not_confirmed) {
    is_steady_alone(outcome is :failed(_))
  }

  claim (fails FailedStart(_)) == has_start_failed()
  claim (fails OutOfTime(_)) == has_time_run_out()
  claim before Worker.start(_) { not has_halted() }
  claim has_kept_watch(old @watch, @watch)

  if history.is_empty() { return :doubted(:no_history) }

  // One test often affects many, and trying it first saves each of them the whole search.
  known = history.filter(name => named.has(name))
  if not known.is_empty() and @reproduce(known, subject, outcome) is not none {
    match @search(known, subject, outcome) {
      :confirmed(tests, failure) => {
        // They're drawn from `known`, which is drawn from the history.
        proof shrinker.drawing_twice_keeps_order(history, named, tests)
        return :found(tests, failure)
      }
      :same_alone => return :doubted(:not_confirmed)  // No other search can undo that.
      :not_reproduced => {}
    }
  }

  match replay(@recipe, history, subject, edit @watch) {
    some(seen) if seen.is_like(outcome) => {}
    some(:failed(_)) => return :doubted(:other_failure)
    some(:passed) => return :doubted(:not_reproduced)
    none => return :doubted(:not_reached)
  }

  match @search(history, subject, outcome) {
    :confirmed(tests, failure) => :found(tests, failure)
    :same_alone | :not_reproduced => :doubted(:not_confirmed)
  }
}

type Confirmation = confirmed(tests: List<Text>, failure: Failure) | not_reproduced | same_alone

// Shortens a `sequence` that has reproduced the `outcome`, and confirms what's left of it.
fn Investigator.search(
  edit self,
  sequence: [Text],
  subject: Str,
  outcome: Outcome,
) -> Confirmation {
  proved require not sequence.is_empty()
  claim if succeeds and result is :confirmed(tests, _) {
    not tests.is_empty() and is_drawn_from(tests, sequence)
  }

  claim if succeeds and result is :confirmed(tests, failure) {
    was_shown(tests, failure, subject, outcome)
  }

  claim if succeeds and result is :confirmed(_, failure) and outcome is :failed(first) {
    failure.cause == first.cause
  }

  claim if succeeds and result is not :same_alone { is_steady_alone(outcome is :failed(_)) }
  claim (fails FailedStart(_)) == has_start_failed()
  claim (fails OutOfTime(_)) == has_time_run_out()
  claim before Worker.start(_) { not has_halted() }
  claim has_kept_watch(old @watch, @watch)

  suspects = shrink(sequence, shorter => @reproduce(shorter, subject, outcome) is not none)
  @confirm(suspects, subject, outcome)
}

// An outcome that's down to chance can lead the search to the wrong suspects, so they're tried
// afresh. Runs with and without them alternate, so that a brief outage can't look like their doing.
fn Investigator.confirm(
  edit self,
  suspects: [Text],
  subject: Str,
  outcome: Outcome,
) -> Confirmation {
  var latest: Failure? = none
  for _ in 0..@repeats {
    after_suspects = @reproduce(suspects, subject, outcome) else return :not_reproduced
    latest = match (after_suspects, @run_alone(subject)) {
      (:failed(failure), :passed) | (:passed, :failed(failure)) => failure
      else => return :same_alone
    }
  }

  :confirmed(suspects, latest else panic("there is at least one repeat"))
}

// Returns the subject's outcome after `suspects`, if it's like the pass or the failure that's being
// explained. Leaving tests out can make it fail in a new way, and that reproduces nothing.
fn Investigator.reproduce(edit self, suspects: [Text], subject: Str, outcome: Outcome) -> Outcome? {
  seen = try replay(@recipe, suspects, subject, edit @watch)
  if seen.is_like(outcome) { seen } else { none }
}

fn Investigator.run_alone(edit self, subject: Str) -> Outcome {
  replay(@recipe, [], subject, edit @watch)
    else panic("only a predecessor can keep a test from running")
}
