// The experiment that every verdict on a failed test rests on.
import ./outcome { Outcome }
import ./watch { Watch }
import ./worker { FailedStart, OutOfTime, Recipe, Worker }

// Runs `predecessors` and then the `subject` on a fresh worker, and returns the subject's outcome.
// That's none if a predecessor ended the worker, which says nothing about the subject. The `watch`
// is told of every pass.
pub fn replay(recipe: Recipe, predecessors: [Text], subject: Str, edit watch: Watch) -> Outcome? {
  // One new worker is given just these tests, in order.
  claim Worker.start.calls.size == 1
  claim before Worker.run(_, name) {
    turn = Worker.run.calls.size
    if turn < predecessors.size {
      name == predecessors[turn]
    } else {
      turn == predecessors.size and name == subject
    }
  }

  // The result is the subject's own, and none of them was left out.
  claim if succeeds and result is some(outcome) {
    Worker.run.calls.size == predecessors.size + 1 and last Worker.run returned outcome
  }

  claim if succeeds and predecessors.is_empty() { result is not none }

  // A worker that doesn't start gives no outcome, so it can't be taken for the subject's failure.
  claim (fails FailedStart(_)) == Worker.start failed FailedStart(_)

  // Nor does a start or a run that the deadline cuts off.
  claim (fails OutOfTime(_)) == (Worker.start failed OutOfTime(_) or Worker.run failed OutOfTime(_))
  claim if fails OutOfTime(_) { recipe.deadline is not none }

  // A worker that has ended isn't given another test.
  claim before Worker.run(_, _) {
    every Worker.run returned outcome { not outcome.ended_worker() }
  }

  claim has_kept_watch(old watch, watch)

  process = Worker.start(recipe)
  sequence = Frozen.of(copy predecessors)
  for position, name in predecessors {
    outcome = process.run(name)
    if outcome is :passed { watch.note_pass(name, sequence, position) }
    if outcome.ended_worker() { return none }
  }

  ending = process.run(subject)
  if ending is :passed { watch.note_pass(subject, sequence, predecessors.size) }
  process.finish()
  ending
}

// Whether the watch, which began as `earlier`, has noted just the watched tests that have passed.
pub spec fn has_kept_watch(earlier: Watch, later: Watch) -> Bool {
  identical(later.watched, earlier.watched) and every test_name: Text {
    later.has_passed(test_name)
      == (earlier.has_passed(test_name)
        or (earlier.watched.has(test_name) and was_seen_passing(test_name)))
  }
}

pub spec fn was_seen_passing(test_name: Str) -> Bool {
  any Worker.run(_, name) returned outcome { name == test_name and outcome is :passed }
}
