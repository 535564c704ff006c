// The grounds that each verdict needs, as terms for the judge's claims. None of this is ever run.
import ./evidence { Evidence }
import ./experiment { replay, was_seen_passing }
import ./outcome { Failure, Outcome }
import ./shrinker { is_drawn_from }
import ./verdict { Blame, Doubt, Finding, Halt, Progress }
import ./worker { FailedStart, OutOfTime, Worker }

pub spec fn is_founded(finding: Finding, evidence: Evidence) -> Bool {
  name = finding.name
  if finding.verdict is :broken(failure) {
    has_failed_alone(name)
      and never_passed(evidence, name)
      and first_failed_with(failure, evidence, name)
  } else if finding.verdict is :erratic(_, doubt) {
    is_doubt_founded(doubt, evidence, name)
  } else if finding.verdict is :spoiled(blame) {
    // Its culprits ran before its first failure, it has failed in that way after them, and it has
    // passed alone.
    ran_before_failure(blame.culprits, evidence, name)
      and was_replayed(blame.culprits, name, :failed(blame.failure))
      and explains(blame, evidence, name)
      and has_passed_alone(name)
  } else if finding.verdict is :dependent(need) {
    // Its helpers ran before its first pass, and it has passed after them and failed alone.
    ran_before_pass(need.helpers, evidence, name)
      and was_shown(need.helpers, need.failure, name, :passed)
  } else {
    true
  }
}

// An erratic test has passed alone. If it's said to have no helpers, it has instead failed alone
// and passed somewhere.
pub spec fn is_doubt_founded(doubt: Doubt, evidence: Evidence, name: Str) -> Bool {
  if doubt is :no_helpers {
    (not never_passed(evidence, name) or was_seen_passing(name)) and has_failed_alone(name)
  } else {
    has_passed_alone(name) or evidence.runs_alone(name).has(:passed)
  }
}

pub spec fn explains(blame: Blame, evidence: Evidence, victim: Str) -> Bool {
  evidence.first_failure(victim) is some(first) and first.failure.cause == blame.failure.cause
}

pub spec fn has_got_to(progress: Progress, evidence: Evidence, name: Str) -> Bool {
  match progress {
    :never_dealt => not evidence.dealt.has_run(name)
    :missed_sweep => evidence.first_failure(name) is none
      and any book in evidence.sweeps { not book.has_run(name) }
    :failed(failure, _) => first_failed_with(failure, evidence, name)
  }
}

// What the dealing and the sweeps have shown.

pub spec fn always_passed(evidence: Evidence, name: Str) -> Bool {
  evidence.dealt.shows_pass(name) and every book in evidence.sweeps { book.shows_pass(name) }
}

pub spec fn never_passed(evidence: Evidence, name: Str) -> Bool {
  not evidence.dealt.shows_pass(name)
    and every book in evidence.sweeps { not book.shows_pass(name) }
}

pub spec fn first_failed_with(failure: Failure, evidence: Evidence, name: Str) -> Bool {
  evidence.first_failure(name) is some(first) and first.failure == failure
}

pub spec fn ran_before_failure(culprits: [Text], evidence: Evidence, victim: Str) -> Bool {
  evidence.first_failure(victim) is some(first)
    and is_drawn_from(culprits, first.book.predecessors(victim))
}

// If that pass was in a replay, this only says that there was one.
spec fn ran_before_pass(helpers: [Text], evidence: Evidence, name: Str) -> Bool {
  not helpers.is_empty()
    and if evidence.first_pass(name) is some(history) {
      is_drawn_from(helpers, history)
    } else {
      was_seen_passing(name)
    }
}

// What the retries and the replays have shown.

// Whether a replay of just these `tests` has given the `subject` just this outcome.
pub spec fn was_replayed(tests: [Text], subject: Str, expected: Outcome) -> Bool {
  any replay(_, earlier, name) returned outcome {
    earlier == tests and name == subject and outcome is some(seen) and seen == expected
  }
}

// Whether the `subject` has had that `failure` after `tests`. If the `outcome` to be explained is a
// pass, it has passed after them instead, and had that failure alone.
pub spec fn was_shown(tests: [Text], failure: Failure, subject: Str, outcome: Outcome) -> Bool {
  if outcome is :failed(_) {
    was_replayed(tests, subject, :failed(failure))
  } else {
    was_replayed(tests, subject, :passed) and was_replayed([], subject, :failed(failure))
  }
}

pub spec fn has_passed_alone(subject: Str) -> Bool {
  any replay(_, earlier, name) returned outcome {
    earlier.is_empty() and name == subject and outcome is some(:passed)
  }
}

pub spec fn has_failed_alone(subject: Str) -> Bool {
  any replay(_, earlier, name) returned outcome {
    earlier.is_empty() and name == subject and outcome is some(:failed(_))
  }
}

// Whether every retry alone has passed, or with `passes` false, every one has failed.
pub spec fn is_steady_alone(passes: Bool) -> Bool {
  every replay(_, earlier, _) returned outcome {
    not earlier.is_empty() or (outcome is some(seen) and (seen is :passed) == passes)
  }
}

// What has put an end to them.

pub spec fn has_start_failed() -> Bool { Worker.start failed FailedStart(_) }

pub spec fn has_time_run_out() -> Bool { replay failed OutOfTime(_) }

// The three below spell out the two above, because they can't call them. Stet 55 stops with an
// internal error when one spec function calls another that has a pattern after `failed`.

pub spec fn has_halted() -> Bool {
  Worker.start failed FailedStart(_) or replay failed OutOfTime(_)
}

// Whether the halt, which began as `earlier`, has noted just what has put an end to the judging.
pub spec fn has_kept_halt(earlier: Halt?, later: Halt?) -> Bool {
  (later is some(:failed_start(_)))
      == (earlier is some(:failed_start(_)) or Worker.start failed FailedStart(_))
    and (later is some(:out_of_time))
      == (earlier is some(:out_of_time) or replay failed OutOfTime(_))
}

// Whether an unjudged test got just as far as `progress` says, and stopped for the reason given.
pub spec fn is_excused(evidence: Evidence, name: Str, progress: Progress) -> Bool {
  has_got_to(progress, evidence, name)
    and (progress is not :failed(_, :failed_start(_))
      or evidence.failed_start is not none
      or Worker.start failed FailedStart(_))
    and (progress is not :failed(_, :out_of_time) or replay failed OutOfTime(_))
}
