// What the runner concludes about a test.
import ./outcome { Failure }
import ./worker { FailedStart }

pub data Finding { name: Text, verdict: Verdict }

pub type Verdict =
  | passed
  | broken(Failure)
  | erratic(Failure, Doubt)
  | spoiled(Blame)
  | dependent(Need)
  | unjudged(Progress)

// How far a test had got when workers stopped starting, or the time for judging ran out.
pub type Progress =
  | never_dealt
  | missed_sweep           // it has only passed
  | failed(Failure, Halt)  // how it first failed

// Why no more tests are retried or replayed.
pub type Halt = failed_start(FailedStart) | out_of_time

// Running `culprits` in order on a fresh worker, and then the victim, gave `failure`.
pub data Blame { culprits: List<Text>, failure: Failure }

// The test passed after `helpers`, run in order on a fresh worker, and had `failure` alone.
pub data Need { helpers: List<Text>, failure: Failure }

// Why a test is called erratic.
pub table Doubt  | explanation: Str {
  mixed_alone    | "Alone, it sometimes passes and sometimes fails."
  no_history     | "It passes alone, and nothing had run before it on its worker."
  not_reproduced | "It passes alone, and after a replay of its worker's history."
  not_reached    | "It passes alone, and a replay of its worker's history died before reaching it."
  other_failure  | "It passes alone, and fails in another way in a replay of its worker's history."
  not_confirmed  | "It failed again after earlier tests, but not consistently enough to blame them."
  no_helpers     | "It fails alone, and no earlier tests reliably make it pass."
}
