// What came of running one test once.

pub type Outcome = passed | failed(Failure)

// `output` is the end of what the worker printed during the test.
pub data Failure { cause: Cause, output: Text }

pub type Cause = reported | exited(code: Int) | killed(signal: Int) | timed_out

pub fn Cause.describe(self) -> Text {
  match self {
    :reported => "reported a failure"
    :exited(code) => "exited with code {code}"
    :killed(signal) => "was killed by signal {signal}"
    :timed_out => "ran out of time"
  }
}

// Whether both passed, or both failed in the same way. What was printed isn't compared.
pub fn Outcome.is_like(self, other: Outcome) -> Bool {
  match (self, other) {
    (:passed, :passed) => true
    (:failed(mine), :failed(theirs)) => mine.cause == theirs.cause
    else => false
  }
}

// Whether the worker is gone, and so can't be given another test.
pub fn Outcome.ended_worker(self) -> Bool {
  self is :failed(failure) and failure.cause is not :reported
}
