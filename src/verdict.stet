// What the runner concludes about a test.
import ./outcome { Failure }

pub data Finding { name: Text, verdict: Verdict }

pub type Verdict = passed | broken(Failure) | erratic(Failure, Doubt)

// Why a test is called erratic.
pub table Doubt  | explanation: Str {
  mixed_alone    | "Alone, it sometimes passes and sometimes fails."
  not_reproduced | "It passes alone, and its failure didn't come back."
}
