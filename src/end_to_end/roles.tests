// The suites that several files' tests use, and the parts that a test can play in a generated one.

// `steps` are for the fake worker. `alone` is the test's verdict if no other affects it, and
// `if_mixed` is its verdict in a hunt if it has both passed and failed.
pub table Role | steps: Str        | alone: Str | if_mixed: Str {
  quiet        | "sleep:1"         | "passed"   | "passed"
  sets_x       | "set:x"           | "passed"   | "passed"
  sets_y       | "set:y"           | "passed"   | "passed"
  clears_x     | "unset:x"         | "passed"   | "passed"
  hates_x      | "hates:x"         | "passed"   | "spoiled"
  hates_both   | "hates:x,y"       | "passed"   | "spoiled"
  dies_of_y    | "dies_of:y"       | "passed"   | "spoiled"
  needs_x      | "needs:x+set:y"   | "broken"   | "dependent"
  needs_both   | "needs:x,y"       | "broken"   | "dependent"
  always_fails | "set:x+fail"      | "broken"   | "broken"
  lies         | "forge:pass+fail" | "broken"   | "broken"
  crashes      | "exit:3"          | "broken"   | "broken"
  flaky        | "runs:FP"         | "erratic"  | "erratic"
}

// These only affect each other through x, so a simple model can give their verdicts.
pub type PlainRole = Role
  where it is :quiet | :sets_x | :clears_x | :hates_x | :lies | :crashes | :flaky

// These affect each other in more ways, but each always does the same after the same tests.
pub type HuntRole = Role where it is not :quiet | :hates_x | :lies | :flaky

pub type PlainSuite = List<PlainRole> where 1 <= it.size <= 12
pub type HuntSuite = List<HuntRole> where 1 <= it.size <= 8
pub type FewJobs = Int where 1 <= it <= 3

// Each name ends with its position, so that no two are the same.
pub fn names_of(suite: [Role]) -> List<Text> {
  List.filled_by(suite.size, index => "{suite[index].steps}+{index}")
}

// A suite in which a test only passes in another's replay. The second test undoes what the third
// needs, until it's dropped from the last one's history.
pub const hidden_need: List<Text> = ["set:x+set:a", "unset:x", "needs:x+set:b", "hates:a,b"]
