// What the runner and a worker say to each other.
//
//     worker, on descriptor 4:  ready
//     runner, on descriptor 3:  TOKEN NAME
//     worker, on descriptor 4:  pass TOKEN     or     fail TOKEN
//
// A test shares its worker's descriptors, so it can write to 4 by accident. Each request has a new
// random token, which tells its answer from such noise, and from any earlier answer.

pub type Answer = passed | failed

// One request, and the only two lines that can answer it.
pub data Request { line: Text, pass_line: Text, fail_line: Text }

pub fn Request.new(token: Str, name: Str) -> Request {
  claim result.line == "{token} {name}\n"
  claim result.pass_line == "pass {token}\n" and result.fail_line == "fail {token}\n"

  Request { line: "{token} {name}\n", pass_line: "pass {token}\n", fail_line: "fail {token}\n" }
}

// Whether `heard` has that whole line. It may begin in the middle of one, so the line only counts
// after a line break.
pub fn says_ready(heard: [u8]) -> Bool { heard.contains("\nready\n") }

// Returns the first answer in `heard`. It needn't begin a line, since noise may not have ended one.
pub fn Request.find_answer(self, heard: [u8]) -> Answer? {
  claim if result == :passed { heard.contains(@pass_line) }
  claim if result == :failed { heard.contains(@fail_line) }
  claim if result is none {
    not heard.contains(@pass_line) and not heard.contains(@fail_line)
  }

  match (heard.find_bytes(@pass_line), heard.find_bytes(@fail_line)) {
    (some(pass_at), some(fail_at)) => if pass_at < fail_at { :passed } else { :failed }
    (some(_), none) => :passed
    (none, some(_)) => :failed
    (none, none) => none
  }
}
