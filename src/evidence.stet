// What's known of the tests before any of them is judged.
import ./logbook { Logbook }
import ./outcome { Failure, Outcome }
import ./worker { FailedStart }

pub data Evidence {
  dealt: Logbook,
  sweeps: List<Logbook> = [],         // both of a hunt's, even if one never began
  failed_start: FailedStart? = none,  // the one that put an end to the sweeps, if any did
}

// The logbooks, earliest first.
pub spec fn Evidence.rounds(self) -> [Logbook] { [@dealt] + @sweeps }

// `book` has what that worker had run before the test. That isn't copied out here, since doing so
// for every failure in a long history would hold up the report once the time for judging is up.
pub data FirstFailure { failure: Failure, book: read Logbook }

pub fn Evidence.first_failure(self, name: Str) -> FirstFailure? {
  claim (result is none) == every book in @rounds() { not book.shows_failure(name) }
  claim if result is some(first) {
    any round, book in @rounds() {
      book.has_run(name)
        and book.run_of(name).outcome == :failed(first.failure)
        and identical(first.book, book)
        and every earlier in 0..round { not @rounds()[earlier].shows_failure(name) }
    }
  }

  if failure_in(@dealt, name) is some(first) { return first }
  for book in @sweeps {
    if failure_in(book, name) is some(first) { return first }
  }

  none
}

fn failure_in(book: Logbook, name: Str) -> FirstFailure? {
  if not book.has(name) { return none }
  :failed(failure) = book.run_of(name).outcome else return none
  FirstFailure { failure, book }
}

// Returns what the test's worker had run before it first passed.
pub fn Evidence.first_pass(self, name: Str) -> List<Text>? {
  claim (result is none) == every book in @rounds() { not book.shows_pass(name) }
  claim if result is some(history) {
    any round, book in @rounds() {
      book.shows_pass(name)
        and history == book.predecessors(name)
        and every earlier in 0..round { not @rounds()[earlier].shows_pass(name) }
    }
  }

  if pass_in(@dealt, name) is some(history) { return history }
  for book in @sweeps {
    if pass_in(book, name) is some(history) { return history }
  }

  none
}

fn pass_in(book: Logbook, name: Str) -> List<Text>? {
  if has_passed_in(book, name) { book.predecessors(name) } else { none }
}

fn has_passed_in(book: Logbook, name: Str) -> Bool {
  book.has(name) and book.run_of(name).outcome is :passed
}

pub fn Evidence.has_passed(self, name: Str) -> Bool {
  has_passed_in(@dealt, name) or @sweeps.any(book => has_passed_in(book, name))
}

pub fn Evidence.is_hunt(self) -> Bool { not @sweeps.is_empty() }

// What came of each sweep in which the test was the first on its worker. One that's dealt first
// hasn't run alone, since other workers may have been running.
pub fn Evidence.runs_alone(self, name: Str) -> List<Outcome> {
  claim every outcome: Outcome {
    result.has(outcome) == any book in @sweeps {
      book.has_run(name) and book.was_first(name) and book.run_of(name).outcome == outcome
    }
  }

  @sweeps.filter_map(book => {
    if book.has(name) and book.was_first(name) { copy book.run_of(name).outcome } else { none }
  })
}

pub fn Evidence.missed_sweep(self, name: Str) -> Bool { @sweeps.any(book => not book.has(name)) }
