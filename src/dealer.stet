// Deals the tests to several workers, each of which takes the next test as soon as it's free.
import tasks
import ./logbook { History, Logbook, Run }
import ./worker { FailedStart, OutOfTime, Recipe, Worker }

// How many workers may run at once.
pub type Jobs = Int where it >= 1, "has to be at least 1"

shared port Deck = Undealt { draw, is_empty }

type Undealt { names: List<Text>, dealt: Size = 0 }

fn Undealt.draw(edit self) -> Text? {
  // The names come out in order, and none is skipped or repeated.
  claim result == @names.get(old @dealt) and @names == old @names
  claim @dealt == if result is none { old @dealt } else { old @dealt + 1 }

  name = try @names.get(@dealt)
  @dealt += 1
  name
}

fn Undealt.is_empty(self) -> Bool {
  claim result == (@names.get(@dealt) is none)

  @dealt >= @names.size
}

// `failed_start` is the first one, if any worker didn't start.
pub data Dealing { book: Logbook, failed_start: FailedStart? }

// What one job's workers ran. A job ends when the deck is empty, or at a `failed_start`.
data Seat { histories: List<History>, failed_start: FailedStart?, ended: MonotonicTime }

// Runs each of `names` once, dealing them in that order, for as long as any worker is left. They
// all have to be different. It fails with the first failed start if no worker ever got ready.
pub fn deal(recipe: Recipe, names: [Text], jobs: Jobs) -> Dealing {
  // The logbook has every worker's history, and no other.
  claim if succeeds {
    every use_worker returned history { result.book.histories.has(history) }
  }

  claim if succeeds {
    every history in result.book.histories { use_worker returned history }
  }

  // No test is run off the record.
  claim never uses Worker.run except [use_worker]

  // Every test is in it, unless every job has ended at a failed start. A proof can't follow a deck
  // that tasks share, so this rests on the check below, and not on the claims of `draw` and
  // `fill_seat`.
  claim if succeeds {
    (every name in names { result.book.has_run(name) })
      or every fill_seat returned seat { seat.failed_start is not none }
  }

  claim if succeeds and result.failed_start is none {
    every name in names { result.book.has_run(name) }
  }

  // Only a start that has really failed is reported.
  claim if fails FailedStart(_) or (succeeds and result.failed_start is not none) {
    Worker.start failed FailedStart(_)
  }

  // A failed start only ends the run if no worker has got ready.
  claim if fails FailedStart(_) { Worker.start never returned _ }

  claim if fails OutOfTime(_) { recipe.deadline is not none }

  with Deck = Undealt { names } {
    seats = tasks.map_index(min(jobs, names.size), _ => fill_seat(recipe))
    prove every use_worker returned history {
      any seat in seats { seat.histories.has(history) }
    }

    prove every seat in seats {
      every history in seat.histories { use_worker returned history }
    }

    prove every fill_seat returned seat { seats.has(seat) }
    prove Worker.start never returned _ or any seat in seats { not seat.histories.is_empty() }
    prove Worker.start failed FailedStart(_) or every seat in seats { seat.failed_start is none }
    lost = seats.filter(seat => seat.failed_start is not none)
    failed_start = lost.min_by(seat => seat.ended)?.failed_start
    book = Logbook.new(seats.flat_map(seat => seat.histories))
    if book.histories.is_empty() and failed_start is some(reason) { fail reason }
    if lost.size < seats.size and not names.all(name => book.has(name)) {
      panic("every test is dealt while a worker is left")
    }

    Dealing { book, failed_start }
  }
}

// Keeps one worker running until the deck is empty, and replaces it if it dies.
fn fill_seat(recipe: Recipe) -> Seat {
  // Each name that's drawn is run, and it goes on until the deck is empty or a start fails.
  claim if succeeds {
    result.histories.flat_map(history => history.names()) == drawn()
  }

  claim if succeeds and result.failed_start is none { last Deck.is_empty returned true }
  claim if succeeds {
    (result.failed_start is not none) == Worker.start failed FailedStart(_)
  }

  // After a failed start, there's one worker fewer.
  claim before Worker.start(_) { Worker.start never failed FailedStart(_) }

  // No worker's history is dropped.
  claim if succeeds {
    every use_worker returned history { result.histories.has(history) }
  }

  claim if succeeds {
    every history in result.histories { use_worker returned history }
  }

  // A worker that got ready has a history.
  claim if succeeds and result.histories.is_empty() { Worker.start never returned _ }

  claim if fails OutOfTime(_) { recipe.deadline is not none }

  var histories = List<History>()
  while not Deck.is_empty() {
    history = use_worker(recipe) catch FailedStart(failed_start) {
      return Seat { histories, failed_start, ended: Clock.monotonic() }
    }

    histories.push(history)
  }

  Seat { histories, failed_start: none, ended: Clock.monotonic() }
}

// A worker is kept after a test fails, since the same leftover state may have other victims.
fn use_worker(recipe: Recipe) -> History {
  // The history is all that one new worker ran, in the order that it ran.
  claim Worker.start.calls.size == 1
  claim never uses Worker.run except [run_test]
  claim if succeeds {
    run_test.calls.size == result.runs.size
      and every turn, run in result.runs { run_test.calls[turn].result == run }
  }

  // It ran each test that it drew.
  claim if succeeds { result.names() == drawn() }

  // Nothing is drawn until it's ready, so a worker that doesn't start keeps no test from the
  // others.
  claim before Deck.draw() { Worker.start returned _ }

  // A worker that has ended isn't given another test.
  claim before Worker.run(_, _) {
    every Worker.run returned outcome { not outcome.ended_worker() }
  }

  claim if fails OutOfTime(_) { recipe.deadline is not none }

  process = Worker.start(recipe)
  var history = History {}
  while Deck.draw() is some(name) {
    run = run_test(process, name)
    history.runs.push(run)
    if run.outcome.ended_worker() { break }
  }

  process.finish()
  history
}

// The names that have been drawn so far, in order.
spec fn drawn() -> [Text] {
  Deck.draw.calls.flat_map(call => if call.result is some(some(name)) { [name] } else { [] })
}

fn run_test(process: Worker, name: Str) -> Run {
  // The record has the name that the worker was given, and what came of that.
  claim Worker.run.calls.size == 1
  claim before Worker.run(_, given) { given == name }
  claim if succeeds { result.name == name and Worker.run returned result.outcome }

  started = Clock.monotonic()
  outcome = process.run(name)
  Run { name, outcome, took: Clock.monotonic() - started }
}
