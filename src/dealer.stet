// Deals the tests to several workers, each of which takes the next test as soon as it's free.
import tasks
import ./logbook { History, Logbook, Run }
import ./worker { Recipe, Worker }

// How many workers may run at once.
pub type Jobs = Int where it >= 1, "has to be at least 1"

shared port Deck = Undealt { draw }

type Undealt { names: List<Text>, dealt: Size = 0 }

fn Undealt.draw(edit self) -> Text? {
  // The names come out in order, and none is skipped or repeated.
  claim result == @names.get(old @dealt) and @names == old @names
  claim @dealt == if result is none { old @dealt } else { old @dealt + 1 }

  name = try @names.get(@dealt)
  @dealt += 1
  name
}

// Runs each of `names` once, dealing them in that order. They all have to be different.
pub fn deal(recipe: Recipe, names: [Text], jobs: Jobs) -> Logbook {
  // The logbook has every worker's history, and no other.
  claim if succeeds {
    every use_worker returned history { result.histories.has(history) }
  }

  claim if succeeds {
    every history in result.histories { use_worker returned history }
  }

  // No test is run off the record.
  claim never uses Worker.run except [use_worker]

  // Every test is in it. A proof can't follow a deck that tasks share, so this rests on the check
  // below, and not on the claims of `draw` and `fill_seat`.
  claim if succeeds {
    every name in names { result.has_run(name) }
  }

  with Deck = Undealt { names } {
    seats = tasks.map_index(min(jobs, names.size), _ => fill_seat(recipe))
    book = Logbook.new(seats.flatten())
    if not names.all(name => book.has(name)) { panic("every test is dealt to a worker") }
    book
  }
}

// Keeps one worker running until the deck is empty, and replaces it if it dies.
fn fill_seat(recipe: Recipe) -> List<History> {
  // Each name that's drawn is run, and it goes on drawing until there's none.
  claim if succeeds { result.flat_map(history => history.names()) == drawn() }
  claim if succeeds { last Deck.draw returned none }

  // No worker's history is dropped.
  claim if succeeds {
    every use_worker returned history { result.has(history) }
  }

  var histories = List<History>()
  while Deck.draw() is some(first) { histories.push(use_worker(recipe, first)) }
  histories
}

// A worker is kept after a test fails, since the same leftover state may have other victims.
fn use_worker(recipe: Recipe, first: Str) -> History {
  // The history is all that one new worker ran, in the order that it ran.
  claim Worker.start.calls.size == 1
  claim never uses Worker.run except [run_test]
  claim if succeeds {
    run_test.calls.size == result.runs.size
      and every turn, run in result.runs { run_test.calls[turn].result == run }
  }

  // It ran the first test, and then each one that it drew.
  claim if succeeds { result.names() == [first] + drawn() }

  // A worker that has ended isn't given another test.
  claim before Worker.run(_, _) {
    every Worker.run returned outcome { not outcome.ended_worker() }
  }

  process = Worker.start(recipe)
  var history = History {}, name: Text = first
  loop {
    invariant history.names() + [name] == [first] + drawn()

    run = run_test(process, name)
    history.runs.push(run)
    if run.outcome.ended_worker() { break }
    name = Deck.draw() else break
  }

  process.finish()
  history
}

// The names that have been drawn so far, in order.
spec fn drawn() -> [Text] {
  Deck.draw.calls.flat_map(call => if call.result is some(some(name)) { [name] } else { [] })
}

fn run_test(process: Worker, name: Str) -> Run {
  // The record has the name that the worker was given, and what came of that.
  claim Worker.run.calls.size == 1
  claim before Worker.run(_, given) { given == name }
  claim if succeeds { result.name == name and Worker.run returned result.outcome }

  started = Clock.monotonic()
  outcome = process.run(name)
  Run { name, outcome, took: Clock.monotonic() - started }
}
