// Deals the tests to several workers, each of which takes the next test as soon as it's free.
import tasks
import ./logbook { History, Logbook, Run }
import ./worker { Recipe, Worker }

// How many workers may run at once.
pub type Jobs = Int where it >= 1, "has to be at least 1"

shared port Deck = Undealt { draw }

type Undealt { names: List<Text>, dealt: Size = 0 }

fn Undealt.draw(edit self) -> Text? {
  // The names come out in order, and none is skipped or repeated.
  claim result == @names.get(old @dealt) and @names == old @names
  claim @dealt == if result is none { old @dealt } else { old @dealt + 1 }

  name = try @names.get(@dealt)
  @dealt += 1
  name
}

// Runs each of `names` once, dealing them in that order. They all have to be different.
pub fn deal(recipe: Recipe, names: [Text], jobs: Jobs) -> Logbook {
  with Deck = Undealt { names } {
    seats = tasks.map_index(min(jobs, names.size), _ => fill_seat(recipe))
    var histories = List<History>()
    for seat in take seats { histories.append(seat) }
    Logbook.new(histories)
  }
}

// Keeps one worker running until the deck is empty, and replaces it if it dies.
fn fill_seat(recipe: Recipe) -> List<History> {
  var histories = List<History>()
  while Deck.draw() is some(first) { histories.push(use_worker(recipe, first)) }
  histories
}

// A worker is kept after a test fails, since the same leftover state may have other victims.
fn use_worker(recipe: Recipe, first: Str) -> History {
  process = Worker.start(recipe)
  var history = History {}, name: Text = first
  loop {
    started = Clock.monotonic()
    outcome = process.run(name)
    history.runs.push(Run { name, outcome, took: Clock.monotonic() - started })
    if outcome.ended_worker() { break }
    name = Deck.draw() else break
  }

  process.finish()
  history
}
