// Remembers exactly what each worker ran, and in what order.
import ./outcome { Outcome }

pub data Run { name: Text, outcome: Outcome, took: Duration }

// All that one worker ran, from its start to its end.
pub data History { runs: List<Run> = [] }

data Place { worker: Size, position: Size }

pub type Logbook { pub readonly histories: List<History>, places: Map<Text, Place> }

// No test may have run twice.
pub fn Logbook.new(take histories: List<History>) -> Logbook {
  var places = Map<Text, Place>()
  for worker, history in histories {
    for position, run in history.runs {
      if places.has(run.name) { panic("each test is dealt only once") }
      places[run.name] = Place { worker, position }
    }
  }

  Logbook { histories, places }
}

pub fn Logbook.run_of(self, name: Str) -> read Run {
  place = @place_of(name)
  @histories[place.worker].runs[place.position]
}

// Returns the tests that ran before this one on its worker, earliest first.
pub fn Logbook.predecessors(self, name: Str) -> List<Text> {
  place = @place_of(name)
  @histories[place.worker].runs[..place.position].map(run => copy run.name)
}

fn Logbook.place_of(self, name: Str) -> Place {
  @places.get(name) else panic("every test is dealt to a worker")
}
