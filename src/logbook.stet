// Remembers exactly what each worker ran, and in what order.
import ./outcome { Outcome }

pub data Run { name: Text, outcome: Outcome, took: Duration }

// All that one worker ran, from its start to its end.
pub data History { runs: List<Run> = [] }

pub spec fn History.names(self) -> [Text] { @runs.map(run => run.name) }

data Place { worker: Size, position: Size }

pub type Logbook { pub readonly histories: List<History>, places: Map<Text, Place> }
  // Each name leads to a run of that test, and each run is its name's only one.
  claim every name, place in @places {
    @histories.get(place.worker) is some(history)
      and history.runs.get(place.position) is some(run)
      and run.name == name
  }
  claim every worker, history in @histories {
    every position, run in history.runs {
      @places.get(run.name) is some(place) and place.worker == worker and place.position == position
    }
  }

// No test may have run twice.
pub fn Logbook.new(take histories: List<History>) -> Logbook {
  claim result.histories == histories

  var places = Map<Text, Place>()
  for worker, history in histories {
    for position, run in history.runs {
      if places.has(run.name) { panic("each test is dealt only once") }
      places[run.name] = Place { worker, position }
    }
  }

  Logbook { histories, places }
}

pub spec fn Logbook.has_run(self, name: Str) -> Bool {
  any history in @histories {
    any run in history.runs { run.name == name }
  }
}

pub fn Logbook.has(self, name: Str) -> Bool {
  claim result == @has_run(name)

  @places.has(name)
}

pub fn Logbook.run_of(self, name: Str) -> read Run {
  claim result.name == name and any history in @histories { history.runs.has(result) }

  place = @place_of(name)
  @histories[place.worker].runs[place.position]
}

pub spec fn Logbook.shows_pass(self, name: Str) -> Bool {
  @has_run(name) and @run_of(name).outcome is :passed
}

pub spec fn Logbook.shows_failure(self, name: Str) -> Bool {
  @has_run(name) and @run_of(name).outcome is :failed(_)
}

// Returns the tests that ran before this one on its worker, earliest first.
pub fn Logbook.predecessors(self, name: Str) -> List<Text> {
  claim every history in @histories {
    every position, run in history.runs {
      if run.name == name {
        result == history.runs[..position].map(earlier => earlier.name)
      }
    }
  }

  place = @place_of(name)
  @histories[place.worker].runs[..place.position].map(run => copy run.name)
}

pub fn Logbook.was_first(self, name: Str) -> Bool {
  claim result
    == any history in @histories { history.runs.first() is some(run) and run.name == name }

  @place_of(name).position == 0
}

// A logbook may lack a listed test, after a failed start or in a sweep, so callers ask `has` first.
fn Logbook.place_of(self, name: Str) -> Place {
  @places.get(name) else panic("only a test that's in the logbook is looked up")
}
