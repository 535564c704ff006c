// How long each test took last time, so that the longest can be dealt first.
import error
import io
import json { Json }
import ./logbook { Logbook }

type Milliseconds = Int where it >= 0

pub data Timings { milliseconds: Map<Text, Milliseconds> }

pub Timings is Json { is_saved = true }

// A test that has never been timed may be the longest of all, so it goes first.
pub fn Timings.longest_first(self, names: [Text]) -> List<Text> {
  claim is_permutation(result, names)

  // No test is dealt before one that's known to take longer.
  claim every later in 0..result.size {
    every earlier in 0..later {
      if @milliseconds.get(result[earlier]) is some(first)
          and @milliseconds.get(result[later]) is some(second) {
        first >= second
      }
    }
  }

  // Nor is one with a saved time dealt before one that has none.
  claim every later in 0..result.size {
    every earlier in 0..later {
      if not @milliseconds.has(result[later]) { not @milliseconds.has(result[earlier]) }
    }
  }

  names.sorted_by(name => @milliseconds.get(name).map(time => -time) else Int.min_value())
}

fn Timings.update(edit self, book: Logbook) {
  // Each test that was dealt has that run's time, whatever it had before and even if it failed.
  claim every history in book.histories {
    every run in history.runs { @milliseconds.get(run.name) == run.took.ms() }
  }

  // Any other test keeps its time.
  claim every name: Text {
    book.has_run(name) or @milliseconds.get(name) == (old @milliseconds).get(name)
  }

  for worker, history in book.histories {
    for position, run in history.runs {
      invariant every earlier in 0..worker {
        every done in book.histories[earlier].runs {
          @milliseconds.get(done.name) == done.took.ms()
        }
      }

      invariant every i in 0..position {
        @milliseconds.get(history.runs[i].name) == history.runs[i].took.ms()
      }

      @milliseconds[run.name] = run.took.ms()
    }
  }
}

pub fn load(file: Path) -> Timings {
  saved = io.read(file) catch io.Error { reason: :missing, .. } { return decode(file, none) }
  decode(file, saved)
}

// Adds this run's times to the file. Those of other tests stay, even if another run has just saved
// them.
pub fn record(file: Path, book: Logbook) {
  io.update(file, saved => {
    var timings = decode(file, saved)
    timings.update(book)
    concat([json.pretty(json.encode(timings)), "\n"])
  })
}

// This is strict, so that some other file that's named by mistake isn't overwritten.
fn decode(file: Path, saved: [u8]?) -> Timings {
  bytes = saved else return Timings { milliseconds: Map() }
  json.decode_strict<Timings>(bytes) catch e {
    fail error.other("{file.display()} isn't a file of test times: {e}")
  }
}

test "untimed tests go first, then the longest, and ties stay as they were listed" {
  timings = Timings { milliseconds: Map.of_pairs([("z", 0), ("slow", 90), ("a", 0), ("gone", 5)]) }
  expect timings.longest_first(["z", "new", "a", "slow", "also new"])
    == ["new", "also new", "slow", "z", "a"]
}

test "an untimed test goes before even the longest time that can be saved" {
  timings = Timings { milliseconds: Map.of_pairs([("slow", Int.max_value())]) }
  expect timings.longest_first(["slow", "new"]) == ["new", "slow"]
}
