// How long each test took last time, so that the longest can be dealt first.
import error
import io
import json { Json }
import ./logbook { Logbook }

type Milliseconds = Int where it >= 0

pub data Timings { milliseconds: Map<Text, Milliseconds> }

pub Timings is Json { is_saved = true }

// A test that has never been timed may be the longest of all, so it goes first.
pub fn Timings.longest_first(self, names: [Text]) -> List<Text> {
  claim is_permutation(result, names)

  // No test is dealt before one that's known to take longer.
  claim every later in 0..result.size {
    every earlier in 0..later {
      if @milliseconds.get(result[earlier]) is some(first)
          and @milliseconds.get(result[later]) is some(second) {
        first >= second
      }
    }
  }

  names.sorted_by(name => -(@milliseconds.get(name) else Int.max_value()))
}

pub fn load(file: Path) -> Timings {
  saved = io.read(file) catch io.Error { reason: :missing, .. } { return decode(file, none) }
  decode(file, saved)
}

// Adds this run's times to the file. Those of other tests stay, even if another run has just saved
// them.
pub fn record(file: Path, book: Logbook) {
  io.update(file, saved => {
    var timings = decode(file, saved)
    for history in book.histories {
      for run in history.runs { timings.milliseconds[run.name] = run.took.ms() }
    }

    concat([json.pretty(json.encode(timings)), "\n"])
  })
}

// This is strict, so that some other file that's named by mistake isn't overwritten.
fn decode(file: Path, saved: [u8]?) -> Timings {
  bytes = saved else return Timings { milliseconds: Map() }
  json.decode_strict<Timings>(bytes) catch e {
    fail error.other("{file.display()} isn't a file of test times: {e}")
  }
}

test "untimed tests go first, then the longest, and ties stay as they were listed" {
  timings = Timings { milliseconds: Map.of_pairs([("z", 0), ("slow", 90), ("a", 0), ("gone", 5)]) }
  expect timings.longest_first(["z", "new", "a", "slow", "also new"])
    == ["new", "also new", "slow", "z", "a"]
}
