// Gives each test its verdict, by trying the ones that failed again on fresh workers.
import tasks
import ./dealer { Jobs }
import ./logbook { Logbook }
import ./outcome { Failure }
import ./experiment { replay }
import ./verdict { Finding, Verdict }
import ./worker { Recipe }

// How many times in a row an experiment has to come out the same way to be believed.
pub type Repeats = Int where it >= 1, "has to be at least 1"

pub data Judge { recipe: Recipe, repeats: Repeats }

pub fn Judge.judge_all(self, book: Logbook, names: [Text], jobs: Jobs) -> List<Finding> {
  // Each test gets exactly one verdict.
  claim if succeeds {
    result.size == names.size and every index, name in names { result[index].name == name }
  }

  verdicts = tasks.map(names, max_tasks: jobs, name => @judge(book, name))
  List.filled_by(names.size, index => Finding { name: names[index], verdict: verdicts[index] })
}

fn Judge.judge(self, book: Logbook, name: Str) -> Verdict {
  // No retry turns a failure into a pass.
  claim if succeeds {
    (result is :passed) == (book.run_of(name).outcome is :passed)
  }

  match book.run_of(name).outcome {
    :passed => :passed
    :failed(failure) => @diagnose(name, failure)
  }
}

fn Judge.diagnose(self, victim: Str, failure: Failure) -> Verdict {
  claim if succeeds { result is not :passed }

  // A broken test has failed alone, and never passed.
  claim if succeeds and result is :broken(_) {
    replay.calls.size == @repeats and every replay(_, earlier, name) returned outcome {
      earlier.is_empty() and name == victim and outcome is some(:failed(_))
    }
  }

  passes = @passes_alone(victim)
  for _ in 1..@repeats {
    if @passes_alone(victim) != passes { return :erratic(failure, :mixed_alone) }
  }

  if not passes { return :broken(failure) }
  :erratic(failure, :not_reproduced)
}

fn Judge.passes_alone(self, victim: Str) -> Bool { replay(@recipe, [], victim) is some(:passed) }
