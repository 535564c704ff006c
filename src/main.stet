// spoiled [OPTIONS] WORKER [ARGUMENT...]
import cli
import error
import io
import ./test_list
import ./worker { Recipe, Worker }

// Runs each test on a worker.
data Options {
  tests: cli.File?,       // the tests' names, one on each line (default: standard input)
  timeout: Timeout = 1m,  // the time limit for each test, and for a worker to get ready
  worker: cli.Setting,    // the program that runs the tests
  arguments: cli.Rest,    // its arguments
}

type Timeout = Duration where it > 0s, "has to be more than 0s"

Options is cli.Cli {
  tests as "-t --tests FILE"
  timeout as "--timeout DURATION"
  worker as "WORKER"
  arguments as "ARGUMENT"
}

fn read_names(file: Path?) -> List<Text> {
  bytes = io.reader_or_stdin(file).read_all()
  names = test_list.parse(bytes.utf8() else fail error.other("the list of tests isn't UTF-8"))

  // An empty list usually means that whatever was to print it has failed.
  if names.is_empty() { fail error.other("the list of tests is empty") }
  names
}

fn run(options: Options) -> u8 {
  recipe = Recipe {
    program: options.worker.setting(),
    arguments: options.arguments.texts(),
    time_limit: options.timeout,
  }

  for name in read_names(options.tests?.path()) {
    fresh = Worker.start(recipe)
    match fresh.run(name) {
      :passed => Console.print("passed {name}")
      :failed(failure) => Console.print("failed {name}: {failure.cause.describe()}")
    }

    fresh.finish()
  }

  0
}

fn main() -> u8 {
  options = cli.read<Options>("spoiled") catch e { return cli.report(e) }
  run(options) catch e { io.report(2, "spoiled: {e}") }
}
