// spoiled [OPTIONS]
import cli
import error
import io
import ./test_list

// Lists the tests that would be run.
data Options {
  tests: cli.File?,  // the tests' names, one on each line (default: standard input)
}

Options is cli.Cli { tests as "-t --tests FILE" }

fn read_names(file: Path?) -> List<Text> {
  bytes = io.reader_or_stdin(file).read_all()
  names = test_list.parse(bytes.utf8() else fail error.other("the list of tests isn't UTF-8"))

  // An empty list usually means that whatever was to print it has failed.
  if names.is_empty() { fail error.other("the list of tests is empty") }
  names
}

fn run(options: Options) -> u8 {
  for name in read_names(options.tests?.path()) { Console.print(name) }
  0
}

fn main() -> u8 {
  options = cli.read<Options>("spoiled") catch e { return cli.report(e) }
  run(options) catch e { io.report(2, "spoiled: {e}") }
}
