// spoiled [OPTIONS] WORKER [ARGUMENT...]
import cli
import cores
import error
import io
import ./dealer { Jobs }
import ./evidence { Evidence }
import ./hunt
import ./investigator { Repeats }
import ./judge { judge_all }
import ./report
import ./test_list
import ./timings
import ./verdict { Finding }
import ./worker { Canceled, FailedStart, Recipe, Worker }

// Deals tests to persistent workers, and finds which earlier tests make a later one fail.
data Options {
  tests: cli.File?,        // the tests' names, one on each line (default: standard input)
  jobs: Jobs?,             // how many workers to deal to (default: one for each CPU)
  timeout: Timeout = 1m,   // the time limit for each test, and for a worker to get ready
  repeats: Repeats = 3,    // how many times each retry has to come out the same way
  times: cli.File?,        // where to keep how long each test took (default: .spoiled-times.json)
  hunt: Bool,              // also run the tests in order and in reverse, to find lucky passes
  judge_time: JudgeTime?,  // the time limit for all retries and replays together (default: none)
  worker: cli.Setting,     // the program that runs the tests
  arguments: cli.Rest,     // its arguments
}

type Timeout = Duration where it > 0s, "has to be more than 0s"
type JudgeTime = Duration where it >= 0s, "has to be at least 0s"

Options is cli.Cli {
  tests as "-t --tests FILE"
  jobs as "-j --jobs N"
  timeout as "--timeout DURATION"
  repeats as "--repeats N"
  times as "--times FILE"
  hunt as "--hunt"
  judge_time as "--judge-time DURATION"
  worker as "WORKER"
  arguments as "ARGUMENT"
}

fn read_names(file: Path?) -> List<Text> {
  // The names are parsed from the whole of the list.
  claim if succeeds {
    any test_list.parse(text) returned names {
      names == result and any io.Reader.read_all returned bytes { bytes == text.bytes }
    }
  }

  bytes = io.reader_or_stdin(file).read_all()
  names = test_list.parse(bytes.utf8() else fail error.other("the list of tests isn't UTF-8"))

  // An empty list usually means that whatever was to print it has failed.
  if names.is_empty() { fail error.other("the list of tests is empty") }
  names
}

fn run(options: Options) -> u8 {
  // The listed tests are dealt once, in the order that the saved times give them. Only a hunt's two
  // sweeps deal them again.
  claim dealer.deal.calls.size <= if options.hunt { 3 } else { 1 }
  claim before dealer.deal(_, order, _) {
    dealer.deal called or any timings.load returned saved {
      any read_names returned names { order == saved.longest_first(names) }
    }
  }

  // All that's printed is one report, on the listed tests and on that dealing of them.
  claim never uses Stdout except [io.write_stdout]
  claim io.write_stdout.calls.size <= 1
  claim if succeeds { io.write_stdout returned _ }
  claim before io.write_stdout(printed) {
    any judge_all(_, _, evidence, names) returned judgment {
      printed == report.render(judgment.findings).bytes
        and read_names returned names
        and any dealer.deal returned dealing { dealing.book == evidence.dealt }
    }
  }

  // A hunt builds on that first dealing, so a sweep can't stand in for it.
  claim before hunt.sweep_both_ways(_, dealt, _) {
    dealer.deal.calls.size == 1 and any dealer.deal returned dealing { dealing.book == dealt }
  }

  // The verdicts take in the sweeps of the listed tests exactly if this is a hunt.
  claim before judge_all(_, _, evidence, names) {
    if options.hunt {
      any hunt.sweep_both_ways(_, _, swept) returned found { swept == names and found == evidence }
    } else {
      evidence.sweeps.is_empty() and evidence.failed_start is none
    }
  }

  // The dealing and the sweeps have no deadline. The judging has one exactly if it was asked for,
  // and that's counted from when they were over.
  claim before dealer.deal(recipe, _, _) { recipe.deadline is none }
  claim before deadline_after(allowance) {
    allowance == options.judge_time
      and dealer.deal returned _
      and (not options.hunt or hunt.sweep_both_ways returned _)
  }

  claim before judge_all(recipe, _, _, _) { deadline_after returned recipe.deadline }

  // Once a worker has got ready, only a cancel can keep that report from being written.
  claim Worker.start never returned _ or io.write_stdout called or fails Canceled(_)

  // The exit code is 0 if every test passed, 2 if any is unjudged, and otherwise 1.
  claim if succeeds {
    any judge_all returned judgment {
      result <= 2
        and (result == 0) == (every finding in judgment.findings { finding.verdict is :passed })
        and (result == 2) == (any finding in judgment.findings { finding.verdict is :unjudged(_) })
    }
  }

  recipe = Recipe {
    program: options.worker.setting(),
    arguments: options.arguments.texts(),
    time_limit: options.timeout,
  }

  names = read_names(options.tests?.path())
  jobs: Jobs = options.jobs else cores.count()
  times_file: Path = options.times?.path() else ".spoiled-times.json"
  dealing = dealer.deal(recipe, timings.load(times_file).longest_first(names), jobs)

  // The verdicts don't depend on this, so it doesn't stop a run in a folder that's read-only.
  timings.record(times_file, dealing.book) catch e {
    Log.line("spoiled: the times weren't saved: {e}")
  }

  evidence = if options.hunt {
    hunt.sweep_both_ways(recipe, dealing.book, names)
  } else {
    Evidence { dealt: dealing.book }
  }

  limited = Recipe { ..recipe, deadline: deadline_after(options.judge_time) }
  judgment = judge_all(limited, options.repeats, evidence, names)
  if (dealing.failed_start else judgment.failed_start) is some(first) { complain(first) }
  io.write_stdout(report.render(judgment.findings))
  exit_code(judgment.findings)
}

fn deadline_after(allowance: JudgeTime?) -> MonotonicTime? {
  claim if allowance is some(time) {
    last Clock.monotonic returned now and result == now + time
  } else {
    result is none
  }

  allowance.map(time => Clock.monotonic() + time)
}

fn exit_code(findings: [Finding]) -> u8 {
  if findings.any(finding => finding.verdict is :unjudged(_)) { return 2 }
  if findings.all(finding => finding.verdict is :passed) { 0 } else { 1 }
}

fn complain(failed_start: FailedStart) {
  Log.line("spoiled: {failed_start}")
  if failed_start is :never_ready(failure) {
    for line in report.quote(failure.output) { io.print_error(line) }
  }
}

fn main() -> u8 {
  options = cli.read<Options>("spoiled") catch e { return cli.report(e) }
  run(options) catch e {
    if e is FailedStart(first) { complain(first) } else { Log.line("spoiled: {e}") }
    2
  }
}
