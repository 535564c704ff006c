// One worker process, and the pipes to it. This is the only module that runs programs.
import codec
import exec
import net
import system
import tasks
import ./outcome { Cause, Failure, Outcome }
import ./outer_build
import ./protocol { Answer, Request }

// How much is kept from the end of what a test prints.
const kept_output_bytes = 2000

// How much is kept of a read that had no reply in it. It's longer than any reply, so one that's
// split between two reads is still found.
const kept_reply_bytes = 100

const chunk_bytes = 1 << 16

// The most that Linux lets an ordinary user's pipe hold.
const max_pipe_bytes = 1 << 20

// How long a worker has to exit after its last test, and then again after SIGTERM.
const grace = 2s

// How to start a worker. `time_limit` applies to starting up, and then to each test.
pub data Recipe {
  program: Setting,
  arguments: List<Text>,
  time_limit: Duration,
  deadline: MonotonicTime? = none,  // when a worker is stopped, whatever it's doing
}

// Why a worker didn't get ready. That's no test's failure.
pub type FailedStart = cannot_start(LogLine) | never_ready(Failure)

pub FailedStart is Shown {
  fn text(self) -> LogLine {
    match self {
      :cannot_start(reason) => "can't start a worker: {reason}"
      :never_ready(failure) =>
        "a worker {system.unquoted_line(failure.cause.describe())} before it said that it was ready"
    }
  }
}

// The deadline has come, and any worker has been stopped. That's no test's failure, and no failed
// start.
pub data OutOfTime {}

// This ends the whole run.
pub data Canceled {}

pub Canceled is Shown {
  fn text(self) -> LogLine { "the run was canceled" }
}

// This is a port so that tests can stand something else in for a pipe.
pub port Pipes {
  open() -> Exec.pipe
}

default Pipes = SystemPipes {}

data SystemPipes {}

SystemPipes is Pipes {
  fn open(self) -> Exec.pipe { Exec.pipe() }
}

// Dropping a Worker kills its process, and all that it started.
pub type Worker {
  child: exec.Child,
  requests: net.Conn,
  replies: net.Conn,
  output: net.ConnId,
  time_limit: Duration,
  pub readonly deadline: MonotonicTime?,
}

// Starts a new process, and waits until it says that it's ready. Waiting keeps its start-up out of
// the first test's time, and keeps a worker that can't start from failing every test.
pub fn Worker.start(recipe: Recipe) -> Worker {
  claim if succeeds {
    exec.start.calls.size == 1 and exec.start returned :started(_)
  }

  // No process is started once the clock has reached the deadline.
  claim before exec.start(_, _) {
    if recipe.deadline is some(deadline) { last Clock.monotonic returned now and now < deadline }
  }

  // Only a worker that has a deadline can miss it.
  claim if succeeds { result.deadline == recipe.deadline }
  claim if fails OutOfTime(_) { recipe.deadline is not none }

  if recipe.deadline is some(deadline) and Clock.monotonic() >= deadline { fail OutOfTime {} }
  worker = spawn(recipe)
  if worker.observe(() => worker.wait_until_ready()) is :failed(failure) {
    fail FailedStart.never_ready(failure)
  }

  worker
}

// Runs one test. Don't run another after an outcome that `ended_worker`.
pub fn Worker.run(self, name: Str) -> Outcome {
  // There's one request, for this test, and its token is 16 random bytes that were just drawn.
  claim if succeeds { Request.new.calls.size == 1 }
  claim before Request.new(token, requested) {
    requested == name and last Random.bytes(16) returned drawn and token == codec.hex(drawn)
  }

  // It's sent just once, and nothing else is.
  claim Net.write.calls.size <= 1
  claim before Net.write(_, sent) {
    any Request.new returned request { sent == request.line }
  }

  // A test passes, or is said to have reported a failure, only by an answer to that request.
  claim if succeeds and result is :passed { was_answered(:passed) }
  claim if succeeds and result is :failed(failure) and failure.cause is :reported {
    was_answered(:failed)
  }

  claim if fails OutOfTime(_) { @deadline is not none }

  request = Request.new(codec.hex(Random.bytes(16)), name)
  @observe(() => @ask(request))
}

spec fn was_answered(answer: Answer) -> Bool {
  any Request.find_answer(request, _) returned found {
    found == answer and Request.new returned request
  }
}

// Closes the requests, which asks the worker to exit, and stops it if it doesn't.
pub fn Worker.finish(take self) {
  Net.close(@requests)
  patience = time_allowed(grace, @deadline)
  _ = tasks.race(
    () => @collect_output(),
    () => {
      if tasks.limit_waits(patience, () => exec.wait_for_end(@child)) is :timed_out { @stop() }
    },
  )
}

fn spawn(recipe: Recipe) -> Worker {
  // The child's ends are closed here as this returns, so that its exit shows as the end of a pipe.
  (child_requests, requests) = open_pipe()
  (replies, child_replies) = open_pipe()
  options = exec.Start {
    input: :discard,
    output: :pipe,
    error: :same_as_output,
    extra_fds: [child_requests.id(), child_replies.id()],
    env: outer_build.worker_variables(),
    // A process that a test leaves behind ends with its worker, so it can't spoil a fresh one.
    group: :tree(0s),
    // That's routine here. With the default, `:at_once`, the runtime warns of it on standard error.
    ends_group: :after(0s),
  }

  child = match exec.start(exec.any_program(recipe.program, recipe.arguments), options) {
    :started(started) => started
    :not_runnable => fail FailedStart.cannot_start("{recipe.program}: it isn't a program")
    :failed(reason) => fail FailedStart.cannot_start("{recipe.program}: {reason}")
  }

  output = Exec.stream(child, :output) else panic("the output is a pipe")
  Worker {
    child,
    requests,
    replies,
    output,
    time_limit: recipe.time_limit,
    deadline: recipe.deadline,
  }
}

// Returns the read end and the write end.
fn open_pipe() -> (net.Conn, net.Conn) {
  match Pipes.open() {
    :ok(reader, writer) => (reader, writer)
    :failed(reason) => fail FailedStart.cannot_start("no pipe: {reason}")
  }
}

// How much of a wait of `limit`, starting now, comes before the `deadline`.
fn time_allowed(limit: Duration, deadline: MonotonicTime?) -> Duration {
  end = deadline else return limit
  min(limit, end - Clock.monotonic())
}

// Runs `exchange` under the time limit and the deadline, and meanwhile reads what the worker
// prints, so that it never blocks on a full pipe. `exchange` returns none if all went well.
fn Worker.observe(self, exchange: concurrent fn() -> Cause?) -> Outcome {
  patience = time_allowed(@time_limit, @deadline)
  (printed, problem) = tasks.race(
    () => @collect_output(),
    () => {
      cause = tasks.limit_waits(patience, exchange)
      if cause == :timed_out { @stop() }
      cause
    },
  )

  // A cancel ends waits as the time limit does, and mustn't be held against the test.
  if tasks.is_canceled() { fail Canceled {} }

  // Nor must the deadline, if that kept the test from having all of its own time.
  if problem == :timed_out and patience < @time_limit { fail OutOfTime {} }
  :failed(Failure { cause: problem else return :passed, output: printed.utf8_lossy() })
}

fn Worker.wait_until_ready(self) -> Cause? {
  var heard: List<u8> = ['\n']  // The first thing that it says begins a line.
  while @listen(edit heard) {
    if protocol.says_ready(heard) { return none }
  }

  @wait_for_end()
}

fn Worker.ask(self, request: Request) -> Cause? {
  // The answer is never read from what the worker prints.
  claim before Net.read(source, _, _) { source.id() == @replies.id() }

  if Net.write(@requests, request.line) is not :sent { return @wait_for_end() }
  var heard = List<u8>()
  while @listen(edit heard) {
    match request.find_answer(heard) {
      some(:passed) => return none
      some(:failed) => return :reported
      none => {}
    }
  }

  @wait_for_end()
}

// Adds the next read of the replies to the end of the last. Returns false if no more will come.
fn Worker.listen(self, edit heard: List<u8>) -> Bool {
  keep_last(edit heard, kept_reply_bytes)
  Net.read(@replies, edit heard, chunk_bytes) is :ok(_)
}

// Finds out why the worker has gone silent.
fn Worker.wait_for_end(self) -> Cause {
  match exec.wait_for_end(@child) {
    :exited(code) => :exited(code)
    :killed(signal) => :killed(signal)
    :timed_out => :timed_out
    :gone => panic("a worker that has ended isn't given another test")
  }
}

fn Worker.stop(self) { _ = exec.stop(@child, :term, grace) }

// Reads what the worker prints until this is canceled, and returns the end of it.
fn Worker.collect_output(self) -> List<u8> {
  var printed = List<u8>()
  while Net.read(@output, edit printed, chunk_bytes) is :ok(_) {
    keep_last(edit printed, kept_output_bytes)
  }

  // A test may close its output and go on, so that mustn't end the race.
  _ = tasks.sleep(forever)

  // What was printed just before the reply may still be in the pipe. A background process could
  // keep refilling that, so this takes no more than it can hold.
  while printed.size < max_pipe_bytes {
    if Net.read_some(@output, edit printed, chunk_bytes) is :ok(0) | :closed | :broken { break }
  }

  keep_last(edit printed, kept_output_bytes)
  printed
}

fn keep_last(edit bytes: List<u8>, count: Size) {
  claim bytes == (old bytes)[max(old bytes.size - count, 0)..]

  if bytes.size > count { bytes.remove_range(0, bytes.size - count) }
}
