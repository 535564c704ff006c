// A worker for the simulated machine. Each test's name says what it does, as steps that are joined
// by "+". For example, "set:x" spoils "hates:x+say:oops". Any other word is just a label.
import exec
import io
import net
import sockets
import streams
import tasks
import server/scenarios
import ./worker { Pipes, Recipe }

pub fn descriptor(number: Setting) -> net.Conn? {
  :ok(conn) = Exec.inherited(number) else return none
  conn
}

fn number(digits: Str) -> Int { digits.to_int() else panic("the step needs a number") }

// `results` has a P or an F for each run of the test, on any worker, and its last letter repeats.
fn passes_this_time(name: Str, results: Str) -> Bool {
  tally = (io.read_text("./{name}") catch io.Error { reason: :missing, .. } { "" }) catch e {
    panic("{e}")
  }

  io.save("./{name}", tally + "I") catch e { panic("{e}") }
  results[min(tally.size, results.size - 1)] == 'P'
}

fn hang_until_term(cleanup: Duration) {
  sockets.receive_signals([:term], signals => {
    _ = signals.next()
    Console.print("got SIGTERM")
    _ = tasks.sleep(cleanup)
    Console.print("cleaned up")
  })
}

// Something of the machine's, such as a port, that a worker can keep hold of until it exits.
pub shared port Lock = Holders { hold, release, is_held }

pub type Holders { workers: Set<Size> = Set() }

pub fn Holders.new() -> Holders { Holders {} }

fn Holders.hold(edit self, worker: Size) { @workers.add(worker) }

fn Holders.release(edit self, worker: Size) { @workers.swap_remove(worker) }

fn Holders.is_held(self) -> Bool { not @workers.is_empty() }

// What the workers saw for themselves, to hold the runner's account against.
pub shared port Witness = Sightings { arrive, note, leave, hands, most_at_once }

pub type Sightings { seen: List<Hand> = [], running: Int = 0, peak: Int = 0 }

pub fn Sightings.new() -> Sightings { Sightings {} }

// What one worker saw.
pub data Hand {
  names: List<Text> = [],         // the tests that it was given
  passed_names: List<Text> = [],  // those of them that passed
  has_last_passed: Bool = false,  // whether the last of them did
  company: Int,                   // how many other workers were running when it started
  is_after_dealing: Bool,         // whether it's for a sweep, a retry or a replay
  start: Start,
}

// How a worker's start goes.
pub table Start | delay: Duration | gets_ready: Bool {
  quick         | 0s              | true
  slow          | 20s             | true
  dies          | 0s              | false
  dies_late     | 20s             | false
  hangs         | 1h              | false
}

// Returns a number for the new worker, and how it's to start.
fn Sightings.arrive(edit self, is_after_dealing: Bool, starts: [Start]) -> (Size, Start) {
  start = starts.get(@seen.size) else :quick
  @seen.push(Hand { company: @running, is_after_dealing, start })
  @running += 1
  @peak = max(@peak, @running)
  (@seen.size - 1, start)
}

fn Sightings.note(edit self, worker: Size, names: [Text], passed: Bool) {
  @seen[worker] = Hand { ..@seen[worker], names, has_last_passed: passed }
  if passed { @seen[worker].passed_names.extend(names.last_items(1)) }
}

// A worker that's killed by a signal never gets to call this.
fn Sightings.leave(edit self) { @running -= 1 }

// These are in the order that the workers started.
fn Sightings.hands(self) -> List<Hand> { @seen }

fn Sightings.most_at_once(self) -> Int { @peak }

// `starts` says how the first workers start, and any others are quick.
pub fn work(starts: [Start] = []) -> u8 {
  // The times are saved as soon as the dealing is over, so this needs a fresh folder.
  is_after_dealing = io.exists(".spoiled-times.json") catch _ { return 1 }
  (worker, start) = Witness.arrive(is_after_dealing, starts)
  if start.delay > 0s { _ = tasks.sleep(start.delay) }
  if not start.gets_ready { Console.print("worker {worker} won't start") }
  exit_code = if start.gets_ready { serve(worker) } else { 7 }
  Lock.release(worker)
  Witness.leave()
  exit_code
}

fn serve(worker: Size) -> u8 {
  requests = descriptor("3") else return 1
  replies = descriptor("4") else return 1
  var lines = streams.LineReader.new(1000), marks = Set<Text>(), used_tokens = List<Text>()
  var names = List<Text>(), lingers = false
  _ = Net.write(replies, "ready\n")
  while (requests.next_line(edit lines) catch _ { return 1 }) {
    line = lines.line().utf8_lossy()
    (token, some(name)) = line.cut(' ') else panic("a request has a token and a name")
    names.push(name)
    Witness.note(worker, names, passed: false)
    var passes = true
    for step in name.split('+') {
      match step.cut(':') {
        ("fail", none) => passes = false
        ("set", some(mark)) => marks.add(mark)
        ("hates", some(hated)) => if hated.split(',').all(mark => marks.has(mark)) {
          passes = false
        }
        ("needs", some(needed)) => if not needed.split(',').all(mark => marks.has(mark)) {
          passes = false
        }
        ("runs", some(results)) => if not passes_this_time(name, results) { passes = false }
        ("unset", some(mark)) => marks.swap_remove(mark)
        ("locks", none) => Lock.hold(worker)
        ("hates_lock", none) => if Lock.is_held() { passes = false }
        ("dies_of", some(mark)) => if marks.has(mark) { return 9 }
        ("lives", some(results)) => if not passes_this_time("{name}.lives", results) { return 9 }
        ("sleep", some(seconds)) => _ = tasks.sleep(1s * number(seconds))
        ("exit", some(code)) => return u8(number(code))
        ("say", some(words)) => Console.print(words)
        ("forge", some(answer)) => {
          Console.print("{answer} {token}")
          _ = Net.write(replies, "{answer}\n{answer} {name}\n{answer} ")
        }
        ("late", some(answer)) => for used in used_tokens {
          _ = Net.write(replies, "{answer} {used}\n")
        }
        ("hangs", some(cleanup_ms)) => {
          hang_until_term(Duration.from_ms(number(cleanup_ms)))
          return 0
        }
        ("lingers", none) => lingers = true
        ("pad", some(size)) => Console.print("x".repeat(number(size) - 1))
        ("say_token", none) => Console.print(token)
        else => {}
      }
    }

    Witness.note(worker, names, passed: passes)
    used_tokens.push(token)
    _ = Stdout.flush()
    _ = Net.write(replies, if passes { "pass {token}\n" } else { "fail {token}\n" })
  }

  if lingers { hang_until_term(1h) }
  0
}

pub fn recipe() -> Recipe { Recipe { program: "worker", arguments: [], time_limit: 1m } }

// Runs `body` as a process on the simulated machine, where it can start workers.
pub fn in_process(body: concurrent fn()) { with_worker(() => work(), body) }

// The same, with `program` as the worker.
pub fn with_worker(program: concurrent fn() -> u8, body: concurrent fn()) {
  scenarios.run(
    () => {
      body()
      0
    },
    autostart: false,
    other_programs: _ => program(),
    () => { expect scenarios.run_command("worker").exit_code == 0 },
  )
}

// The simulated machine can hand a child a socket but not a pipe, so this stands one in for the
// other. The scripts in test/ use real pipes.
pub data SocketsForPipes {}

pub SocketsForPipes is Pipes {
  fn open(self) -> Exec.pipe {
    :ok(reader, writer) = Sockets.pair() else return :failed(:other)
    :ok(reader, writer)
  }
}
