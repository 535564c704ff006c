// Keeps a parallel make that started the runner from reaching the tests.
//
// Make hands its options down in MAKEFLAGS and MFLAGS, as in "k -j2 --jobserver-auth=3,4 -- X=1".
// Those numbers are the descriptors of its jobserver, which a worker doesn't get. It has the
// protocol's pipes there, and a test's own make would take them for the jobserver's.
import exec

// The variables that a worker gets in place of the runner's.
pub fn worker_variables() -> List<exec.Variable> {
  is_in_recipe = Env.get("MAKELEVEL") is not none
  var variables = List<exec.Variable>()
  if Env.get("MAKEFLAGS") is some(flags) {
    variables.push(exec.Variable { name: "MAKEFLAGS", value: for_worker(flags, is_in_recipe) })
  }

  if Env.get("MFLAGS") is some(flags) {
    variables.push(exec.Variable { name: "MFLAGS", value: for_worker(flags, is_in_recipe) })
  }

  variables
}

// The number of jobs goes with the jobserver, since a test's build may only work a job at a time.
// But with no sign of an outer build, it's the user who asked for it.
fn for_worker(flags: Str, is_in_recipe: Bool) -> Text {
  words = split_words(flags)
  end = words.find("--") else words.size  // The rest are variables.
  options = words[..end]
  if not is_in_recipe and not options.any(word => names_jobserver(word)) { return flags }

  var kept = List<Text>()
  for at, word in options {
    is_count = at > 0 and options[at - 1] == "-j" and is_digits(word)
    if not (names_jobserver(word) or asks_for_jobs(word) or is_count) { kept.push(word) }
  }

  kept.extend(words[end..])
  kept.join(" ")
}

// That's --jobserver-auth, or before GNU Make 4.2, --jobserver-fds.
fn names_jobserver(word: Str) -> Bool { word.starts_with("--jobserver-") }

fn asks_for_jobs(word: Str) -> Bool {
  word == "-j" or word.strip_prefix("-j") is some(count) and is_digits(count)
}

fn is_digits(word: Str) -> Bool {
  not word.is_empty() and word.bytes.all(byte => byte.is_digit())
}

// Splits at each space that no backslash escapes. Joining the words with spaces gives `flags` back.
fn split_words(flags: Str) -> List<Text> {
  var words = List<Text>(), word = "", is_escaped = false
  for c in flags.chars {
    if c == ' ' and not is_escaped { words.push(replace(edit word, "")) } else { word.push_char(c) }
    is_escaped = c == '\\' and not is_escaped
  }

  words.push(word)
  words
}
