// How each version of make, or a user, says that a build is parallel.
table Parallel | words: Str                                 | has_jobserver: Bool {
  pipe         | "-j2 --jobserver-auth=3,4"                 | true
  fifo         | "-j16 --jobserver-auth=fifo:/tmp/GMfifo12" | true
  older        | "--jobserver-fds=3,4 -j"                   | true
  unlimited    | "-j"                                       | false
  spaced       | "-j 4"                                     | false
}

// Pieces of a value that could be mistaken for something else.
table Piece | text: Str {
  space     | " "
  backslash | "\\"
  jobs      | "-j2"
  jobserver | "--jobserver-auth=3,4"
  dashes    | "--"
  letter    | "é"
}

// Writes a word for each value, with a space before it, and escapes the value as make does.
fn written(prefix: Str, values: [List<Piece>]) -> Text {
  values
    .map(pieces => {
      value = pieces.map(piece => piece.text).join("")
      " {prefix}{value.replace("\\", "\\\\").replace(" ", "\\ ")}"
    })
    .join("")
}

test "a worker gets the flags of the same build without its jobs" (
  parallel: Parallel,
  folders: List<List<Piece>>,
  lines: List<List<Piece>>,
  values: List<List<Piece>>,
  has_letters: Bool,
  is_in_recipe: Bool,
) {
  first = (if has_letters { "ik" } else { "" }) + written("-I", folders)
  rest = written("--eval=", lines)
    + if values.is_empty() { "" } else { " --" + written("X=", values) }
  serial = first + rest
  flags = "{first} {parallel.words}{rest}"
  expect for_worker(serial, is_in_recipe) == serial
  expect for_worker(flags, is_in_recipe)
    == if is_in_recipe or parallel.has_jobserver { serial } else { flags }
}

test "no byte is lost as the flags are split" (flags: Text) {
  expect split_words(flags).join(" ") == flags
}

expect for_worker("-j2 --jobserver-auth=3,4", true) == ""
expect for_worker("-k -j2 -l3 --jobserver-auth=3,4", true) == "-k -l3"
