// Picks parts out of a printed report, for the tests that run main.

// Returns the line that gives each test's verdict.
pub fn verdict_lines(printed: Str) -> List<Text> {
  printed.lines().filter(line => line.get(0) is some('a'..='z')).map(line => copy line)
}

// Returns the test's line, which has to be its only one, and the lines under it.
pub fn entry_of(name: Str, printed: Str) -> List<Text> {
  lines = printed.lines()
  [heading] = lines.filter(line => line.cut(' ').1 == name) else panic("{name} needs one line")
  start = lines.find(heading) else panic("it's one of the lines")
  under = lines[start + 1..]
  size = under.find_where(line => not line.starts_with(" ")) else under.size
  lines[start..=start + size].map(line => copy line)
}

pub fn verdict_of(name: Str, printed: Str) -> Text { entry_of(name, printed)[0].cut(' ').0 }

pub fn culprits_of(name: Str, printed: Str) -> List<Text> {
  expect verdict_of(name, printed) == "spoiled"
  after_prefix("    by ", entry_of(name, printed).join("\n"))
}

pub fn helpers_of(name: Str, printed: Str) -> List<Text> {
  expect verdict_of(name, printed) == "dependent"
  after_prefix("    needs ", entry_of(name, printed).join("\n"))
}

pub fn all_culprits(printed: Str) -> List<Text> { after_prefix("    by ", printed) }

pub fn all_quotes(printed: Str) -> List<Text> { after_prefix("    | ", printed) }

// Returns the rest of each line that begins with `prefix`.
fn after_prefix(prefix: Str, printed: Str) -> List<Text> {
  printed.lines().filter_map(line => copy try line.strip_prefix(prefix))
}
