// Words the report. Each test has one line that begins with its verdict, and all that's said about
// it below that is indented, so that nothing a test printed can pass for such a line.
import printf
import ./outcome { Failure }
import ./verdict { Finding, Verdict }

// The report's sections, in order. Those that need attention come last, where they stay on screen.
type Section = passed | broken | erratic | spoiled | dependent | unjudged

fn section_of(conclusion: Verdict) -> Section {
  match conclusion {
    :passed => :passed
    :broken(_) => :broken
    :erratic(_, _) => :erratic
    :spoiled(_) => :spoiled
    :dependent(_) => :dependent
    :unjudged(_) => :unjudged
  }
}

// Whether a reader would take this line to give a verdict, or to name a culprit or a helper.
spec fn is_statement(line: Str) -> Bool {
  line.get(0) is some('a'..='z') or line.starts_with("    by ") or line.starts_with("    needs ")
}

// Any other line is a remark, as long as it doesn't break into several.
spec fn is_remark(line: Str) -> Bool { not is_statement(line) and not line.has('\n') }

// What the report has to state about a test: its verdict, and then its culprits or helpers in
// order.
spec fn statements(finding: Finding) -> [Text] {
  match finding.verdict {
    :passed => ["passed {finding.name}"]
    :broken(_) => ["broken {finding.name}"]
    :erratic(_, _) => ["erratic {finding.name}"]
    :spoiled(blame) => ["spoiled {finding.name}"] + blame.culprits.map(name => "    by {name}")
    :dependent(need) => ["dependent {finding.name}"] + need.helpers.map(name => "    needs {name}")
    :unjudged(_) => ["unjudged {finding.name}"]
  }
}

// This gives the order again, and doesn't take it from `Section`, so that a slip there is caught.
spec fn in_report_order(findings: [Finding]) -> [Finding] {
  // No test is left out, and none comes twice.
  claim is_permutation(result, findings)

  members(findings, :passed)
    + members(findings, :broken)
    + members(findings, :erratic)
    + members(findings, :spoiled)
    + members(findings, :dependent)
    + members(findings, :unjudged)
}

spec fn members(findings: [Finding], section: Section) -> [Finding] {
  findings.filter(finding => section_of(finding.verdict) == section)
}

spec fn all_statements(findings: [Finding]) -> [Text] {
  findings.flat_map(finding => statements(finding))
}

spec fn without_remarks(lines: [Text]) -> [Text] { lines.filter(line => not is_remark(line)) }

pub fn render(findings: [Finding]) -> Text {
  claim result == report_lines(findings).flat_map(line => "{line}\n".bytes)

  lines = report_lines(findings)
  var text = ""
  for index, line in lines {
    invariant text == lines[..index].flat_map(done => "{done}\n".bytes)

    text.add("{line}\n")
  }

  text
}

fn report_lines(findings: [Finding]) -> List<Text> {
  // Apart from remarks, the report has just each test's statements, whatever the tests printed.
  claim without_remarks(result) == all_statements(in_report_order(findings))

  var lines = List<Text>()
  for index, section in Section.all {
    invariant without_remarks(lines)
      == all_statements(Section.all[..index].flat_map(done => members(findings, done)))

    lines.append(section_lines(findings, section))
  }

  lines.push(summary(findings))
  lines
}

fn section_lines(findings: [Finding], section: Section) -> List<Text> {
  claim without_remarks(result) == all_statements(members(findings, section))

  var lines = List<Text>()
  for index, finding in findings {
    invariant without_remarks(lines) == all_statements(members(findings[..index], section))

    if section_of(finding.verdict) == section { lines.append(entry(finding)) }
  }

  if not lines.is_empty() { lines.push("") }
  lines
}

fn summary(findings: [Finding]) -> Text {
  claim is_remark(result)

  totals = Section.all.filter_map(section => {
    count = findings.count(finding => section_of(finding.verdict) == section)
    if section is :dependent | :unjudged and count == 0 { return none }
    "{count.with_commas()} {section.name}"
  })

  "{findings.size.with_noun("test", "tests")}: {totals.join(", ")}"
}

fn entry(finding: Finding) -> List<Text> {
  claim without_remarks(result) == statements(finding)

  var lines: List<Text> = ["{section_of(finding.verdict).name} {finding.name}"]
  if finding.verdict is :spoiled(blame) {
    lines.append(blame.culprits.map(name => "    by {name}"))
  }

  if finding.verdict is :dependent(need) {
    lines.append(need.helpers.map(name => "    needs {name}"))
  }

  prove lines == statements(finding)
  prove every line in lines { is_statement(line) }
  lines + remarks(finding.verdict)
}

fn remarks(conclusion: Verdict) -> List<Text> {
  claim every line in result { is_remark(line) }

  match conclusion {
    :passed => []
    :broken(failure) => ["    It fails alone too."] + describe(failure)
    :erratic(failure, doubt) => ["    {doubt.explanation}"] + describe(failure)
    :spoiled(blame) => describe(blame.failure)
    :dependent(need) => ["    It fails alone."] + describe(need.failure)
    :unjudged(:never_dealt) => ["    It was never run, because no worker could be started."]
    :unjudged(:missed_sweep) => [
      "    It passed, and no worker could be started to finish the hunt.",
    ]
    :unjudged(:failed(failure, :failed_start(_))) =>
      ["    It failed, and no worker could be started to find out why."] + describe(failure)
    :unjudged(:failed(failure, :out_of_time)) =>
      ["    It failed, and the time for judging ran out."] + describe(failure)
  }
}

fn describe(failure: Failure) -> List<Text> {
  claim every line in result { is_remark(line) }

  ["    The worker {failure.cause.describe()}."] + quote(failure.output)
}

// Sets off the lines that a worker printed.
pub fn quote(output: Str) -> List<Text> {
  // None has an ASCII control character, which could end it or move the cursor.
  claim every line in result {
    line.starts_with("    | ") and every byte in line.bytes { byte >= ' ' and byte != 127 }
  }

  output.lines().map(line => "    | {printf.replace_control_chars(line.replace("\t", "    "))}")
}

expect quote("").is_empty()
expect quote("passed a\n\tb\rpassed c") == ["    | passed a", "    |     b\u{fffd}passed c"]
