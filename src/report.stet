// Words the report. Each test has one line that begins with its verdict, and all that's said about
// it below that is indented, so that nothing a test printed can pass for such a line.
import printf
import ./outcome { Failure }
import ./verdict { Finding, Verdict }

// The report's sections, in order. Those that need attention come last, where they stay on screen.
type Section = passed | broken | erratic | spoiled

fn section_of(conclusion: Verdict) -> Section {
  match conclusion {
    :passed => :passed
    :broken(_) => :broken
    :erratic(_, _) => :erratic
    :spoiled(_) => :spoiled
  }
}

pub fn render(findings: [Finding]) -> Text {
  var text = "", totals = List<Text>()
  for section in Section.all {
    members = findings.filter(finding => section_of(finding.verdict) == section)
    for finding in members {
      text.add("{section.name} {finding.name}\n{details(finding.verdict)}")
    }

    if not members.is_empty() { text.add("\n") }
    totals.push("{members.size.with_commas()} {section.name}")
  }

  text + "{findings.size.with_noun("test", "tests")}: {totals.join(", ")}\n"
}

fn details(conclusion: Verdict) -> Text {
  match conclusion {
    :passed => ""
    :broken(failure) => "    It fails alone too.\n{describe(failure)}"
    :erratic(failure, doubt) => "    {doubt.explanation}\n{describe(failure)}"
    :spoiled(blame) => {
      culprits = blame.culprits.map(name => "    by {name}\n").join("")
      "{culprits}{describe(blame.failure)}"
    }
  }
}

fn describe(failure: Failure) -> Text {
  "    The worker {failure.cause.describe()}.\n{quote(failure.output)}"
}

// Sets off what a worker printed, with no control characters that could move the cursor.
pub fn quote(output: Str) -> Text {
  output.lines()
    .map(line => "    | {printf.replace_control_chars(line.replace("\t", "    "))}\n")
    .join("")
}

expect quote("") == ""
expect quote("passed a\n\tb\rpassed c") == "    | passed a\n    |     b\u{fffd}passed c\n"
