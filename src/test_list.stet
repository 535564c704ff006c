// Reads the list of tests to run.

pub data BadName { line_number: Int }

BadName is Shown {
  fn text(self) -> LogLine {
    "the test name on line {@line_number} has a control character"
  }
}

// Returns the name on each line that isn't blank. A name that's listed twice is one test.
pub fn parse(text: Str) -> List<Text> {
  claim if succeeds {
    every name in result { result.count(other => other == name) == 1 }
  }

  // No listed test is dropped, and none is made up.
  claim if succeeds {
    every line in text.lines() { line.trim().is_empty() or result.has(line.trim()) }
  }

  claim if succeeds {
    every name in result {
      not name.is_empty() and any line in text.lines() { line.trim() == name }
    }
  }

  // A name takes just one line in a request, and in the report.
  claim if succeeds {
    every name in result { not name.has('\n') }
  }

  var names = Set<Text>()
  for index, line in text.lines() {
    invariant every earlier in 0..index {
      text.lines()[earlier].trim().is_empty() or names.has(text.lines()[earlier].trim())
    }

    invariant every kept in names {
      not kept.is_empty() and any earlier in 0..index { text.lines()[earlier].trim() == kept }
    }

    name = line.trim()
    if name.is_empty() { continue }

    // A worker might take a control character for the end of the name, and run another test.
    if name.char_list().any(c => c.is_unsafe_to_print()) { fail BadName { line_number: index + 1 } }
    names.add(name)
  }

  names.keys()
}

expect parse("b\na\n") == ["b", "a"]
expect parse("\n  adds two numbers \r\n\nlast") == ["adds two numbers", "last"]
expect parse("a\nb\na\n a\n") == ["a", "b"]
expect parse("").is_empty()
expect parse("a\n\nb\rc\n") fails BadName { line_number: 3 }
