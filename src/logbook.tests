fn history(names: [Text]) -> History {
  History { runs: names.map(name => Run { name, outcome: :passed, took: 1s }) }
}

test "a test's predecessors are the earlier tests of its own worker" {
  book = Logbook.new([history(["c", "a", "d", "b"]), history(["e", "f"])])
  expect book.predecessors("d") == ["c", "a"] and book.predecessors("f") == ["e"]
  expect book.predecessors("e").is_empty()
  expect book.run_of("f").name == "f"
}
