// Watches the replays for a pass by a test that has never passed. It can be a predecessor there,
// and pass because the test that used to undo its helper's work has been dropped.

pub type Watch { pub readonly watched: Set<Text>, first_passes: Map<Text, Pass> }

// Many tests can first pass in one replay, so they share its `sequence`.
data Pass { sequence: Frozen<List<Text>>, position: Size } where position <= sequence.size

pub fn Watch.new(names: [Text]) -> Watch { Watch { watched: Set.of(names), first_passes: Map() } }

// The test has passed after the first `position` tests of `sequence`.
pub fn Watch.note_pass(edit self, name: Str, sequence: Frozen<List<Text>>, position: Size) {
  if @watched.has(name) and not @has_passed(name) {
    @first_passes[name] = Pass { sequence, position }
  }
}

pub fn Watch.has_passed(self, name: Str) -> Bool { @first_passes.has(name) }

// Returns what had run before a watched test's first pass.
pub fn Watch.first_pass(self, name: Str) -> List<Text>? {
  pass = try @first_passes.get(name)
  copy pass.sequence[..pass.position]
}

test "just the first pass of a watched test is kept" {
  var watch = Watch.new(["c", "d"])
  watch.note_pass("b", Frozen.of(["a", "b", "c"]), 1)
  watch.note_pass("c", Frozen.of(["a", "b", "c"]), 2)
  watch.note_pass("c", Frozen.of(["b", "c"]), 1)
  expect watch.first_pass("c") == ["a", "b"]
  expect watch.first_pass("b") is none and watch.first_pass("d") is none
}
