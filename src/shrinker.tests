fn numbered(count: Size) -> List<Text> { List.filled_by(count, index => "{index}") }

test "one culprit among a thousand tests takes at most 20 replays" {
  culprit = each("0", "499", "500", "777", "999")
  var replays = 0
  found = shrink(numbered(1000), names => {
    replays += 1
    names.has(culprit)
  })

  expect found == [culprit] and replays <= 20
}

test "culprits that only do harm together are all found" (is_guilty: List<Bool>) {
  history = numbered(is_guilty.size)
  var culprits = List<Text>()
  for index, name in history {
    if is_guilty[index] { culprits.push(name) }
  }

  if culprits.is_empty() { return }
  expect shrink(history, names => culprits.all(name => names.has(name))) == culprits
}

// Bit k of `harmful` says whether the k-th subset of six tests reproduces the failure, so this
// covers tests that clean up after others, and any other way for them to interact.
test "however tests interact, the result reproduces and has none to spare" (harmful: u64) {
  found = shrink(numbered(6), names => is_harmful(harmful, names))
  expect is_harmful(harmful, found)
  for spare in found {
    expect not is_harmful(harmful, found.filter(name => name != spare))
  }
}

fn is_harmful(harmful: u64, names: [Text]) -> Bool {
  subset = names.sum(name => 1 << (name.to_int() else panic("the names are numbers")))
  subset == 63 or (subset != 0 and ((harmful >> subset) & 1) == 1)
}
