// What the fake workers saw for themselves, to hold the runner's account against.
import ../fake_suite { Witness }
import ./report_reader { culprits_of }

pub fn dealt_names() -> List<Text> {
  Witness.hands().filter(hand => not hand.is_after_dealing).flat_map(hand => hand.names).sorted()
}

// Returns what each worker was given after the dealing, joined by spaces.
pub fn later_hands() -> List<Text> {
  Witness.hands().filter(hand => hand.is_after_dealing).map(hand => hand.names.join(" "))
}

// Returns what each worker that retried the `subject` was given before it, joined by spaces.
pub fn replays_of(subject: Str) -> List<Text> {
  Witness.hands()
    .filter(hand => hand.is_after_dealing and hand.names.last() == subject)
    .map(hand => hand.names[..hand.names.size - 1].join(" "))
}

// Holds the report against what the workers saw, and not against the runner's own logbook.
pub fn expect_truthful(printed: Str, names: [Text]) {
  dealt_hands = Witness.hands().filter(hand => not hand.is_after_dealing)
  retries = Witness.hands().filter(hand => hand.is_after_dealing)
  expect dealt_names() == names.sorted()

  // A retry is only evidence if nothing else was running, whatever tests may share.
  expect retries.all(hand => hand.company == 0)
  for victim in names.filter(name => printed.lines().has("spoiled {name}")) {
    culprits = culprits_of(victim, printed)
    sequence = culprits + [victim]
    expect not culprits.is_empty()
    expect dealt_hands.any(hand => hand.names.filter(name => sequence.has(name)) == sequence)
    expect retries.count(hand => hand.names == sequence and not hand.has_last_passed) >= 3
    expect retries.count(hand => hand.names == [victim] and hand.has_last_passed) >= 3
  }
}
