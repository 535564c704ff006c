// Cuts a history down to the tests that matter. It only proposes suspects, and the investigator
// tries them again before any is named as a culprit or a helper.

spec fn ran_before(history: [Text], first: Text, second: Text) -> Bool {
  any j in 0..history.size {
    any i in 0..j { history[i] == first and history[j] == second }
  }
}

// Whether all of `names` are in `history`, in the same order.
pub spec fn is_drawn_from(names: [Text], history: [Text]) -> Bool {
  (every name in names { history.has(name) }) and every j in 0..names.size {
    every i in 0..j { ran_before(history, names[i], names[j]) }
  }
}

// Returns a part of `history` that still `reproduces` the failure or the pass that's being
// explained, and from which no one test can be dropped. The whole is taken to reproduce it, and no
// tests at all are taken not to.
//
// It tries dropping halves, then quarters and so on, so finding one test among n takes about
// 2 log n replays.
pub fn shrink<E>(history: [Text], reproduces: fn([Text]) -> Bool fails E) -> List<Text> {
  claim if succeeds { is_drawn_from(result, history) }
  claim if succeeds { result.is_empty() == history.is_empty() }

  var kept = copy history, width = history.size.ceil_div(2)
  while kept.size > 1 {
    invariant is_drawn_from(kept, history)

    size_before = kept.size
    var start = 0
    while start < kept.size {
      end = min(start + width, kept.size)
      shorter = kept[..start] + kept[end..]
      proof dropping_keeps_order(history, kept, start, end, shorter)
      if not shorter.is_empty() and reproduces(shorter) { kept = shorter } else { start = end }
    }

    // Dropping one test can make another needless, so single tests are tried until none can go.
    if width == 1 and kept.size == size_before { break }
    width = width.ceil_div(2)
  }

  kept
}

pub proof fn drawing_twice_keeps_order(history: [Text], chosen: Set<Text>, names: [Text]) {
  require is_drawn_from(names, history.filter(name => chosen.has(name)))
  claim is_drawn_from(names, history)
}

proof fn dropping_keeps_order(
  history: [Text],
  kept: [Text],
  start: Int,
  end: Int,
  shorter: [Text],
) {
  require 0 <= start <= end <= kept.size and shorter == kept[..start] + kept[end..]
  require is_drawn_from(kept, history)
  claim is_drawn_from(shorter, history)
}
