// Runs the tests again in two opposite orders, to find the ones that only pass by luck of the deal.
import ./dealer { Dealing }
import ./evidence { Evidence }
import ./logbook { Logbook }
import ./worker { FailedStart, Recipe, Worker }

// Runs `names` in order and then in reverse, apart from those that weren't `dealt` or that ended
// their worker then.
pub fn sweep_both_ways(recipe: Recipe, take dealt: Logbook, names: [Text]) -> Evidence {
  claim if succeeds { identical(result.dealt, dealt) and result.sweeps.size == 2 }

  // Each sweep goes to one worker at a time, and the second is the first in reverse.
  claim dealer.deal.calls.size <= 2
  claim before dealer.deal(_, order, jobs) {
    chosen = names.filter(name => is_hunted(dealt, name))
    jobs == 1 and order == if dealer.deal called { chosen.reversed() } else { chosen }
  }

  // No sweep begins after a failed start.
  claim before dealer.deal(_, _, _) {
    dealer.deal never failed _
      and every dealer.deal returned earlier { earlier.failed_start is none }
  }

  claim if succeeds and result.failed_start is not none { Worker.start failed FailedStart(_) }

  // Without one, the evidence is what came of the two sweeps, and no test has missed either.
  claim if succeeds and result.failed_start is none {
    every turn, book in result.sweeps {
      dealer.deal.calls.get(turn) is some(call)
        and call.result is some(dealing)
        and dealing.book == book
    }
  }

  claim if succeeds and result.failed_start is none {
    every book in result.sweeps {
      every name in names { book.has_run(name) or not is_hunted(dealt, name) }
    }
  }

  hunted = names.filter(name => dealt.has(name) and not dealt.run_of(name).outcome.ended_worker())
  forward = sweep(recipe, hunted)
  backward = if forward.failed_start is some(reason) {
    never_begun(reason)
  } else {
    sweep(recipe, hunted.reversed())
  }

  Evidence { dealt, sweeps: [forward.book, backward.book], failed_start: backward.failed_start }
}

spec fn is_hunted(dealt: Logbook, name: Str) -> Bool {
  dealt.has_run(name) and match dealt.run_of(name).outcome {
    :passed => true
    :failed(failure) => failure.cause is :reported
  }
}

// A sweep is a dealing to one job, which replaces a worker that dies and ends at a failed start.
fn sweep(recipe: Recipe, names: [Text]) -> Dealing {
  dealer.deal(recipe, names, 1) catch FailedStart(reason) { never_begun(reason) }
}

fn never_begun(reason: FailedStart) -> Dealing {
  Dealing { book: Logbook.new([]), failed_start: reason }
}
