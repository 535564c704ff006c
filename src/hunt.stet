// Runs the tests again in two opposite orders, to find the ones that only pass by luck of the deal.
import ./dealer { Dealing }
import ./evidence { Evidence }
import ./logbook { Logbook }
import ./worker { FailedStart, Recipe }

// Runs `names` in order and then in reverse, apart from those that weren't `dealt` or that ended
// their worker then.
pub fn sweep_both_ways(recipe: Recipe, take dealt: Logbook, names: [Text]) -> Evidence {
  hunted = names.filter(name => dealt.has(name) and not dealt.run_of(name).outcome.ended_worker())
  forward = sweep(recipe, hunted)
  backward = if forward.failed_start is some(reason) {
    never_begun(reason)
  } else {
    sweep(recipe, hunted.reversed())
  }

  Evidence { dealt, sweeps: [forward.book, backward.book], failed_start: backward.failed_start }
}

// A sweep is a dealing to one job, which replaces a worker that dies and ends at a failed start.
fn sweep(recipe: Recipe, names: [Text]) -> Dealing {
  dealer.deal(recipe, names, 1) catch FailedStart(reason) { never_begun(reason) }
}

fn never_begun(reason: FailedStart) -> Dealing {
  Dealing { book: Logbook.new([]), failed_start: reason }
}
