// Runs a million periods, with a restart halfway, in built code. It does so with a plan that long,
// and with one that's extended a period at a time. A second run has the same bits and no
// contributions, so the difference between their answers is the capped total.

import random
import totals { Plan, Run }

const periods = 1_000_000

fn main() {
  check_run(Plan { periods, cap: 3, epsilon: 1 })
  check_run(Plan { periods: 1, cap: 3, epsilon: 1 })
}

fn check_run(plan: Plan) {
  var run = Run.new(plan), rng = random.new(1)
  var empty = Run.new(plan), same_rng = random.new(1)
  for period in 0..periods {
    if period == run.plan.periods {
      run.extend(period + 1)
      empty.extend(period + 1)
    }

    // Each person offers 2 in two periods in a row, so 2 and then 1 are counted.
    _ = run.add("person {period / 2}", period, 2)
    run.close(period, () => rng.next())
    empty.close(period, () => same_rng.next())
    if period == periods / 2 {
      saved = run.save()
      run = Run.restore(saved)
    }
  }

  for _ in 0..10_000 {
    end = rng.between(0, periods)
    start = rng.between(0, end)
    total = run.estimate(start, end).total - empty.estimate(start, end).total
    if total != counted_before(end) - counted_before(start) {
      panic("the capped total from {start} to {end} isn't {total}")
    }
  }
}

fn counted_before(end: Int) -> Int { 3 * (end / 2) + 2 * (end % 2) }
