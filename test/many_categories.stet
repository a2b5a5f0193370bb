// Runs a million categories, with a restart, in built code. No call may search them one by one.

import random
import totals { Category, Plan, Run }

fn main() {
  names = List.filled_by(1_000_000, index => "feature {index}")
  categories = names.map(name => Category { name, limit: 2 })
  var run = Run.new(Plan { periods: 2, cap: 3, epsilon: 1_000_000, categories })
  var rng = random.new(1)
  for period in 0..2 {
    // The limit lets 2 count, and then the cap lets 1.
    for index, name in names { _ = run.add("person {index}", period, 9, name) }
    run.close(period, () => rng.next())
  }

  saved = run.save()
  run = Run.restore(saved)
  for line in run.breakdown(0, 1) {
    if line.total != 2 or run.estimate_of([line.name], 0, 2).total != 3 {
      panic("the totals of {line.name} are wrong")
    }
  }

  together = run.estimate(0, 2)
  if together.total != 3 * names.size or run.estimate_of(names + names, 0, 2) != together {
    panic("the categories don't add up")
  }
}
