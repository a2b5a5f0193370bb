// Tests of the calls in totals.stet itself. Each part in totals/ has its own beside it.

import random
import ./tests/helpers {
  close_until, exact_features, exact_plain, pilot, refusal_of, totals_by_name, week,
}

// Refusals.

test "each refusal says what was wrong" {
  expect Refusal.all.map(refusal => "{refusal.name}: {refusal}") == [
    "negative_period: periods are numbered from 0",
    "beyond_horizon: the period is beyond the run's horizon",
    "already_closed: the period has already closed",
    "still_open: the range includes a period that's still open",
    "earlier_period_open: an earlier period has to close first",
    "backward_range: the range ends before it starts",
    "negative_amount: a contribution can't be negative",
    "not_random: the bits that were supplied aren't random",
    "damaged: the bytes aren't a saved run, or have been damaged",
    "unknown_category: the category is missing, or isn't in the plan",
    "shorter_horizon: a run's horizon can't move earlier",
  ]
}

test "periods outside the run are refused" {
  var run = Run.new(week), rng = random.new(1)
  close_until(edit run, each(0, 7))
  (period, refusal) = each(
    (7, Refusal.beyond_horizon),
    (Int.max_value(), Refusal.beyond_horizon),
    (-1, Refusal.negative_period),
    (Int.min_value(), Refusal.negative_period),
  )

  expect refusal_of(() => { _ = run.add("ann", period) }) == refusal
  expect refusal_of(() => run.close(period, () => rng.next())) == refusal
}

// Adding.

test "a refused contribution spends none of the cap" {
  var run = Run.new(week)
  close_until(edit run, 1)
  expect run.add("ann", 0, 5) fails :already_closed
  expect run.add("ann", 7, 5) fails :beyond_horizon
  expect run.add("ann", 1, -5) fails :negative_amount
  expect run.add("ann", 1, 9) == 5
}

test "a contribution's period is judged before its amount" {
  var run = Run.new(Plan { periods: 4, cap: 5, epsilon: 1 })
  close_until(edit run, 1)
  expect run.add("ann", -1, -1) fails :negative_period
  expect run.add("ann", 0, -1) fails :already_closed
  expect run.add("ann", 1, -1) fails :negative_amount
  expect run.add("ann", 4, -1) fails :beyond_horizon
}

test "keys are compared byte for byte, before and after a restart" {
  var run = Run.new(Plan { periods: 3, cap: 2, epsilon: 1_000_000 })
  keys = ["ann", "Ann", "ann ", ""]
  for key in keys { expect run.add(key, 0, 9) == 2 }
  run = Run.restore(run.save())
  for key in keys { expect run.add(key, 0, 9) == 0 }
  close_until(edit run, 1)
  expect run.estimate(0, 1).total == 8
}

test "a contribution counts as far as it fits both the cap and the period's limit" {
  var run = Run.new(exact_features)
  expect run.add("ann", 0, 3, "view") == 2
  expect run.add("ann", 0, 1, "view") == 0
  expect run.add("ann", 0, 1, "share") == 1
  expect run.add("ann", 1, 1, "view") == 1
  expect run.add("ann", 1, 4, "export") == 1
  expect run.add("ann", 1, 1, "share") == 0
  expect run.add("bo", 0, 9, "export") == 5
  close_until(edit run, 2)
  expect totals_by_name(run, 0, 2) == "view 3, export 6, share 1"
  expect run.estimate(0, 2).total == 10
  expect run.estimate_of(["view", "share"], 0, 2).total == 4
  expect run.estimate_of(["view", "share", "view"], 0, 2).total == 4
  expect run.estimate_of([], 0, 2).total == 0
  expect totals_by_name(run, 1, 2) == "view 1, export 1, share 0"
}

test "each open period has its own allowance, which a restart keeps" {
  var run = Run.new(exact_features)
  expect run.add("ann", 2, 1, "view") == 1
  expect run.add("ann", 0, 2, "view") == 2
  close_until(edit run, 1)
  run = Run.restore(run.save())
  expect run.plan == exact_features and totals_by_name(run, 0, 1) == "view 2, export 0, share 0"
  expect run.add("ann", 2, 2, "view") == 1
  expect run.add("ann", 1, 9, "export") == 1
  expect run.add("bo", 2, 2, "view") == 2
}

test "a limit may exceed the cap" {
  limit: Limit = each(9, Int.max_value())
  var run = Run.new(Plan { ..exact_features, categories: [Category { name: "a", limit }] })
  expect run.add("ann", 0, limit, "a") == 5
}

// Extending.

test "the new periods share the cap with the old, and a range may span both" {
  var run = Run.new(exact_plain)
  expect run.add("ann", 0, 3) == 3
  expect run.add("ann", 4, 3) fails :beyond_horizon
  run.extend(6)
  expect run.plan.periods == 6
  expect run.add("ann", 4, 3) == 2
  expect run.add("bo", 5, 1) == 1
  expect run.add("bo", 6, 1) fails :beyond_horizon
  close_until(edit run, 6)
  expect run.estimate(0, 6).total == 6 and run.estimate(3, 5).total == 2
}

test "a run can be extended after its last period has closed" {
  var run = Run.new(exact_plain)
  _ = run.add("ann", 3, 2)
  close_until(edit run, 4)
  expect run.estimate(4, 5) fails :beyond_horizon
  run.extend(7)
  expect run.estimate(4, 5) fails :still_open
  expect run.add("ann", 3) fails :already_closed
  var rng = random.new(1)
  expect run.close(5, () => rng.next()) fails :earlier_period_open
  _ = run.add("bo", 4, 1)
  close_until(edit run, 5)
  expect run.estimate(0, 5).total == 3
}

test "the same horizon changes nothing, and a shorter one is refused" {
  var run = Run.new(exact_plain)
  saved = run.save()
  run.extend(4)
  for periods in [3, 0, -1, Int.min_value()] { expect run.extend(periods) fails :shorter_horizon }
  expect run.save() == saved
  run.extend(6)
  run.extend(6)
  expect run.extend(5) fails :shorter_horizon
  expect run.plan.periods == 6
}

test "a restart keeps the new horizon, and the limits hold in the new periods" {
  categories: Categories = [Category { name: "view", limit: 2 }, Category { name: "export" }]
  var run = Run.new(Plan { ..exact_plain, categories })
  _ = run.add("ann", 1, 2, "view")
  run.extend(5)
  run = Run.restore(run.save())
  expect run.plan.periods == 5
  expect run.add("ann", 1, 1, "view") == 0
  expect run.add("ann", 4, 3, "view") == 2
  expect run.add("ann", 4, 4, "export") == 1
  close_until(edit run, 5)
  expect run.breakdown(0, 5).map(line => "{line.name} {line.total}") == ["view 4", "export 1"]
}

test "past a power of two, the earlier periods keep their answers and the later get more noise" {
  var run = Run.new(pilot)
  close_until(edit run, 20)
  published = run.estimate(3, 20)
  run.extend(365)
  ranges = [(0, 1), (31, 32), (32, 33), (364, 365), (0, 365)]
  errors = ranges.map(((start, end)) => run.plan.standard_error(start, end))
  expect errors.map(error => error.to_fixed(0)) == ["71", "71", "85", "127", "348"]
  close_until(edit run, 365)
  run = Run.restore(run.save())
  expect run.estimate(3, 20) == published
  expect ranges.map(((start, end)) => run.estimate(start, end).standard_error) == errors
}

test "it makes no difference when a run is extended, or in how many steps" {
  var early = Run.new(pilot), late = Run.new(pilot), rng = random.new(100)
  early.extend(100)
  close_until(edit early, 100)
  for period in 0..100 {
    if period >= pilot.periods { late.extend(period + 1) }
    late.close(period, () => rng.next())
  }

  expect late.save() == early.save()
}

test "any run can be extended as far as an Int goes" (plan: Plan) {
  var run = Run.new(plan)
  run.extend(Int.max_value())
  expect run.add("ann", Int.max_value() - 1, 1, plan.categories.first()?.name) == 1
  expect run.plan.standard_error(0, plan.periods) == plan.standard_error(0, plan.periods)
  expect run.plan.standard_error(0, Int.max_value()).is_finite()
  close_until(edit run, 9)
  expect Run.restore(run.save()).estimate(0, 9) == run.estimate(0, 9)
}
