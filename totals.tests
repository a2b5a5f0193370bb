import random
import /tests/helpers { close_until, refusal_of, week }

test "with next to no noise, an answer is the capped total" {
  var run = Run.new(Plan { ..week, epsilon: 1_000_000 })
  expect run.add("ann", 0, 3) == 3
  expect run.add("bo", 0) == 1
  expect run.add("ann", 2, 3) == 2
  expect run.add("cy", 6, 100) == 5
  close_until(edit run, 7)
  expect run.estimate(0, 1).total == 4
  expect run.estimate(1, 6).total == 2
  expect run.estimate(0, 7).total == 11
  expect run.estimate(3, 3).total == 0
}

test "a very large epsilon gives exact totals, and states no error" {
  var run = Run.new(Plan { periods: 4, cap: 2, epsilon: 1_000_000 })
  expect run.add("ann", 0, 3) == 2
  expect run.add("bo", 1) == 1
  close_until(edit run, 2)
  expect run.estimate(0, 2) == Estimate { total: 3, standard_error: 0.0 }
}

test "a period that's open isn't revealed" {
  var run = Run.new(week)
  amount = each(0, 1)
  for period in 0..7 { _ = run.add("person {period}", period, amount) }
  expect run.estimate(0, 1) fails :still_open
  close_until(edit run, 3)
  expect run.estimate(0, 3) succeeds
  expect run.estimate(each(0, 3), 4) fails :still_open
}

test "periods outside the run are refused" {
  var run = Run.new(week), rng = random.new(1)
  close_until(edit run, each(0, 7))
  (period, refusal) = each(
    (7, Refusal.beyond_horizon),
    (Int.max_value(), Refusal.beyond_horizon),
    (-1, Refusal.negative_period),
    (Int.min_value(), Refusal.negative_period),
  )

  expect refusal_of(() => { _ = run.add("ann", period) }) == refusal
  expect refusal_of(() => run.close(period, () => rng.next())) == refusal
}

test "each refusal says what was wrong" {
  expect Refusal.all.map(refusal => "{refusal.name}: {refusal}") == [
    "negative_period: periods are numbered from 0",
    "beyond_horizon: the period is beyond the run's horizon",
    "already_closed: the period has already closed",
    "still_open: the range includes a period that's still open",
    "earlier_period_open: an earlier period has to close first",
    "backward_range: the range ends before it starts",
    "negative_amount: a contribution can't be negative",
    "not_random: the bits that were supplied aren't random",
    "damaged: the bytes aren't a saved run, or have been damaged",
    "unknown_category: the category is missing, or isn't in the plan",
    "shorter_horizon: a run's horizon can't move earlier",
  ]
}

test "a range has to run forward, inside the run" {
  var run = Run.new(week)
  close_until(edit run, 7)
  expect run.estimate(0, each(8, Int.max_value())) fails :beyond_horizon
  expect run.estimate(each(-1, Int.min_value()), 2) fails :negative_period
  expect run.estimate(3, 2) fails :backward_range
}

test "a refused contribution spends none of the cap" {
  var run = Run.new(week)
  close_until(edit run, 1)
  expect run.add("ann", 0, 5) fails :already_closed
  expect run.add("ann", 7, 5) fails :beyond_horizon
  expect run.add("ann", 1, -5) fails :negative_amount
  expect run.add("ann", 1, 9) == 5
}

test "a plan's numbers from outside can be checked" {
  expect Periods.of(0) is none and Cap.of(-1) is none and Epsilon.of(0) is none
  expect Periods.of(1) == 1 and Cap.of(1) == 1
  expect Millionths.read("0.5") is some(number) and Epsilon.of(number) == 0.5
}

test "the most extreme plans work" {
  plan = Plan {
    periods: each(1, Int.max_value()),
    cap: each(1, Int.max_value()),
    epsilon: each(Epsilon.units(1), Epsilon.units(Int.max_value())),
  }

  var run = Run.new(plan)
  expect run.add("ann", plan.periods - 1, Int.max_value()) == plan.cap
  close_until(edit run, min(plan.periods, 20))
  expect run.estimate(0, run.closed()).standard_error.is_finite()
}

test "the scale is cap * levels / epsilon, for large plans too" {
  (plan, scale) = each(
    (Plan { periods: 1, cap: 1, epsilon: 1 }, 1),
    (Plan { periods: 365, cap: 5, epsilon: 1 }, 45),
    (Plan { periods: 365, cap: 1000, epsilon: 0.25 }, 36_000),
    (Plan { periods: 1023, cap: 6, epsilon: 20 }, 3),
    (Plan { periods: 1024, cap: 6, epsilon: 0.000_001 }, 66_000_000),
    (Plan { periods: Int.max_value(), cap: 1 << 62, epsilon: 63 }, 1 << 62),
  )

  noise.Scale { numerator, denominator } = plan.noise_scale(each(0, plan.periods - 1))
  expect numerator == denominator * scale
}

test "past the levels that a plan began with, the scale steps up at each power of two" {
  plan = Plan { ..week, periods: Int.max_value(), original_periods: 7 }
  (period, scale) = each((0, 15), (7, 15), (8, 20), (15, 20), (16, 25), (Int.max_value() - 1, 315))
  noise.Scale { numerator, denominator } = plan.noise_scale(period)
  expect numerator == denominator * scale
}

test "a range with several faults is refused for the first, by the run and by its plan" {
  var run = Run.new(week)
  close_until(edit run, 3)
  (start, end, refusal) = each(
    (9, 8, Refusal.backward_range),
    (-1, -2, Refusal.backward_range),
    (-1, 9, Refusal.negative_period),
    (5, 9, Refusal.beyond_horizon),
  )

  expect refusal_of(() => { _ = run.estimate(start, end) }) == refusal
  expect refusal_of(() => { _ = week.standard_error(start, end) }) == refusal
}

test "an empty range gives 0 with no error, but a run refuses one past its closed periods" {
  var run = Run.new(week)
  close_until(edit run, 3)
  expect run.estimate(5, 5) fails :still_open
  expect run.estimate(3, 3) == Estimate { total: 0, standard_error: 0.0 }
  expect week.standard_error(5, 5) == 0.0 and week.standard_error(3, 3) == 0.0
}

test "a contribution's period is judged before its amount" {
  var run = Run.new(Plan { periods: 4, cap: 5, epsilon: 1 })
  close_until(edit run, 1)
  expect run.add("ann", -1, -1) fails :negative_period
  expect run.add("ann", 0, -1) fails :already_closed
  expect run.add("ann", 1, -1) fails :negative_amount
  expect run.add("ann", 4, -1) fails :beyond_horizon
}

test "keys are compared byte for byte, before and after a restart" {
  var run = Run.new(Plan { periods: 3, cap: 2, epsilon: 1_000_000 })
  keys = ["ann", "Ann", "ann ", ""]
  for key in keys { expect run.add(key, 0, 9) == 2 }
  run = Run.restore(run.save())
  for key in keys { expect run.add(key, 0, 9) == 0 }
  close_until(edit run, 1)
  expect run.estimate(0, 1).total == 8
}

fn c_names(count: Size) -> List<Text> { List.filled_by(count, index => "c{index}") }

const c0_to_c19 = Plan {
  periods: 28,
  cap: 10,
  epsilon: 1,
  categories: c_names(20).map(name => Category { name }),
}

// A plan searches for up to eight names, and makes an index for more.
test "a plan and a run find the same categories for eight names and for nine" {
  var run = Run.new(c0_to_c19)
  close_until(edit run, 1)
  (chosen, error) =
    each((c_names(8), "200.00"), (c_names(9), "212.13"), (c_names(8) + c_names(1), "200.00"))

  expect c0_to_c19.standard_error_of(chosen, 0, 1).to_fixed(2) == error
  expect run.estimate_of(chosen, 0, 1).standard_error.to_fixed(2) == error

  unknown = c_names(8) + ["c20"]
  expect c0_to_c19.standard_error_of(unknown, 0, 1) fails :unknown_category
  expect run.estimate_of(unknown, 0, 1) fails :unknown_category
}

test "an empty choice of categories is refused if its range is, and otherwise gives 0" {
  var run = Run.new(c0_to_c19)
  close_until(edit run, 1)
  expect run.estimate_of([], each(0, 2), 2) fails :still_open
  expect run.estimate_of([], 1, 0) fails :backward_range
  expect run.estimate_of([], 0, 1) == Estimate { total: 0, standard_error: 0.0 }
}
