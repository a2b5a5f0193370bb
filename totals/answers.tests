import /tests/helpers { close_until, exact_features, refusal_of, totals_by_name, week }

test "with next to no noise, an answer is the capped total" {
  var run = Run.new(Plan { ..week, epsilon: 1_000_000 })
  expect run.add("ann", 0, 3) == 3
  expect run.add("bo", 0) == 1
  expect run.add("ann", 2, 3) == 2
  expect run.add("cy", 6, 100) == 5
  close_until(edit run, 7)
  expect run.estimate(0, 1).total == 4
  expect run.estimate(1, 6).total == 2
  expect run.estimate(0, 7).total == 11
  expect run.estimate(3, 3).total == 0
}

test "a very large epsilon gives exact totals, and states no error" {
  var run = Run.new(Plan { periods: 4, cap: 2, epsilon: 1_000_000 })
  expect run.add("ann", 0, 3) == 2
  expect run.add("bo", 1) == 1
  close_until(edit run, 2)
  expect run.estimate(0, 2) == Estimate { total: 3, standard_error: 0.0 }
}

test "a period that's open isn't revealed" {
  var run = Run.new(week)
  amount = each(0, 1)
  for period in 0..7 { _ = run.add("person {period}", period, amount) }
  expect run.estimate(0, 1) fails :still_open
  close_until(edit run, 3)
  expect run.estimate(0, 3) succeeds
  expect run.estimate(each(0, 3), 4) fails :still_open
}

test "a range has to run forward, inside the run" {
  var run = Run.new(week)
  close_until(edit run, 7)
  expect run.estimate(0, each(8, Int.max_value())) fails :beyond_horizon
  expect run.estimate(each(-1, Int.min_value()), 2) fails :negative_period
  expect run.estimate(3, 2) fails :backward_range
}

test "a range with several faults is refused for the first, by the run and by its plan" {
  var run = Run.new(week)
  close_until(edit run, 3)
  (start, end, refusal) = each(
    (9, 8, Refusal.backward_range),
    (-1, -2, Refusal.backward_range),
    (-1, 9, Refusal.negative_period),
    (5, 9, Refusal.beyond_horizon),
  )

  expect refusal_of(() => { _ = run.estimate(start, end) }) == refusal
  expect refusal_of(() => { _ = week.standard_error(start, end) }) == refusal
}

test "an empty range gives 0 with no error, but a run refuses one past its closed periods" {
  var run = Run.new(week)
  close_until(edit run, 3)
  expect run.estimate(5, 5) fails :still_open
  expect run.estimate(3, 3) == Estimate { total: 0, standard_error: 0.0 }
  expect week.standard_error(5, 5) == 0.0 and week.standard_error(3, 3) == 0.0
}

test "the categories share one cap, and an estimate covers them all" {
  var run = Run.new(exact_features)
  expect run.add("ann", 0, 2, "view") == 2
  expect run.add("ann", 1, 9, "export") == 3
  expect run.add("bo", 1, category: "share") == 1
  close_until(edit run, 2)
  expect run.estimate(0, 2) == Estimate { total: 6, standard_error: 0.0 }
  expect run.estimate(1, 2).total == 4
  expect totals_by_name(run, 0, 2) == "view 2, export 3, share 1"
  expect run.estimate_of(["share", "view", "share"], 0, 2).total == 3
}

test "a question's range is judged before its names" {
  var run = Run.new(exact_features)
  expect run.estimate_of(["View"], 0, 1) fails :still_open
  expect run.breakdown(0, 1) fails :still_open
  expect exact_features.standard_error_of(["View"], 0, 5) fails :beyond_horizon
  close_until(edit run, 1)
  expect run.estimate_of(["View"], 0, 1) fails :unknown_category
  expect run.estimate_of(["view", "View"], 1, 1) fails :unknown_category
  expect exact_features.standard_error_of(["View"], 0, 1) fails :unknown_category
  expect totals_by_name(run, 0, 1) == "view 0, export 0, share 0"
}
