import /tests/helpers { close_until, features, pilot, twenty_features, week, with_categories, year }

test "the standard error is known before there's any data" {
  // A week has 3 levels, so the scale is 15. Each block's variance is then about 2 * 15^2 - 1/6.
  expect week.standard_error(0, 4).to_fixed(2) == "21.21"
  expect week.standard_error(0, 7).to_fixed(2) == "36.74"
  expect week.standard_error(2, 2) == 0.0
  expect week.standard_error(0, 8) fails :beyond_horizon
}

// Works up from single periods, taking a block from each end of the range where it has no partner.
fn block_count(start: Int, end: Int) -> Int {
  if start >= end { return 0 }
  start % 2 + end % 2 + block_count(start / 2 + start % 2, end / 2)
}

fn expect_stated_error(plan: Plan, start: Int, end: Int) {
  in_blocks = plan.standard_error(start, end) / plan.standard_error(0, 1)
  expect (in_blocks * in_blocks - F64(block_count(start, end))).abs() < 1e-9
}

test "the standard error counts every block, in each range of a year" {
  expect year.standard_error(0, 1).to_fixed(2) == "63.64"
  for end in 0..=365 {
    for start in 0..=end { expect_stated_error(year, start, end) }
  }
}

test "the standard error counts every block, in the ranges of the longest run" (a: Int, b: Int) {
  plan = Plan { ..week, periods: Int.max_value() }
  (low, high) = (a & Int.max_value(), b & Int.max_value())
  expect_stated_error(plan, min(low, high), max(low, high))
  expect_stated_error(plan, 1, Int.max_value())
}

test "the error grows with the square root of the count of categories" {
  var run = Run.new(twenty_features)
  close_until(edit run, 7)
  (chosen, end, error) = each(
    (features(0), 1, "0.00"),
    (features(1), 1, "70.71"),
    (features(4), 1, "141.42"),
    (features(20), 1, "316.22"),
    (features(1) + features(1), 1, "70.71"),
    (features(1), 7, "122.47"),
  )

  expect twenty_features.standard_error_of(chosen, 0, end).to_fixed(2) == error
  expect run.estimate_of(chosen, 0, end).standard_error
    == twenty_features.standard_error_of(chosen, 0, end)
  expect run.estimate(0, 1) == run.estimate_of(features(20), 0, 1)
  expect twenty_features.standard_error(0, 1).to_fixed(2) == "316.22"
  expect run.breakdown(0, 1).all(line => line.standard_error.to_fixed(2) == "70.71")
}

test "blocks of different scales add up their variances" {
  plan = Plan { ..week, periods: 100, original_periods: 7 }

  // A block's variance is about 2 * scale^2 - 1/6.
  expect plan.standard_error(0, 7) == week.standard_error(0, 7)
  expect plan.standard_error(0, 8).to_fixed(2) == "29.99"   // The scales are 15 and 15.
  expect plan.standard_error(7, 9).to_fixed(2) == "35.35"   // They're 15 and 20.
  expect plan.standard_error(0, 32).to_fixed(2) == "54.31"  // They're 15, 15, 20 and 25.
  expect with_categories(plan, 4).standard_error(7, 9).to_fixed(2) == "70.70"
  expect plan.standard_error(50, 50) == 0.0
}

test "the run's plan gives the error of a new period before it closes" {
  var run = Run.new(pilot)
  expect run.plan.standard_error(30, 31) fails :beyond_horizon
  run.extend(30)
  run.extend(31)
  error = run.plan.standard_error(30, 31)
  expect error.to_fixed(2) == "70.71"
  close_until(edit run, 31)
  expect run.estimate(30, 31).standard_error == error
}

test "only a range from period 0 has more error than in a run that was planned that long" {
  short = Plan { ..pilot, periods: each(1, 7, 8, 28) }
  long = Plan { ..pilot, periods: each(31, 32, 256) }
  var run = Run.new(short)
  run.extend(long.periods)
  for end in 0..=long.periods {
    for start in 0..=end {
      error = run.plan.standard_error(start, end)
      if start > 0 { expect error <= long.standard_error(start, end) + 1e-9 }
      if end <= short.periods { expect error == short.standard_error(start, end) }
    }
  }
}

test "an extended run's whole total has more error than that of a run planned that long" {
  var run = Run.new(pilot)
  run.extend(256)
  expect run.plan.standard_error(0, 256).to_fixed(2) == "199.50"
  expect Plan { ..pilot, periods: 256 }.standard_error(0, 256).to_fixed(2) == "127.28"
}

test "a plan that's copied from an extended run keeps that run's noise" {
  var extended = Run.new(pilot)
  extended.extend(365)
  var run = Run.new(Plan { ..extended.plan, periods: 7 })
  close_until(edit run, 1)
  expect run.estimate(0, 1).standard_error.to_fixed(2) == "70.71"
  expect Plan { ..pilot, periods: 7 }.standard_error(0, 1).to_fixed(2) == "42.42"
}
