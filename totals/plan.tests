import /tests/helpers { close_until, week }

test "the most extreme plans work" {
  plan = Plan {
    periods: each(1, Int.max_value()),
    cap: each(1, Int.max_value()),
    epsilon: each(Epsilon.units(1), Epsilon.units(Int.max_value())),
  }

  var run = Run.new(plan)
  expect run.add("ann", plan.periods - 1, Int.max_value()) == plan.cap
  close_until(edit run, min(plan.periods, 20))
  expect run.estimate(0, run.closed()).standard_error.is_finite()
}

test "the scale is cap * levels / epsilon, for large plans too" {
  (plan, scale) = each(
    (Plan { periods: 1, cap: 1, epsilon: 1 }, 1),
    (Plan { periods: 365, cap: 5, epsilon: 1 }, 45),
    (Plan { periods: 365, cap: 1000, epsilon: 0.25 }, 36_000),
    (Plan { periods: 1023, cap: 6, epsilon: 20 }, 3),
    (Plan { periods: 1024, cap: 6, epsilon: 0.000_001 }, 66_000_000),
    (Plan { periods: Int.max_value(), cap: 1 << 62, epsilon: 63 }, 1 << 62),
  )

  noise.Scale { numerator, denominator } = plan.noise_scale(each(0, plan.periods - 1))
  expect numerator == denominator * scale
}

test "past the levels that a plan began with, the scale steps up at each power of two" {
  plan = Plan { ..week, periods: Int.max_value(), original_periods: 7 }
  (period, scale) = each((0, 15), (7, 15), (8, 20), (15, 20), (16, 25), (Int.max_value() - 1, 315))
  noise.Scale { numerator, denominator } = plan.noise_scale(period)
  expect numerator == denominator * scale
}
