import random
import ./tests/helpers { close_until, pilot, refusal_of, week, with_categories, year }

test "with next to no noise, an answer is the capped total" {
  var run = Run.new(Plan { ..week, epsilon: 1_000_000 })
  expect run.add("ann", 0, 3) == 3
  expect run.add("bo", 0) == 1
  expect run.add("ann", 2, 3) == 2
  expect run.add("cy", 6, 100) == 5
  close_until(edit run, 7)
  expect run.estimate(0, 1).total == 4
  expect run.estimate(1, 6).total == 2
  expect run.estimate(0, 7).total == 11
  expect run.estimate(3, 3).total == 0
}

test "a very large epsilon gives exact totals, and states no error" {
  var run = Run.new(Plan { periods: 4, cap: 2, epsilon: 1_000_000 })
  expect run.add("ann", 0, 3) == 2
  expect run.add("bo", 1) == 1
  close_until(edit run, 2)
  expect run.estimate(0, 2) == Estimate { total: 3, standard_error: 0.0 }
}

test "a period that's open isn't revealed" {
  var run = Run.new(week)
  amount = each(0, 1)
  for period in 0..7 { _ = run.add("person {period}", period, amount) }
  expect run.estimate(0, 1) fails :still_open
  close_until(edit run, 3)
  expect run.estimate(0, 3) succeeds
  expect run.estimate(each(0, 3), 4) fails :still_open
}

test "periods outside the run are refused" {
  var run = Run.new(week), rng = random.new(1)
  close_until(edit run, each(0, 7))
  (period, refusal) = each(
    (7, Refusal.beyond_horizon),
    (Int.max_value(), Refusal.beyond_horizon),
    (-1, Refusal.negative_period),
    (Int.min_value(), Refusal.negative_period),
  )

  expect refusal_of(() => { _ = run.add("ann", period) }) == refusal
  expect refusal_of(() => run.close(period, () => rng.next())) == refusal
}

test "each refusal says what was wrong" {
  expect Refusal.all.map(refusal => "{refusal.name}: {refusal}") == [
    "negative_period: periods are numbered from 0",
    "beyond_horizon: the period is beyond the run's horizon",
    "already_closed: the period has already closed",
    "still_open: the range includes a period that's still open",
    "earlier_period_open: an earlier period has to close first",
    "backward_range: the range ends before it starts",
    "negative_amount: a contribution can't be negative",
    "not_random: the bits that were supplied aren't random",
    "damaged: the bytes aren't a saved run, or have been damaged",
    "unknown_category: the category is missing, or isn't in the plan",
    "shorter_horizon: a run's horizon can't move earlier",
  ]
}

test "a range has to run forward, inside the run" {
  var run = Run.new(week)
  close_until(edit run, 7)
  expect run.estimate(0, each(8, Int.max_value())) fails :beyond_horizon
  expect run.estimate(each(-1, Int.min_value()), 2) fails :negative_period
  expect run.estimate(3, 2) fails :backward_range
}

test "periods close once, in order" {
  var run = Run.new(week), rng = random.new(1)
  expect run.close(each(1, 6), () => rng.next()) fails :earlier_period_open
  run.close(0, () => rng.next())
  expect run.close(0, () => rng.next()) fails :already_closed
  expect run.closed() == 1
}

test "a refused contribution spends none of the cap" {
  var run = Run.new(week)
  close_until(edit run, 1)
  expect run.add("ann", 0, 5) fails :already_closed
  expect run.add("ann", 7, 5) fails :beyond_horizon
  expect run.add("ann", 1, -5) fails :negative_amount
  expect run.add("ann", 1, 9) == 5
}

test "a period stays open if its bits are stuck" {
  var run = Run.new(week), rng = random.new(1)
  expect run.close(0, () => 0) fails :not_random
  expect run.estimate(0, 1) fails :still_open
  expect run.close(0, () => rng.next()) succeeds
}

test "a close whose bits repeat one word is refused, and changes nothing" {
  var run = Run.new(year), rng = random.new(1)
  for person in 0..7 { _ = run.add("person {person}", 0) }
  close_until(edit run, 1)
  saved = run.save()
  expect run.close(1, () => 12345) fails :not_random
  expect run.closed() == 1 and run.save() == saved
  expect run.estimate(0, 2) fails :still_open
  expect run.close(1, () => rng.next()) succeeds
}

test "one word is refused even if the close completes only one block" {
  var run = Run.new(year)
  expect run.close(0, () => 7) fails :not_random
}

type EarlyPeriod = Int where 0 <= it <= 32

test "no word closes a period by itself, in any plan" (plan: Plan, early: EarlyPeriod, word: u64) {
  var run = Run.new(plan)
  period = min(early, plan.periods - 1)
  _ = run.add("ann", period, 1, plan.categories.first()?.name)
  close_until(edit run, period)
  saved = run.save()
  expect run.close(period, () => word) fails :not_random
  expect run.save() == saved
}

test "the other refusals come before the one for a repeated word" {
  var run = Run.new(year)
  close_until(edit run, 1)
  expect run.close(0, () => 12345) fails :already_closed
  expect run.close(2, () => 12345) fails :earlier_period_open
  expect run.close(365, () => 12345) fails :beyond_horizon
}

test "one word that differs is enough, wherever it comes" {
  words: List<u64> = each([1, 1, 1, 1, 1, 1, 1, 1, 0], [0, 0, 0, 0, 0, 0, 0, 1, 0])
  var run = Run.new(Plan { periods: 1, cap: 1, epsilon: 1 }), left = words.reversed()
  _ = run.add("ann", 0)
  run.close(0, () => left.pop() else panic("nine words are enough"))
  expect left.is_empty() and run.estimate(0, 1).total == 1
}

// Gives one word a number of times, and fair ones after that.
type StickyBits { word: u64, repeats: Int, rng: random.Rng = random.new(1), given: List<u64> = [] }

fn StickyBits.next(edit self) -> u64 {
  word = if @given.size < @repeats { @word } else { @rng.next() }
  @given.push(word)
  word
}

// Period 3 completes three blocks, so one word may last for some of them and not for the rest.
test "a close is refused just if all its words are equal, whatever was contributed" {
  (word, amount) = (each<u64>(1, 7, 12345), each(0, 5))
  for repeats in 0..80 {
    var bits = StickyBits { word, repeats }, same_bits = StickyBits { word, repeats }
    var run = Run.new(year), sampler = Sampler.new()
    _ = run.add("ann", 3, amount)
    close_until(edit run, 3)
    refusal = refusal_of(() => run.close(3, () => bits.next()))

    var totals = List<i128>()
    for _ in 0..3 {
      totals.push(amount + sampler.draw(year.noise_scale(3), () => same_bits.next()))
    }

    expect bits.given == same_bits.given
    if bits.given.all(given => given == word) {
      expect refusal == :not_random
    } else {
      expect refusal is none and [3, 2, 0].map(start => run.estimate(start, 4).total) == totals
    }
  }
}

test "a plan's numbers from outside can be checked" {
  expect Periods.of(0) is none and Cap.of(-1) is none and Epsilon.of(0) is none
  expect Periods.of(1) == 1 and Cap.of(1) == 1
  expect Millionths.read("0.5") is some(number) and Epsilon.of(number) == 0.5
}

test "the most extreme plans work" {
  plan = Plan {
    periods: each(1, Int.max_value()),
    cap: each(1, Int.max_value()),
    epsilon: each(Epsilon.units(1), Epsilon.units(Int.max_value())),
  }

  var run = Run.new(plan)
  expect run.add("ann", plan.periods - 1, Int.max_value()) == plan.cap
  close_until(edit run, min(plan.periods, 20))
  expect run.estimate(0, run.closed()).standard_error.is_finite()
}

test "the scale is cap * levels / epsilon, for large plans too" {
  (plan, scale) = each(
    (Plan { periods: 1, cap: 1, epsilon: 1 }, 1),
    (Plan { periods: 365, cap: 5, epsilon: 1 }, 45),
    (Plan { periods: 365, cap: 1000, epsilon: 0.25 }, 36_000),
    (Plan { periods: 1023, cap: 6, epsilon: 20 }, 3),
    (Plan { periods: 1024, cap: 6, epsilon: 0.000_001 }, 66_000_000),
    (Plan { periods: Int.max_value(), cap: 1 << 62, epsilon: 63 }, 1 << 62),
  )

  noise.Scale { numerator, denominator } = plan.noise_scale(each(0, plan.periods - 1))
  expect numerator == denominator * scale
}

test "all through a long run, each block's noise is the next draw from the caller's bits" {
  var run = Run.new(Plan { periods: 5000, cap: 7, epsilon: 0.5 })
  var rng = random.new(1), same_rng = random.new(1), sampler = Sampler.new()
  scale = noise.Scale { numerator: 7 * 13 * 1_000_000, denominator: 500_000 }
  for end in 1..=5000 {
    _ = run.add("person {end}", end - 1, 3)
    run.close(end - 1, () => rng.next())
    if end % 1500 == 0 { run = Run.restore(run.save()) }

    var length = 1
    while end % length == 0 {
      drawn = sampler.draw(scale, () => same_rng.next())
      expect run.estimate(end - length, end).total == 3 * length + drawn
      length *= 2
    }
  }
}

test "past the levels that a plan began with, the scale steps up at each power of two" {
  plan = Plan { ..week, periods: Int.max_value(), original_periods: 7 }
  (period, scale) = each((0, 15), (7, 15), (8, 20), (15, 20), (16, 25), (Int.max_value() - 1, 315))
  noise.Scale { numerator, denominator } = plan.noise_scale(period)
  expect numerator == denominator * scale
}

test "blocks of different scales add up their variances" {
  plan = Plan { ..week, periods: 100, original_periods: 7 }

  // A block's variance is about 2 * scale^2 - 1/6.
  expect plan.standard_error(0, 7) == week.standard_error(0, 7)
  expect plan.standard_error(0, 8).to_fixed(2) == "29.99"   // The scales are 15 and 15.
  expect plan.standard_error(7, 9).to_fixed(2) == "35.35"   // They're 15 and 20.
  expect plan.standard_error(0, 32).to_fixed(2) == "54.31"  // They're 15, 15, 20 and 25.
  expect with_categories(plan, 4).standard_error(7, 9).to_fixed(2) == "70.70"
  expect plan.standard_error(50, 50) == 0.0
}

test "the standard error is known before there's any data" {
  // A week has 3 levels, so the scale is 15. Each block's variance is then about 2 * 15^2 - 1/6.
  expect week.standard_error(0, 4).to_fixed(2) == "21.21"
  expect week.standard_error(0, 7).to_fixed(2) == "36.74"
  expect week.standard_error(2, 2) == 0.0
  expect week.standard_error(0, 8) fails :beyond_horizon
}

// Works up from single periods, taking a block from each end of the range where it has no partner.
fn block_count(start: Int, end: Int) -> Int {
  if start >= end { return 0 }
  start % 2 + end % 2 + block_count(start / 2 + start % 2, end / 2)
}

fn expect_stated_error(plan: Plan, start: Int, end: Int) {
  in_blocks = plan.standard_error(start, end) / plan.standard_error(0, 1)
  expect (in_blocks * in_blocks - F64(block_count(start, end))).abs() < 1e-9
}

test "the standard error counts every block, in each range of a year" {
  expect year.standard_error(0, 1).to_fixed(2) == "63.64"
  for end in 0..=365 {
    for start in 0..=end { expect_stated_error(year, start, end) }
  }
}

test "and in the ranges of the longest run" (a: Int, b: Int) {
  plan = Plan { ..week, periods: Int.max_value() }
  (low, high) = (a & Int.max_value(), b & Int.max_value())
  expect_stated_error(plan, min(low, high), max(low, high))
  expect_stated_error(plan, 1, Int.max_value())
}

test "each category's blocks get the next draws, at the scale of a plan without categories" {
  var run = Run.new(with_categories(year, 5))
  var rng = random.new(1), same_rng = random.new(1), sampler = Sampler.new()
  for period in 0..40 {
    run.close(period, () => rng.next())
    for total in run.trees.flat_map(tree => tree.rows[period]) {
      expect total == sampler.draw(year.noise_scale(period), () => same_rng.next())
    }
  }
}

test "a range with several faults is refused for the first, by the run and by its plan" {
  var run = Run.new(week)
  close_until(edit run, 3)
  (start, end, refusal) = each(
    (9, 8, Refusal.backward_range),
    (-1, -2, Refusal.backward_range),
    (-1, 9, Refusal.negative_period),
    (5, 9, Refusal.beyond_horizon),
  )

  expect refusal_of(() => { _ = run.estimate(start, end) }) == refusal
  expect refusal_of(() => { _ = week.standard_error(start, end) }) == refusal
}

test "an empty range gives 0 with no error, but a run refuses one past its closed periods" {
  var run = Run.new(week)
  close_until(edit run, 3)
  expect run.estimate(5, 5) fails :still_open
  expect run.estimate(3, 3) == Estimate { total: 0, standard_error: 0.0 }
  expect week.standard_error(5, 5) == 0.0 and week.standard_error(3, 3) == 0.0
}

test "a contribution's period is judged before its amount" {
  var run = Run.new(Plan { periods: 4, cap: 5, epsilon: 1 })
  close_until(edit run, 1)
  expect run.add("ann", -1, -1) fails :negative_period
  expect run.add("ann", 0, -1) fails :already_closed
  expect run.add("ann", 1, -1) fails :negative_amount
  expect run.add("ann", 4, -1) fails :beyond_horizon
}

test "keys are compared byte for byte, before and after a restart" {
  var run = Run.new(Plan { periods: 3, cap: 2, epsilon: 1_000_000 })
  keys = ["ann", "Ann", "ann ", ""]
  for key in keys { expect run.add(key, 0, 9) == 2 }
  run = Run.restore(run.save())
  for key in keys { expect run.add(key, 0, 9) == 0 }
  close_until(edit run, 1)
  expect run.estimate(0, 1).total == 8
}

fn c_names(count: Size) -> List<Text> { List.filled_by(count, index => "c{index}") }

const c0_to_c19 = Plan {
  periods: 28,
  cap: 10,
  epsilon: 1,
  categories: c_names(20).map(name => Category { name }),
}

// A plan searches for up to eight names, and makes an index for more.
test "a plan and a run find the same categories for eight names and for nine" {
  var run = Run.new(c0_to_c19)
  close_until(edit run, 1)
  (chosen, error) =
    each((c_names(8), "200.00"), (c_names(9), "212.13"), (c_names(8) + c_names(1), "200.00"))

  expect c0_to_c19.standard_error_of(chosen, 0, 1).to_fixed(2) == error
  expect run.estimate_of(chosen, 0, 1).standard_error.to_fixed(2) == error

  unknown = c_names(8) + ["c20"]
  expect c0_to_c19.standard_error_of(unknown, 0, 1) fails :unknown_category
  expect run.estimate_of(unknown, 0, 1) fails :unknown_category
}

test "an empty choice of categories is refused if its range is, and otherwise gives 0" {
  var run = Run.new(c0_to_c19)
  close_until(edit run, 1)
  expect run.estimate_of([], each(0, 2), 2) fails :still_open
  expect run.estimate_of([], 1, 0) fails :backward_range
  expect run.estimate_of([], 0, 1) == Estimate { total: 0, standard_error: 0.0 }
}

test "an extended run's whole total has more error than that of a run planned that long" {
  var run = Run.new(pilot)
  run.extend(256)
  expect run.plan.standard_error(0, 256).to_fixed(2) == "199.50"
  expect Plan { ..pilot, periods: 256 }.standard_error(0, 256).to_fixed(2) == "127.28"
}

test "a plan that's copied from an extended run keeps that run's noise" {
  var extended = Run.new(pilot)
  extended.extend(365)
  var run = Run.new(Plan { ..extended.plan, periods: 7 })
  close_until(edit run, 1)
  expect run.estimate(0, 1).standard_error.to_fixed(2) == "70.71"
  expect Plan { ..pilot, periods: 7 }.standard_error(0, 1).to_fixed(2) == "42.42"
}
