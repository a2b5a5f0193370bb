import random
import /tests/helpers {
  close_until, exact_features, refusal_of, twenty_features, week, with_categories, year,
}

test "periods close once, in order" {
  var run = Run.new(week), rng = random.new(1)
  expect run.close(each(1, 6), () => rng.next()) fails :earlier_period_open
  run.close(0, () => rng.next())
  expect run.close(0, () => rng.next()) fails :already_closed
  expect run.closed() == 1
}

test "a period stays open if its bits are stuck" {
  var run = Run.new(week), rng = random.new(1)
  expect run.close(0, () => 0) fails :not_random
  expect run.estimate(0, 1) fails :still_open
  expect run.close(0, () => rng.next()) succeeds
}

test "a close whose bits repeat one word is refused, and changes nothing" {
  var run = Run.new(year), rng = random.new(1)
  for person in 0..7 { _ = run.add("person {person}", 0) }
  close_until(edit run, 1)
  saved = run.save()
  expect run.close(1, () => 12345) fails :not_random
  expect run.closed() == 1 and run.save() == saved
  expect run.estimate(0, 2) fails :still_open
  expect run.close(1, () => rng.next()) succeeds
}

test "a close on one repeated word is refused even if it completes only one block" {
  var run = Run.new(year)
  expect run.close(0, () => 7) fails :not_random
}

type EarlyPeriod = Int where 0 <= it <= 32

test "no word closes a period by itself, in any plan" (plan: Plan, early: EarlyPeriod, word: u64) {
  var run = Run.new(plan)
  period = min(early, plan.periods - 1)
  _ = run.add("ann", period, 1, plan.categories.first()?.name)
  close_until(edit run, period)
  saved = run.save()
  expect run.close(period, () => word) fails :not_random
  expect run.save() == saved
}

test "a close's other refusals come before the one for a repeated word" {
  var run = Run.new(year)
  close_until(edit run, 1)
  expect run.close(0, () => 12345) fails :already_closed
  expect run.close(2, () => 12345) fails :earlier_period_open
  expect run.close(365, () => 12345) fails :beyond_horizon
}

test "one word that differs is enough for a close, wherever it comes" {
  words: List<u64> = each([1, 1, 1, 1, 1, 1, 1, 1, 0], [0, 0, 0, 0, 0, 0, 0, 1, 0])
  var run = Run.new(Plan { periods: 1, cap: 1, epsilon: 1 }), left = words.reversed()
  _ = run.add("ann", 0)
  run.close(0, () => left.pop() else panic("nine words are enough"))
  expect left.is_empty() and run.estimate(0, 1).total == 1
}

// Gives one word a number of times, and fair ones after that.
type StickyBits { word: u64, repeats: Int, rng: random.Rng = random.new(1), given: List<u64> = [] }

fn StickyBits.next(edit self) -> u64 {
  word = if @given.size < @repeats { @word } else { @rng.next() }
  @given.push(word)
  word
}

// Period 3 completes three blocks, so one word may last for some of them and not for the rest.
test "a close is refused just if all its words are equal, whatever was contributed" {
  (word, amount) = (each<u64>(1, 7, 12345), each(0, 5))
  for repeats in 0..80 {
    var bits = StickyBits { word, repeats }, same_bits = StickyBits { word, repeats }
    var run = Run.new(year), sampler = Sampler.new()
    _ = run.add("ann", 3, amount)
    close_until(edit run, 3)
    refusal = refusal_of(() => run.close(3, () => bits.next()))

    var totals = List<i128>()
    for _ in 0..3 {
      totals.push(amount + sampler.draw(year.noise_scale(3), () => same_bits.next()))
    }

    expect bits.given == same_bits.given
    if bits.given.all(given => given == word) {
      expect refusal == :not_random
    } else {
      expect refusal is none and [3, 2, 0].map(start => run.estimate(start, 4).total) == totals
    }
  }
}

test "a close that's refused closes no category" {
  var run = Run.new(twenty_features), rng = random.new(1), given = 0
  saved = run.save()
  expect run.close(0, () => 12345) fails :not_random
  expect run.closed() == 0 and run.save() == saved

  // The first few categories get their noise, and then a draw gives up.
  expect run.close(0, () => {
    given += 1
    if given <= 100 { rng.next() } else { u64.max_value() }
  }) fails :not_random

  expect run.closed() == 0 and run.save() == saved
  expect run.close(0, () => rng.next()) succeeds
}

test "the words of a close are judged together, and not a category at a time" {
  var run = Run.new(Plan { ..twenty_features, categories: exact_features.categories })

  // Each category's draw reads nine equal words.
  var left = [u64(7), 12345, 7].flat_map(word => List.filled(9, word))
  run.close(0, () => left.pop() else panic("27 words are enough"))
  expect left.is_empty()
}

test "all through a long run, each block's noise is the next draw from the caller's bits" {
  var run = Run.new(Plan { periods: 5000, cap: 7, epsilon: 0.5 })
  var rng = random.new(1), same_rng = random.new(1), sampler = Sampler.new()
  scale = noise.Scale { numerator: 7 * 13 * 1_000_000, denominator: 500_000 }
  for end in 1..=5000 {
    _ = run.add("person {end}", end - 1, 3)
    run.close(end - 1, () => rng.next())
    if end % 1500 == 0 { run = Run.restore(run.save()) }

    var length = 1
    while end % length == 0 {
      drawn = sampler.draw(scale, () => same_rng.next())
      expect run.estimate(end - length, end).total == 3 * length + drawn
      length *= 2
    }
  }
}

test "each category's blocks get the next draws, at the scale of a plan without categories" {
  var run = Run.new(with_categories(year, 5))
  var rng = random.new(1), same_rng = random.new(1), sampler = Sampler.new()
  for period in 0..40 {
    run.close(period, () => rng.next())
    for total in run.trees.flat_map(tree => tree.rows[period]) {
      expect total == sampler.draw(year.noise_scale(period), () => same_rng.next())
    }
  }
}
