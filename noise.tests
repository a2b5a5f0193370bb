import random

const draw_count = 40_000

fn sample(scale: Scale) -> List<i128> {
  var rng = random.new(1), draws = List<i128>(), sampler = Sampler.new()
  for _ in 0..draw_count { draws.push(sampler.draw(scale, () => rng.next())) }
  draws
}

// Whether a count is within four standard deviations of what that chance would give.
fn is_plausible(count: Int, chance: F64) -> Bool {
  mean = chance * F64(draw_count)
  (F64(count) - mean).abs() <= 4.0 * (mean * (1.0 - chance)).sqrt()
}

test "each small value comes up as often as the distribution says" {
  (numerator, denominator) = each((1, 1), (1, 2), (7, 3), (5, 1))
  draws = sample(Scale { numerator, denominator })
  ratio = (-F64(denominator) / F64(numerator)).exp()
  for value in -4..=4 {
    chance = (1.0 - ratio) / (1.0 + ratio) * ratio.powi(value.abs())
    expect is_plausible(draws.count(noise => noise == value), chance)
  }
}

test "the largest scale has the right tails, and random low bits" {
  numerator: Term = 1 << 90
  draws = sample(Scale { numerator, denominator: 1 })
  for quarters in [1, 2, 3, 4, 6, 8, 16, 24] {
    chance = (-F64(quarters) / 4.0).exp() / 2.0
    expect is_plausible(draws.count(noise => noise >= numerator / 4 * quarters), chance)
    expect is_plausible(draws.count(noise => -noise >= numerator / 4 * quarters), chance)
  }

  expect is_plausible(draws.count(noise => noise % 8 == 0), 0.125)
}

// Adds up the variance from each value's chance, until the rest are too rare to matter.
fn summed_deviation(scale: F64) -> F64 {
  var weight = 1.0, squares = 0.0
  for size in 1..=(60.0 * scale).to_int_clamped(10, 1_000_000) {
    chance = (-F64(size) / scale).exp()
    weight += 2.0 * chance
    squares += 2.0 * chance * F64(size * size)
  }

  (squares / weight).sqrt()
}

test "the standard deviation is the distribution's, from tiny scales to the largest" {
  denominator = each(1, 300, 1_000_000, Int.max_value())
  for bits in 0..=90 {
    numerator: Term = 1 << bits
    scale = F64(numerator) / F64(denominator)

    // At a large scale, the distribution is as wide as the continuous one.
    expected = if scale < 1000.0 { summed_deviation(scale) } else { 2.0.sqrt() * scale }
    stated = Scale { numerator, denominator }.standard_deviation()
    expect (stated - expected).abs() <= 1e-7 * expected + 1e-100
  }
}

// Returns the words that make `below` pick these numbers, in turn.
fn words_for(numbers: [i128]) -> List<u64> {
  numbers.flat_map(number => [u64(number >> 64) << 2, u64.wrap(number)])
}

// Returns the words that lead a draw to `steps`, which no sample could reach if it's far out.
fn path_to(steps: i128, numerator: Term, is_positive: Bool) -> List<u64> {
  var words = words_for([steps % numerator, numerator - 1])
  for _ in 0..Int(steps / numerator) { words.extend(words_for([0, 0, 1])) }
  words + words_for([0, 1]) + [if is_positive { 0 } else { 1 }]
}

fn draw_from(scale: Scale, words: [u64]) -> i128 {
  var used = 0, sampler = Sampler.new()
  value = sampler.draw(scale, () => {
    used += 1
    words[used - 1]
  })

  expect used == words.size
  value
}

// A value that couldn't be drawn would leave an answer that only one of two data sets could give.
test "every value within 1000 scales can be drawn" {
  scale = Scale { numerator: 2, denominator: 3 }
  for size in 1..667 {
    expect draw_from(scale, path_to(3 * size, 2, true)) == size
    expect draw_from(scale, path_to(3 * size, 2, false)) == -size
  }
}

test "the far tail can be reached at any scale" (scale: Scale, is_positive: Bool) {
  steps = scale.numerator * each(10, 100, 1000) - 1
  size = steps / scale.denominator
  value = draw_from(scale, path_to(steps, scale.numerator, is_positive or size == 0))
  expect value == if is_positive { size } else { -size }
}

test "a draw past 1000 scales fails, and isn't cut down to fit" {
  expect draw_from(
    Scale { numerator: 7, denominator: 3 },
    path_to(7000, 7, true),
  ) fails NotRandom {}
}

test "a source that only ever gives -0 fails" {
  minus_zero = path_to(0, 7, false)
  words = List.filled(1000, minus_zero).flat_map(round => round)
  expect draw_from(Scale { numerator: 7, denominator: 3 }, words) fails NotRandom {}
}

test "a number past the last whole multiple is drawn again" {
  // 2^126 - 1 is a multiple of 3, and is the only number that has to be skipped.
  var words: List<u64> = [u64.max_value(), u64.max_value(), 0, 5].reversed()
  var sampler = Sampler.new()
  expect sampler.below(3, () => words.pop() else panic("four words are enough")) == 2
}

test "a source that's stuck at all zeros or all ones fails, and doesn't hang" {
  word = each(u64(0), u64.max_value())
  var sampler = Sampler.new()
  expect sampler.draw(Scale { numerator: 7, denominator: 3 }, () => word) fails NotRandom {}
}

test "fair bits give a value at any scale" (scale: Scale, seed: Int) {
  var rng = random.new(seed), sampler = Sampler.new()
  expect sampler.draw(scale, () => rng.next()) succeeds
}
