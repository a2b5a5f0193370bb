import random

const draw_count = 40_000

fn sample(scale: Scale) -> List<i128> {
  var rng = random.new(1), draws = List<i128>()
  for _ in 0..draw_count { draws.push(draw(scale, () => rng.next())) }
  draws
}

// Whether a count is within four standard deviations of what that chance would give.
fn is_plausible(count: Int, chance: F64) -> Bool {
  mean = chance * F64(draw_count)
  (F64(count) - mean).abs() <= 4.0 * (mean * (1.0 - chance)).sqrt()
}

test "each small value comes up as often as the distribution says" {
  (numerator, denominator) = each((1, 1), (1, 2), (7, 3), (5, 1))
  draws = sample(Scale { numerator, denominator })
  ratio = (-F64(denominator) / F64(numerator)).exp()
  for value in -4..=4 {
    chance = (1.0 - ratio) / (1.0 + ratio) * ratio.powi(value.abs())
    expect is_plausible(draws.count(noise => noise == value), chance)
  }
}

test "the largest scale has the right tails, and random low bits" {
  numerator: Term = 1 << 90
  draws = sample(Scale { numerator, denominator: 1 })
  for quarters in [1, 2, 3, 4, 6, 8, 16, 24] {
    chance = (-F64(quarters) / 4.0).exp() / 2.0
    expect is_plausible(draws.count(noise => noise >= numerator / 4 * quarters), chance)
    expect is_plausible(draws.count(noise => -noise >= numerator / 4 * quarters), chance)
  }

  expect is_plausible(draws.count(noise => noise % 8 == 0), 0.125)
}

test "a number past the last whole multiple is drawn again" {
  // 2^126 - 1 is a multiple of 3, and is the only number that has to be skipped.
  var words: List<u64> = [u64.max_value(), u64.max_value(), 0, 5].reversed()
  expect below(3, () => words.pop() else panic("four words are enough")) == 2
}

test "a stuck source fails, and doesn't hang" {
  word = each(u64(0), u64.max_value())
  expect draw(Scale { numerator: 7, denominator: 3 }, () => word) fails NotRandom {}
}

test "fair bits give a value at any scale" (scale: Scale, seed: Int) {
  var rng = random.new(seed)
  expect draw(scale, () => rng.next()) succeeds
}
