// Whole-number noise from the discrete Laplace distribution, in which the chance of n is
// proportional to exp(-|n| / scale).
//
// The sampler is from Canonne, Kamath and Steinke, "The Discrete Gaussian for Differential Privacy"
// (2020). It uses only integers, since rounding a float leaves gaps in the distribution, and those
// can give the true total away.

must not panic

// Each loop below gives up after this many rounds, so that a stuck source of bits can't hang its
// caller. With fair bits, the chance of that is under 2^-500 for each draw.
const max_rounds = 1000

// There's room here for any cap, times any count of levels, times a million.
pub type Term = i128 where 1 <= it <= 1 << 90

// A draw is under `max_rounds` times the largest scale.
pub type Noise = i128 where -(1 << 100) <= it <= 1 << 100

pub data Scale { numerator: Term, denominator: Term }

pub data NotRandom {}

// The least and the greatest of the words that some draws have read. It starts out empty.
pub data WordRange { least: u64 = u64.max_value(), greatest: u64 = 0 }

pub fn WordRange.has_different_words(self) -> Bool { @least < @greatest }

// Returns the standard deviation of one draw. Floats are safe here, since this depends on no data.
pub fn Scale.standard_deviation(self) -> F64 {
  // The variance is 2r / (1 - r)^2, where r is exp(-1 / scale). Written with sinh, it stays
  // accurate when r is close to 1.
  0.5.sqrt() / (0.5 * F64(@denominator) / F64(@numerator)).sinh()
}

pub fn Scale.variance(self) -> F64 {
  deviation = @standard_deviation()
  deviation * deviation
}

// `random_bits` can't fail. If it could, a caller would try again, and that would favor the short
// draws, which are the ones with little noise.
//
// Each word that's read is added to `seen`, which has no effect on the draw.
pub fn draw(scale: Scale, random_bits: fn() -> u64, edit seen: WordRange) -> Noise fails NotRandom {
  claim is_widened(old seen, seen)

  // The first value that comes up is the one that's returned, however large it is.
  claim before try_draw(tried, _) { tried == scale and not try_draw returned some(_) }
  claim if succeeds { last try_draw returned some(value) and result == value }
  claim if fails { try_draw failed _ or try_draw.calls.size == 1000 }

  for _ in 0..max_rounds {
    invariant is_widened(old seen, seen)

    if try_draw(scale, random_bits, edit seen) is some(value) { return value }
  }

  fail NotRandom {}
}

// Returns none if the draw has to start again.
fn try_draw(scale: Scale, random_bits: fn() -> u64, edit seen: WordRange) -> Noise?
    fails NotRandom {
  claim is_widened(old seen, seen)

  // Nothing limits the size. If anything did, the answers past that limit could only come about
  // with a given person in the data.
  claim if succeeds {
    last try_remainder(scale.numerator) returned none and result is none
      or last try_remainder(scale.numerator) returned some(remainder)
        and last count_successes returned quotient
        and last is_heads returned is_positive
        and is_signed(
          result,
          (remainder + scale.numerator * quotient) / scale.denominator,
          is_positive,
        )
  }

  claim try_remainder.calls.size == 1
    and count_successes.calls.size <= 1
    and is_heads.calls.size <= 1
  claim if fails { try_remainder failed _ or count_successes failed _ }

  // The chance of each `steps` is proportional to exp(-steps / numerator). Its remainder and its
  // quotient by the numerator are independent, and are drawn separately.
  remainder = try try_remainder(scale.numerator, random_bits, edit seen)
  steps = remainder + scale.numerator * count_successes(random_bits, edit seen)

  size = steps / scale.denominator
  if is_heads(random_bits, edit seen) { return size }

  // Accepting -0 as well as 0 would make it twice as likely as it should be.
  if size == 0 { none } else { -size }
}

spec fn is_signed(value: i128?, size: Int, is_positive: Bool) -> Bool {
  match value {
    some(number) => if is_positive { number == size } else { number == -size and size != 0 }
    none => size == 0 and not is_positive
  }
}

// Picks a number below `limit`, and keeps it with a chance of exp(-number / limit).
fn try_remainder(limit: Term, random_bits: fn() -> u64, edit seen: WordRange) -> i128?
    fails NotRandom {
  claim is_widened(old seen, seen)
  claim if succeeds and result is some(kept) { 0 <= kept < limit }
  claim before exp_chance(part, whole, _) {
    whole == limit and below.calls.size == 1 and below(limit) returned (part)
  }

  claim if succeeds {
    exp_chance.calls.size == 1
      and last exp_chance(part) returned is_kept
      and result == if is_kept { some(part) } else { none }
  }

  claim if fails { below failed _ or exp_chance failed _ }

  remainder = below(limit, random_bits, edit seen)
  if exp_chance(remainder, limit, random_bits, edit seen) { remainder } else { none }
}

// Returns how many tries in a row succeed, when each has a chance of exp(-1).
fn count_successes(random_bits: fn() -> u64, edit seen: WordRange) -> Int fails NotRandom {
  claim is_widened(old seen, seen)
  claim if succeeds { 0 <= result < max_rounds }
  claim before exp_chance(part, whole, _) {
    part == 1 and whole == 1 and not exp_chance returned false
  }

  claim if succeeds {
    exp_chance.calls.size == result + 1 and last exp_chance returned false
  }

  claim if fails { exp_chance failed _ or exp_chance.calls.size == 1000 }

  for count in 0..max_rounds {
    invariant is_widened(old seen, seen)

    if not exp_chance(1, 1, random_bits, edit seen) { return count }
  }

  fail NotRandom {}
}

// Returns true with a chance of exp(-x), where x is part / whole. Round k is reached and passed
// with a chance of x^k / k!, so the chances of stopping in an odd round add up to the series for
// exp(-x).
fn exp_chance(part: i128, whole: Term, random_bits: fn() -> u64, edit seen: WordRange) -> Bool
    fails NotRandom {
  require 0 <= part <= whole
  claim is_widened(old seen, seen)
  claim before below(limit, _) {
    limit == whole * (below.calls.size + 1) and every below returned earlier { earlier < part }
  }

  claim if succeeds {
    last below returned number and number >= part and result == (below.calls.size % 2 == 1)
  }

  claim if fails { below failed _ or below.calls.size == 1000 }

  for round in 1..=max_rounds {
    if below(whole * round, random_bits, edit seen) >= part { return round % 2 == 1 }
  }

  fail NotRandom {}
}

// Returns a number from 0 to limit - 1, each equally likely.
fn below(limit: i128, random_bits: fn() -> u64, edit seen: WordRange) -> i128 fails NotRandom {
  require 1 <= limit <= 1 << 100
  claim is_widened(old seen, seen)
  claim if succeeds { 0 <= result < limit }
  claim before wide_number(_) {
    every wide_number returned earlier { not is_fair(earlier, limit) }
  }

  claim if succeeds {
    last wide_number returned number and is_fair(number, limit) and result == number % limit
  }

  claim if fails { wide_number.calls.size == 1000 }

  // Past the last multiple of `limit`, the low remainders would get one more chance than the rest.
  span: i128 = 1 << 126
  fair_span = span - span % limit
  for _ in 0..max_rounds {
    invariant is_widened(old seen, seen)

    number = wide_number(random_bits, edit seen)
    proof fair_numbers_come_first(number, limit)
    if number < fair_span { return number % limit }
  }

  fail NotRandom {}
}

// Whether `number` is in a whole stretch of `limit` wide numbers, which has each remainder once.
spec fn is_fair(number: Int, limit: Int) -> Bool {
  limit >= 1 and number - number % limit + limit <= 1 << 126
}

proof fn fair_numbers_come_first(number: Int, limit: Int) {
  require number >= 0 and limit >= 1
  claim is_fair(number, limit) == (number < (1 << 126) - (1 << 126) % limit)
}

// Returns a number of 126 bits.
fn wide_number(random_bits: fn() -> u64, edit seen: WordRange) -> i128 {
  claim is_widened(old seen, seen)
  claim 0 <= result < 1 << 126
  claim next_word.calls.size == 2
    and next_word.calls[0].result is some(first)
    and next_word.calls[1].result is some(second)
    and result == (first / 4) * (1 << 64) + second

  high = i128(next_word(random_bits, edit seen) >> 2)
  (high << 64) + next_word(random_bits, edit seen)
}

fn is_heads(random_bits: fn() -> u64, edit seen: WordRange) -> Bool {
  claim is_widened(old seen, seen)
  claim next_word.calls.size == 1 and last next_word returned word and result == (word % 2 == 0)

  (next_word(random_bits, edit seen) & 1) == 0
}

// Every word is read here, since a claim can't name the calls of a function parameter.
fn next_word(random_bits: fn() -> u64, edit seen: WordRange) -> u64 {
  claim is_widened(old seen, seen)
  claim note_word.calls.size == 1 and last note_word(noted) returned _ and result == noted

  word = random_bits()
  note_word(word)
  seen = WordRange { least: min(seen.least, word), greatest: max(seen.greatest, word) }
  word
}

// Does nothing. Claims name this call, to see each word as it's read.
fn note_word(_word: u64) {}

pub spec fn words_differed() -> Bool {
  any note_word(one) returned _ {
    any note_word(other) returned _ { one != other }
  }
}

// Whether `after` is `before`, made just wide enough for the words that have been read.
pub spec fn is_widened(before: WordRange, after: WordRange) -> Bool {
  after.least <= before.least
    and after.greatest >= before.greatest
    and every note_word(word) returned _ { after.least <= word <= after.greatest }
    and (after.least == before.least or note_word(after.least) returned _)
    and (after.greatest == before.greatest or note_word(after.greatest) returned _)
}
