// Whole-number noise from the discrete Laplace distribution, in which the chance of n is
// proportional to exp(-|n| / scale).
//
// The sampler is from Canonne, Kamath and Steinke, "The Discrete Gaussian for Differential Privacy"
// (2020). It uses only integers, since rounding a float leaves gaps in the distribution, and those
// can give the true total away.
//
// `draw` and `try_draw` are the paper's Algorithm 2, and `exp_chance` is its Algorithm 1. Their
// comments give each step in the paper's letters, where the scale is t / s.

import ./bounds { max_noise, max_rounds, max_term, wide_span }

must not panic

pub type Term = i128 where 1 <= it <= max_term
pub type Noise = i128 where -max_noise <= it <= max_noise

pub data Scale { numerator: Term, denominator: Term }

// Returns the standard deviation of one draw. Floats are safe here, since this depends on no data.
pub fn Scale.standard_deviation(self) -> F64 {
  // The variance is 2r / (1 - r)^2, where r is exp(-1 / scale). Written with sinh, it stays
  // accurate when r is close to 1.
  0.5.sqrt() / (0.5 * F64(@denominator) / F64(@numerator)).sinh()
}

pub fn Scale.variance(self) -> F64 {
  deviation = @standard_deviation()
  deviation * deviation
}

pub data NotRandom {}

// Makes the draws of one close. It keeps the least and the greatest of the words that they've read,
// for `has_different_words`, and those have no effect on any draw.
pub type Sampler { least: u64, greatest: u64 }
  claim every method { is_widened(old self, self) }

pub fn Sampler.new() -> Sampler { Sampler { least: u64.max_value(), greatest: 0 } }

pub fn Sampler.has_different_words(self) -> Bool { @least < @greatest }

// `random_bits` can't fail. If it could, a caller would try again, and that would favor the short
// draws, which are the ones with little noise.
pub fn Sampler.draw(edit self, scale: Scale, random_bits: fn() -> u64) -> Noise fails NotRandom {
  // The first value that comes up is the one that's returned, however large it is.
  claim before Sampler.try_draw(scale: tried) {
    tried == scale and not Sampler.try_draw returned some(_)
  }

  claim if succeeds {
    last Sampler.try_draw returned some(value) and result == value
  }

  claim if fails {
    Sampler.try_draw failed _ or Sampler.try_draw.calls.size == max_rounds
  }

  for _ in 0..max_rounds {
    if @try_draw(scale, random_bits) is some(value) { return value }
  }

  fail NotRandom {}
}

// Returns none where the paper says to reject and restart.
fn Sampler.try_draw(edit self, scale: Scale, random_bits: fn() -> u64) -> Noise? fails NotRandom {
  // Nothing limits the size. If anything did, the answers past that limit could only come about
  // with a given person in the data.
  claim if succeeds {
    last Sampler.try_remainder(limit: scale.numerator) returned none and result is none
      or last Sampler.try_remainder(limit: scale.numerator) returned some(remainder)
        and last Sampler.count_successes returned quotient
        and last Sampler.is_heads returned is_positive
        and is_signed(
          result,
          (remainder + scale.numerator * quotient) / scale.denominator,
          is_positive,
        )
  }

  claim Sampler.try_remainder.calls.size == 1
    and Sampler.count_successes.calls.size <= 1
    and Sampler.is_heads.calls.size <= 1
  claim if fails {
    Sampler.try_remainder failed _ or Sampler.count_successes failed _
  }

  // The chance of each `steps` is proportional to exp(-steps / numerator). Its remainder and its
  // quotient by the numerator are independent, and are drawn separately.
  remainder = try @try_remainder(scale.numerator, random_bits)  // U
  quotient = @count_successes(random_bits)                      // V
  steps = remainder + scale.numerator * quotient                // X = U + t * V
  size = steps / scale.denominator                              // Y = floor(X / s)
  if @is_heads(random_bits) { return size }                     // B = 0, so Z = Y

  // B = 1, so Z = -Y. Accepting -0 as well as 0 would make it twice as likely as it should be.
  if size == 0 { none } else { -size }
}

// Picks a number below `limit`, and keeps it with a chance of exp(-number / limit). The paper calls
// the number U, and whether it's kept D.
fn Sampler.try_remainder(edit self, limit: Term, random_bits: fn() -> u64) -> i128?
    fails NotRandom {
  claim if succeeds and result is some(kept) { 0 <= kept < limit }
  claim before Sampler.exp_chance(_, part, whole) {
    whole == limit and Sampler.below.calls.size == 1 and Sampler.below(limit: limit) returned (part)
  }

  claim if succeeds {
    Sampler.exp_chance.calls.size == 1
      and last Sampler.exp_chance(_, part) returned is_kept
      and result == if is_kept { some(part) } else { none }
  }

  claim if fails { Sampler.below failed _ or Sampler.exp_chance failed _ }

  remainder = @below(limit, random_bits)
  if @exp_chance(remainder, limit, random_bits) { remainder } else { none }
}

// Returns how many tries in a row succeed, when each has a chance of exp(-1). The paper calls each
// try A, and the count V.
fn Sampler.count_successes(edit self, random_bits: fn() -> u64) -> Int fails NotRandom {
  claim if succeeds { 0 <= result < max_rounds }
  claim before Sampler.exp_chance(_, part, whole) {
    part == 1 and whole == 1 and not Sampler.exp_chance returned false
  }

  claim if succeeds {
    Sampler.exp_chance.calls.size == result + 1 and last Sampler.exp_chance returned false
  }

  claim if fails {
    Sampler.exp_chance failed _ or Sampler.exp_chance.calls.size == max_rounds
  }

  for count in 0..max_rounds {
    if not @exp_chance(1, 1, random_bits) { return count }
  }

  fail NotRandom {}
}

// Returns true with a chance of exp(-x), where x is part / whole. Round K is reached and passed
// with a chance of x^K / K!, so the chances of stopping in an odd round add up to the series for
// exp(-x).
fn Sampler.exp_chance(edit self, part: i128, whole: Term, random_bits: fn() -> u64) -> Bool
    fails NotRandom {
  require 0 <= part <= whole
  claim before Sampler.below(_, limit) {
    limit == whole * (Sampler.below.calls.size + 1)
      and every Sampler.below returned earlier { earlier < part }
  }

  claim if succeeds {
    last Sampler.below returned number
      and number >= part
      and result == (Sampler.below.calls.size % 2 == 1)
  }

  claim if fails {
    Sampler.below failed _ or Sampler.below.calls.size == max_rounds
  }

  for round in 1..=max_rounds {
    is_passed = @below(whole * round, random_bits) < part  // A, with a chance of x / K
    if not is_passed { return round % 2 == 1 }
  }

  fail NotRandom {}
}

// The paper takes fair numbers and coins as given. The rest of the sampler makes them from words.

// Returns a number from 0 to limit - 1, each equally likely.
fn Sampler.below(edit self, limit: i128, random_bits: fn() -> u64) -> i128 fails NotRandom {
  require 1 <= limit <= max_rounds * max_term
  claim if succeeds { 0 <= result < limit }
  claim before Sampler.wide_number {
    every Sampler.wide_number returned earlier { not is_fair(earlier, limit) }
  }

  claim if succeeds {
    last Sampler.wide_number returned number and is_fair(number, limit) and result == number % limit
  }

  claim if fails { Sampler.wide_number.calls.size == max_rounds }

  // Past the last multiple of `limit`, the low remainders would get one more chance than the rest.
  fair_span = wide_span - wide_span % limit
  for _ in 0..max_rounds {
    number = @wide_number(random_bits)
    proof fair_numbers_come_first(number, limit)
    if number < fair_span { return number % limit }
  }

  fail NotRandom {}
}

// Returns a number below `wide_span`, from 62 bits of one word and all 64 of the next.
fn Sampler.wide_number(edit self, random_bits: fn() -> u64) -> i128 {
  claim 0 <= result < wide_span and wide_span == (1 << 62) * (1 << 64)
  claim Sampler.next_word.calls.size == 2
    and Sampler.next_word.calls[0].result is some(first)
    and Sampler.next_word.calls[1].result is some(second)
    and result == (first / 4) * (1 << 64) + second

  high = i128(@next_word(random_bits) >> 2)
  (high << 64) + @next_word(random_bits)
}

fn Sampler.is_heads(edit self, random_bits: fn() -> u64) -> Bool {
  claim Sampler.next_word.calls.size == 1
    and last Sampler.next_word returned word
    and result == (word % 2 == 0)

  (@next_word(random_bits) & 1) == 0
}

// Every word is read here, since a claim can't name the calls of a function parameter.
fn Sampler.next_word(edit self, random_bits: fn() -> u64) -> u64 {
  claim note_word.calls.size == 1 and last note_word(noted) returned _ and result == noted

  word = random_bits()
  note_word(word)
  @least = min(@least, word)
  @greatest = max(@greatest, word)
  word
}

// Does nothing. Claims name this call, to see each word as it's read.
fn note_word(_word: u64) {}

spec fn is_signed(value: i128?, size: Int, is_positive: Bool) -> Bool {
  match value {
    some(number) => if is_positive { number == size } else { number == -size and size != 0 }
    none => size == 0 and not is_positive
  }
}

// Whether `number` is in a whole stretch of `limit` wide numbers, which has each remainder once.
spec fn is_fair(number: Int, limit: Int) -> Bool {
  limit >= 1 and number - number % limit + limit <= wide_span
}

pub spec fn words_differed() -> Bool {
  any note_word(one) returned _ {
    any note_word(other) returned _ { one != other }
  }
}

// Whether `after` is `before`, made just wide enough for the words that have been read.
pub spec fn is_widened(before: Sampler, after: Sampler) -> Bool {
  after.least <= before.least
    and after.greatest >= before.greatest
    and every note_word(word) returned _ { after.least <= word <= after.greatest }
    and (after.least == before.least or note_word(after.least) returned _)
    and (after.greatest == before.greatest or note_word(after.greatest) returned _)
}

proof fn fair_numbers_come_first(number: Int, limit: Int) {
  require number >= 0 and limit >= 1
  claim is_fair(number, limit) == (number < wide_span - wide_span % limit)
}
