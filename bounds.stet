// How large each number in a run can be. The claims say why each bound is enough, and why the sums
// fit in an i128. None of these limits what a plan can ask for.

// An Int has room for blocks of this many lengths.
pub const max_levels = 63

// The most blocks that make up one range, which is two for each level.
pub const max_cover_blocks = 2 * max_levels

// Each of the sampler's loops gives up after this many rounds, so that a stuck source of bits can't
// hang its caller. With fair bits, the chance of that is under 2^-500 for each draw.
pub const max_rounds = 1000

// README.md promises this number, and its odds are worked out from it.
claim max_rounds == 1000

// The largest numerator or denominator of a scale. There's room for any cap, times any count of
// levels, times the million that epsilon is counted in.
pub const max_term: i128 = 1 << 90

claim Int.max_value() * max_levels * 1_000_000 <= max_term

// The largest draw, of either sign. A draw is under `max_rounds` times its scale.
pub const max_noise: i128 = 1 << 100

claim max_rounds * max_term <= max_noise

// How many different numbers the sampler makes from two words. It's the largest power of two in an
// i128, and more than any limit that the sampler picks a number below.
pub const wide_span: i128 = 1 << 126

claim max_rounds * max_term <= wide_span <= i128.max_value()

// The largest exact total, even of all the columns together. A Map holds 2^56 contributors at most,
// and what each has spent is an Int.
pub const max_total: i128 = 1 << 119

claim (1 << 56) * Int.max_value() <= max_total

// The largest total of a block with its noise, of either sign. One column's answer adds these up.
pub const max_noisy_total: i128 = 1 << 120

claim max_total + max_noise <= max_noisy_total
claim max_cover_blocks * max_noisy_total <= i128.max_value()

// The answers of this many columns always add up within an i128, since they share `max_total` and
// only their noise grows. More can only overflow if the bits or the save were rigged, and then the
// question is refused as damaged.
pub const columns_sure_to_fit = 1 << 19

claim max_cover_blocks * (max_total + columns_sure_to_fit * max_noise) <= i128.max_value()
