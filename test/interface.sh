#!/bin/sh
# Lists all that an importer can use, as the compiler sees it. The claims in totals.stet can't stop
# a new call from comparing ledgers, from passing on what `add` or `save` returns, or from using a
# new method of Ledger, so any change to the list fails here.
#
# Before you add a line, make sure that it tells a caller nothing about the contributions but noisy
# totals of closed periods, and give it a claim that says what it returns.
set -eu

expected=$(mktemp)
trap 'rm -f "$expected"' EXIT

cat > "$expected" <<'END'
totals.stet
totals has: Cap Categories Category CategoryEstimate CategoryName Epsilon Estimate Limit Millionths Periods Plan Refusal Run no_limit
pub type Cap = ledger.Cap
pub type Limit = tally.Limit
pub const no_limit: i128 = 1 << 63
pub type Refusal = | negative_period | beyond_horizon | already_closed | still_open | earlier_period_open | backward_range | negative_amount | not_random | damaged | unknown_category | shorter_horizon
Refusal is Shown
pub unique type Run { pub readonly plan: Plan, … }
pub fn Run.new(plan: Plan) -> Run
pub fn Run.closed(self) -> Int
pub fn Run.add(edit self, contributor: Str, period: Int, amount: Int = 1, category: Str? = none) -> Int fails Refusal
pub fn Run.extend(edit self, periods: Int) fails Refusal
totals/plan.stet (part of totals)
pub type Periods = Int where it >= 1
pub type Millionths = Decimal(6)
pub type Epsilon = Millionths where it > 0
pub type CategoryName = Text where not it.is_empty()
pub data Category {
  name: CategoryName,
  limit: i128 where 1 <= it <= no_limit = no_limit,
}
pub type Categories = List<Category> where if it.size <= short_list { every later in 0..it.size { every earlier in 0..later { it[earlier].name != it[later].name } } } else { has_distinct_names(it) }
pub data Plan {
  periods: Periods,
  cap: Cap,
  epsilon: Epsilon,
  categories: Categories = [],
  original_periods: Periods? = none,
}
totals/closing.stet (part of totals)
pub fn Run.close(edit self, period: Int, random_bits: fn() -> u64) fails Refusal
totals/answers.stet (part of totals)
pub data Estimate {
  total: i128,
  standard_error: F64,
}
pub data CategoryEstimate { name: Text, total: i128, standard_error: F64 }
pub fn Run.estimate(self, start: Int, end: Int) -> Estimate fails Refusal
pub fn Run.estimate_of(self, chosen: [Text], start: Int, end: Int) -> Estimate fails Refusal
pub fn Run.breakdown(self, start: Int, end: Int) -> List<CategoryEstimate> fails Refusal
totals/errors.stet (part of totals)
pub fn Plan.standard_error(self, start: Int, end: Int) -> F64 fails Refusal
pub fn Plan.standard_error_of(self, chosen: [Text], start: Int, end: Int) -> F64 fails Refusal
totals/saving.stet (part of totals)
pub Category is Bytes
pub fn Run.save(self) -> List<u8>
pub fn Run.restore(saved: [u8]) -> Run fails Refusal
ledger.stet
pub type Cap = Int where it >= 1
tally.stet
pub type Limit = Int where it >= 1
END

for module in $(grep -l '^pub module' ./*.stet); do stet doc "$module"; done |
  sed -e 's| *//.*||' -e '/^$/d' -e '/^`stet doc/d' |
  diff "$expected" -
