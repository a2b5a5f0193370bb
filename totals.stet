// Publishes running totals that don't show whether any one contributor took part.
//
// A Run caps each contributor, keeps totals over blocks of 1, 2, 4, … periods, and adds noise to
// each block once, as it closes. An answer is the sum of a few of those blocks, so asking again, or
// asking about other ranges, reveals nothing more.
//
// This file has the Run, the rules that all of its calls keep, `add` and `extend`. Each other job
// has a part in totals/, with its code first and then the spec functions and lemmas for its claims.

pub module

part totals/plan, totals/names, totals/closing, totals/answers, totals/errors, totals/saving

import bytes { Bytes }
import crc
import ./blocks { Block, Levels }
import ./bounds { columns_sure_to_fit, max_cover_blocks, max_levels, max_noise }
import ./ledger { Ledger }
import ./noise { Sampler }
import ./tally { ColumnLimit, Tally }
import ./tree { Row, Tree }

must not panic

// An importer can't see the modules that these come from.
pub type Cap = ledger.Cap
pub type Limit = tally.Limit

// It's larger than any Int, so no number that a caller reads can be mistaken for it. It's spelled
// out again here, since an importer who saves a Plan has this line in their record of saved types.
pub const no_limit: i128 = 1 << 63

claim no_limit == tally.no_limit

pub type Refusal =
  | negative_period
  | beyond_horizon
  | already_closed
  | still_open
  | earlier_period_open
  | backward_range
  | negative_amount
  | not_random
  | damaged
  | unknown_category
  | shorter_horizon

Refusal is Shown {
  fn text(self) -> Text {
    match self {
      :negative_period => "periods are numbered from 0"
      :beyond_horizon => "the period is beyond the run's horizon"
      :already_closed => "the period has already closed"
      :still_open => "the range includes a period that's still open"
      :earlier_period_open => "an earlier period has to close first"
      :backward_range => "the range ends before it starts"
      :negative_amount => "a contribution can't be negative"
      :not_random => "the bits that were supplied aren't random"
      :damaged => "the bytes aren't a saved run, or have been damaged"
      :unknown_category => "the category is missing, or isn't in the plan"
      :shorter_horizon => "a run's horizon can't move earlier"
    }
  }
}

// It's unique because a copy could close the same period again with other noise, and the average of
// the two answers would be closer to the truth than the plan allows.
pub unique type Run {
  pub readonly plan: Plan,
  lookup: NameLookup,
  ledger: Ledger,
  trees: List<Tree>,
}
  claim @lookup.is_for(@plan.categories)
  claim @ledger.cap == @plan.cap and @ledger.limits() == @plan.limits()
  claim @ledger.closed() <= @plan.periods and @ledger.is_empty_from(@plan.periods)
  claim @trees.size == @ledger.columns() == @plan.columns()
  claim every column, noisy in @trees {
    noisy.rows.size == @ledger.closed()
      and noisy.has_shape(@plan.first_levels())
      and noisy.is_within_noise_of(@ledger.overall(column))
  }
  // No method, even one that's added later, changes an answer, gives back any cap, or changes the
  // plan but to extend it.
  claim every pub method {
    @plan.extends(old @plan)
      and @closed() >= (old self).closed()
      and every column, noisy in old @trees {
        @trees[column].rows[..(old self).closed()] == noisy.rows
      }
      and every contributor: Text { @spent_by(contributor) >= (old self).spent_by(contributor) }
  }
  // Nor does one give back any of an open period's limit.
  claim every pub method {
    every contributor: Text {
      every column: Int {
        every period: Int {
          period < @closed()
            or @used_by(contributor, column, period)
              >= (old self).used_by(contributor, column, period)
        }
      }
    }
  }
  // Nor does one close a period on bits that repeat one word.
  claim every pub method {
    if @closed() > (old self).closed() { noise.words_differed() }
  }

// Only `add` and `save` tell a caller about the contributions. `close` reads their totals just
// to add noise, and `restore` to check the save that it's given. No other call, even one that's
// added later, may read them. test/interface.sh covers the routes that these claims can't name.
claim never uses Ledger.add except [Run.add]
claim never uses Ledger.spent_by except [Run.add]
claim never uses Tally.used_by except [Run.add]
claim never uses Tally.open_total except [Run.add]
claim never uses Tally.total_before except [Run.close]
claim never uses Ledger.overall except [Run.restore]
claim never uses Tally.is_empty_from except [Run.restore]
claim never uses Ledger.sorted except [Run.save]
claim never uses bytes.encode except [Run.save]

pub fn Run.new(plan: Plan) -> Run {
  claim result.plan == plan and result.closed() == 0
  claim every contributor: Text { result.spent_by(contributor) == 0 }
  claim every column: Int {
    every period: Int {
      result.counted_in(column, period) == 0
        and every contributor: Text { result.used_by(contributor, column, period) == 0 }
    }
  }

  Run {
    plan,
    lookup: plan.name_index(),
    ledger: Ledger.new(plan.cap, plan.limits()),
    trees: List.filled(plan.columns(), Tree.new()),
  }
}

// Returns how many periods have closed, which is also the next one to close.
pub fn Run.closed(self) -> Int { @ledger.closed() }

// Adds to any open period as much of `amount` as the contributor's cap and the category's limit
// both have room for, and returns how much that was. The result depends on what they added before,
// so it's as private as that is.
pub fn Run.add(
  edit self,
  contributor: Str,
  period: Int,
  amount: Int = 1,
  category: Str? = none,
) -> Int fails Refusal {
  spec is_sound = (old self).closed() <= period < (old @plan).periods and amount >= 0
  spec named = (old @plan).column_of(category)
  spec within_cap = min(amount, (old @plan).cap - (old self).spent_by(contributor))

  claim succeeds == (is_sound and named is not none)
  claim (fails :negative_period) == (period < 0)
    and (fails :already_closed) == (0 <= period < @closed())
    and (fails :negative_amount) == (@closed() <= period < @plan.periods and amount < 0)
    and (fails :beyond_horizon) == (period >= @plan.periods)
    and (fails :unknown_category) == (is_sound and named is none)

  claim if fails { identical(self, old self) }
  claim if succeeds and named is some(column) {
    limit = @plan.limits()[column]
    used = (old self).used_by(contributor, column, period)
    if limit == no_limit {
      result == within_cap
    } else {
      result == min(within_cap, limit - used)
        and @used_by(contributor, column, period) == used + result
    }
  }

  claim if succeeds and named is some(column) {
    result >= 0
      and @spent_by(contributor) == (old self).spent_by(contributor) + result
      and @counted_in(column, period) == (old self).counted_in(column, period) + result
  }

  claim every other: Text {
    other == contributor or @spent_by(other) == (old self).spent_by(other)
  }

  claim every column: Int {
    every other: Int {
      (named == column and other == period)
        or @counted_in(column, other) == (old self).counted_in(column, other)
    }
  }

  claim every person: Text {
    every column: Int {
      every other: Int {
        (person == contributor and named == column and other == period)
          or @used_by(person, column, other) == (old self).used_by(person, column, other)
      }
    }
  }

  claim @plan == old @plan and identical(@trees, old @trees)

  @check_open(period)
  if amount < 0 { fail :negative_amount }
  column = @plan.find_column(category, @lookup) else fail :unknown_category
  @ledger.add(contributor, column, period, amount)
}

// Moves the horizon, so that the run has `periods` in all. The caller gives that and not how many
// to add, so that a job that runs twice does no harm. The earlier periods keep their noise, and the
// new ones get a little more from each power of two on, so epsilon still covers the whole run.
pub fn Run.extend(edit self, periods: Int) fails Refusal {
  claim if periods >= (old @plan).periods { succeeds } else { fails :shorter_horizon }
  claim if periods <= (old @plan).periods { identical(self, old self) }
  claim if succeeds { @plan.periods == periods }
  claim @plan.extends(old @plan)
    and identical(@ledger, old @ledger)
    and identical(@trees, old @trees)

  // The new periods start empty.
  claim every column: Int {
    every period in (old @plan).periods..@plan.periods {
      @counted_in(column, period) == 0
        and every contributor: Text { @used_by(contributor, column, period) == 0 }
    }
  }

  if periods < @plan.periods { fail :shorter_horizon }
  if periods == @plan.periods { return }
  @plan.original_periods = @plan.first_horizon()
  @plan.periods = periods
}

fn Run.check_open(self, period: Int) fails Refusal {
  if period < 0 { fail :negative_period }
  if period >= @plan.periods { fail :beyond_horizon }
  if period < @closed() { fail :already_closed }
}

// The claims are written in terms of these, which are never compiled, so no caller can read them.

pub spec fn Run.spent_by(self, contributor: Str) -> Int { @ledger.spent_by(contributor) }

pub spec fn Run.used_by(self, contributor: Str, column: Int, period: Int) -> Int {
  @ledger.used_by(contributor, column, period)
}

pub spec fn Run.counted_in(self, column: Int, period: Int) -> Int {
  @ledger.counted_in(column, period)
}

pub spec fn Run.counted_over(self, column: Int, start: Int, end: Int) -> Int {
  decreases end - start

  if end <= start {
    0
  } else {
    @counted_over(column, start, end - 1) + @counted_in(column, end - 1)
  }
}

proof fn periods_add_up(run: Run, column: Int, start: Int, end: Int) {
  require 0 <= column < run.plan.columns() and 0 <= start <= end <= run.closed()
  claim run.counted_over(column, start, end) == run.ledger.total(column, start, end)
}
