// Two runs are neighbors if they've had the same calls, apart from one person's contributions. That
// person's share of a column is how far apart the two runs are in it.

part of proved

const longest_horizon = Int.max_value()

// Makes the same calls on two runs, but leaves all of one person's contributions out of the second.
fn run_both(plan: Plan, person: Text, calls: [Call]) -> (Run, Run) fails Refusal {
  claim succeeds or fails :not_random
  claim if succeeds {
    result.0.plan.extends(plan)
      and result.0.plan == result.1.plan
      and result.0.closed() == result.1.closed()
      and differ_by_shares(result.0, result.1)
      and all_shares(result.0, result.1) <= plan.cap
      and differ_within_limits(result.0, result.1, person)
  }

  var full = Run.new(plan), without = Run.new(plan)
  proof same_counts_same_totals(full, without)
  proof no_shares(full, without, plan.columns())
  for call in calls {
    invariant full.plan.extends(plan) and are_neighbors(full, without, person)

    match call {
      :add(contribution) => add_to_both(edit full, edit without, person, contribution)
      :close(period) => close_both(edit full, edit without, person, period)
      :extend(periods) => extend_both(edit full, edit without, person, periods)
      :restart => restart_both(edit full, edit without, person)
    }
  }

  (full, without)
}

fn add_to_both(edit full: Run, edit without: Run, person: Text, contribution: Contribution)
    fails Refusal {
  proved require are_neighbors(full, without, person)
  claim succeeds and full.plan == old full.plan and are_neighbors(full, without, person)

  Contribution { contributor, period, amount, category } = contribution
  _ = full.add(contributor, period, amount, category) catch _ { return }
  if contributor != person { _ = without.add(contributor, period, amount, category) }

  spec column = full.plan.column_of(category) else 0
  proof totals_follow_periods(full, old full, column, period)
  proof totals_follow_periods(without, old without, column, period)
  proof shares_follow_columns(full, without, old full, old without, column, full.plan.columns())
  prove differ_by_shares(full, without)
  prove differ_within_limits(full, without, person)
  prove every other: Text { other == person or have_same_room(full, without, other) }
}

fn close_both(edit full: Run, edit without: Run, person: Text, period: Int) fails Refusal {
  proved require are_neighbors(full, without, person)
  claim if succeeds {
    full.plan == old full.plan and are_neighbors(full, without, person)
  } else {
    fails :not_random
  }

  full.close(period, random_bits) catch _ { return }
  without.close(period, random_bits)
  proof shares_stay(full, without, old full, old without)
}

fn extend_both(edit full: Run, edit without: Run, person: Text, periods: Int) fails Refusal {
  proved require are_neighbors(full, without, person)
  claim succeeds and full.plan.extends(old full.plan) and are_neighbors(full, without, person)

  full.extend(periods) catch _ { return }
  without.extend(periods)
  proof shares_stay(full, without, old full, old without)
}

fn restart_both(edit full: Run, edit without: Run, person: Text) fails Refusal {
  proved require are_neighbors(full, without, person)
  claim succeeds and full.plan == old full.plan and are_neighbors(full, without, person)

  save_and_restore(edit full)
  save_and_restore(edit without)
  proof shares_stay(full, without, old full, old without)
}

// Whether `a` is `b` with one person's contributions too.
spec fn are_neighbors(a: Run, b: Run, person: Text) -> Bool {
  a.plan == b.plan
    and a.closed() == b.closed()
    and every other: Text { other == person or have_same_room(a, b, other) }
    and differ_by_shares(a, b)
    and all_shares(a, b) == a.spent_by(person)
    and differ_within_limits(a, b, person)
}

spec fn have_same_room(a: Run, b: Run, contributor: Text) -> Bool {
  a.spent_by(contributor) == b.spent_by(contributor) and every column: Int {
    every period: Int {
      period < a.closed()
        or a.used_by(contributor, column, period) == b.used_by(contributor, column, period)
    }
  }
}

spec fn differ_within_limits(a: Run, b: Run, person: Text) -> Bool {
  every column, category in a.plan.categories {
    every period: Int {
      added = a.counted_in(column, period) - b.counted_in(column, period)
      if category.limit != no_limit {
        added <= category.limit
          and (period < a.closed() or added == a.used_by(person, column, period))
      }
    }
  }
}

spec fn difference(a: Run, b: Run, column: Int, start: Int, end: Int) -> Int {
  a.counted_over(column, start, end) - b.counted_over(column, start, end)
}

spec fn difference_in_columns(a: Run, b: Run, columns: Int, start: Int, end: Int) -> Int {
  if columns <= 0 { return 0 }
  difference_in_columns(a, b, columns - 1, start, end) + difference(a, b, columns - 1, start, end)
}

// How far apart two runs are in one column, over every period that any horizon could have.
spec fn share(a: Run, b: Run, column: Int) -> Int { difference(a, b, column, 0, longest_horizon) }

spec fn all_shares(a: Run, b: Run) -> Int {
  difference_in_columns(a, b, a.plan.columns(), 0, longest_horizon)
}

spec fn differ_by_shares(a: Run, b: Run) -> Bool {
  every column: Int { differ_within(a, b, column, share(a, b, column)) }
}

spec fn differ_within(a: Run, b: Run, column: Int, most: Int) -> Bool {
  every start: Int {
    every end: Int { 0 <= difference(a, b, column, start, end) <= most }
  }
}

spec fn have_same_counts(a: Run, b: Run) -> Bool {
  every column: Int {
    every period: Int { a.counted_in(column, period) == b.counted_in(column, period) }
  }
}

// A call that counts nothing in either run leaves every share as it was.
proof fn shares_stay(a: Run, b: Run, old_a: Run, old_b: Run) {
  require have_same_counts(a, old_a) and have_same_counts(b, old_b)
  require a.plan.columns() == old_a.plan.columns() and differ_by_shares(old_a, old_b)
  claim differ_by_shares(a, b) and all_shares(a, b) == all_shares(old_a, old_b)

  same_counts_same_totals(a, old_a)
  same_counts_same_totals(b, old_b)
  same_shares_same_sum(a, b, old_a, old_b, a.plan.columns())
}

proof fn same_counts_same_totals(a: Run, b: Run) {
  require have_same_counts(a, b)
  claim every column: Int {
    every start: Int {
      every end: Int { difference(a, b, column, start, end) == 0 }
    }
  } by {
    // No period differs, so any one will do as the one that may.
    range_follows_period(a, b, column, start, start, end)
  }
}

proof fn same_shares_same_sum(a: Run, b: Run, old_a: Run, old_b: Run, columns: Int) {
  require every column in 0..columns { share(a, b, column) == share(old_a, old_b, column) }
  claim difference_in_columns(a, b, columns, 0, longest_horizon)
    == difference_in_columns(old_a, old_b, columns, 0, longest_horizon)
}

proof fn ranges_move_by_their_shares(a: Run, b: Run, columns: Int, start: Int, end: Int) {
  require every column in 0..columns { difference(a, b, column, start, end) <= share(a, b, column) }
  claim difference_in_columns(a, b, columns, start, end)
    <= difference_in_columns(a, b, columns, 0, longest_horizon)
}

// If two runs differ in just one column and period, so do their totals over the ranges that have
// it.
proof fn totals_follow_periods(a: Run, b: Run, changed: Int, period: Int) {
  require every column: Int {
    every other: Int {
      (column == changed and other == period)
        or a.counted_in(column, other) == b.counted_in(column, other)
    }
  }

  claim every column: Int {
    every start: Int {
      every end: Int {
        difference(a, b, column, start, end)
          == if column == changed and start <= period < end {
            a.counted_in(column, period) - b.counted_in(column, period)
          } else {
            0
          }
      }
    }
  } by {
    range_follows_period(a, b, column, period, start, end)
  }
}

proof fn range_follows_period(a: Run, b: Run, column: Int, period: Int, start: Int, end: Int) {
  require every other in start..end {
    other == period or a.counted_in(column, other) == b.counted_in(column, other)
  }

  decreases end - start
  claim difference(a, b, column, start, end)
    == if start <= period < end {
      a.counted_in(column, period) - b.counted_in(column, period)
    } else {
      0
    }

  if start < end { range_follows_period(a, b, column, period, start, end - 1) }
}

// If just one column's share has changed, their sum has changed by as much.
proof fn shares_follow_columns(a: Run, b: Run, old_a: Run, old_b: Run, changed: Int, columns: Int) {
  require changed >= 0
  require every column in 0..columns {
    column == changed or share(a, b, column) == share(old_a, old_b, column)
  }

  claim difference_in_columns(a, b, columns, 0, longest_horizon)
      - difference_in_columns(old_a, old_b, columns, 0, longest_horizon)
    == if changed < columns { share(a, b, changed) - share(old_a, old_b, changed) } else { 0 }

  if columns > 0 {
    shares_follow_columns(a, b, old_a, old_b, changed, columns - 1)
  }
}

proof fn no_shares(a: Run, b: Run, columns: Int) {
  require every column in 0..columns { share(a, b, column) == 0 }
  claim difference_in_columns(a, b, columns, 0, longest_horizon) == 0
}
