// Laws about whole runs. Each is a function that makes the real calls, and users can't import them.

import ./blocks
import ./noise
import ./totals { CategoryEstimate, Estimate, Plan, Refusal, Run }

pub data Contribution { contributor: Text, period: Int, amount: Int, category: Text? }
pub type Call = add(Contribution) | close(Int)

// With and without one person, the exact total of any range differs by no more than the cap, over
// all the categories together. It's no lower with them in any category.
pub fn with_and_without(
  plan: Plan,
  person: Text,
  calls: [Call],
  start: Int,
  end: Int,
) -> ProofOnly<Bool> fails Refusal {
  claim if succeeds { result } else { fails :not_random }

  (full, without) = run_both(plan, person, calls)
  proof ranges_move_by_their_shares(full, without, plan.columns(), start, end)
  proof_only(
    difference_in_columns(full, without, plan.columns(), start, end) <= plan.cap
      and every column: Int { difference(full, without, column, start, end) >= 0 }
  )
}

// With and without one person, a category's exact total for one period differs by no more than its
// limit.
pub fn limit_holds(plan: Plan, person: Text, calls: [Call], period: Int) -> ProofOnly<Bool>
    fails Refusal {
  claim if succeeds { result } else { fails :not_random }

  (full, without) = run_both(plan, person, calls)
  proof_only(
    every column,
    category in plan.categories {
      if category.limit is some(most) {
        full.counted_in(column, period) - without.counted_in(column, period) <= most
      }
    },
  )
}

// With and without one person, the differences in all the blocks of all the categories add up to no
// more than epsilon times the noise's scale. That's the condition under which Laplace noise hides
// them.
pub fn scale_hides_one_person(plan: Plan, person: Text, calls: [Call]) -> ProofOnly<Bool>
    fails Refusal {
  claim if succeeds { result } else { fails :not_random }

  (full, without) = run_both(plan, person, calls)
  scale = plan.noise_scale(0)
  proof trees_move_by_their_shares(full, without, plan.columns())

  // This is moved <= epsilon * scale, with the fractions multiplied out.
  spec moved = moved_in_trees(full, without, plan.columns())
  proof_only(moved * scale.denominator * 1_000_000 <= plan.epsilon.units * scale.numerator)
}

// Makes the same calls on two runs, but leaves all of one person's contributions out of the second.
fn run_both(plan: Plan, person: Text, calls: [Call]) -> (Run, Run) fails Refusal {
  claim succeeds or fails :not_random
  claim if succeeds {
    result.0.plan == plan
      and result.0.closed() == result.1.closed()
      and differ_by_shares(result.0, result.1)
      and all_shares(result.0, result.1) <= plan.cap
      and differ_within_limits(result.0, result.1, person)
  }

  var full = Run.new(plan), without = Run.new(plan)
  proof totals_follow_periods(full, without, 0, 0)
  proof no_shares(full, without, plan.columns())
  for call in calls {
    invariant full.plan == plan and are_neighbors(full, without, person)

    match call {
      :add(contribution) => add_to_both(edit full, edit without, person, contribution)
      :close(period) => close_both(edit full, edit without, person, period)
    }
  }

  (full, without)
}

fn add_to_both(edit full: Run, edit without: Run, person: Text, contribution: Contribution)
    fails Refusal {
  proved require are_neighbors(full, without, person)
  claim succeeds and full.plan == old full.plan and are_neighbors(full, without, person)

  Contribution { contributor, period, amount, category } = contribution
  _ = full.add(contributor, period, amount, category) catch _ { return }
  if contributor != person { _ = without.add(contributor, period, amount, category) }

  spec column = full.plan.column_of(category) else 0
  proof totals_follow_periods(full, old full, column, period)
  proof totals_follow_periods(without, old without, column, period)
  proof shares_follow_columns(full, without, old full, old without, column, full.plan.columns())
}

fn close_both(edit full: Run, edit without: Run, person: Text, period: Int) fails Refusal {
  proved require are_neighbors(full, without, person)
  claim if succeeds {
    full.plan == old full.plan and are_neighbors(full, without, person)
  } else {
    fails :not_random
  }

  full.close(period, random_bits) catch _ { return }
  without.close(period, random_bits)
  proof totals_follow_periods(full, old full, 0, period)
  proof totals_follow_periods(without, old without, 0, period)
  proof shares_follow_columns(full, without, old full, old without, 0, full.plan.columns())
}

// Asks each kind of question about a range, makes any other calls, and asks again. The answers are
// still there, unchanged.
pub fn ask_twice(
  edit run: Run,
  calls: [Call],
  chosen: [Text],
  start: Int,
  end: Int,
) -> ProofOnly<Bool> fails Refusal {
  claim if can_answer(old run, chosen, start, end) { succeeds and result }

  first = answers(run, chosen, start, end)
  for call in calls {
    // An add touches no noisy block, and a close only makes new ones.
    invariant run.plan == old run.plan and run.closed() >= end
    invariant every column in 0..run.plan.columns() {
      run.noisy_over(column, start, end) == (old run).noisy_over(column, start, end)
    }

    match call {
      :add(Contribution { contributor, period, amount, category }) => {
        _ = run.add(contributor, period, amount, category) catch _ { continue }
      }
      :close(period) => run.close(period, random_bits) catch _ { continue }
    }
  }

  proof same_totals_same_sums(run, old run, range_list(0, run.plan.columns()), start, end)
  proof same_totals_same_sums(run, old run, run.plan.columns_of(chosen), start, end)
  second = answers(run, chosen, start, end)
  proof_only(identical(first, second))
}

fn answers(
  run: Run,
  chosen: [Text],
  start: Int,
  end: Int,
) -> (Estimate, Estimate, List<CategoryEstimate>) fails Refusal {
  (run.estimate(start, end), run.estimate_of(chosen, start, end), run.breakdown(start, end))
}

// For one range, the total of any categories is the sum of their lines in the breakdown. So is the
// total of them all.
pub fn categories_add_up(run: Run, chosen: [Text], start: Int, end: Int) -> ProofOnly<Bool>
    fails Refusal {
  claim if succeeds { result }

  (together, selected, lines) = answers(run, chosen, start, end)
  proof lines_add_up(run, lines, chosen, start, end)
  proof_only(
    selected.total == lines.filter(line => chosen.has(line.name)).sum(line => line.total)
      and (lines.is_empty() or together.total == lines.sum(line => line.total))
  )
}

// In any period, each word that the sampler reads is the caller's latest, unchanged. And the
// caller is asked once for each, so no word is used twice or passed over.
pub fn close_with_callers_bits(edit run: Run, period: Int) fails Refusal {
  claim before noise.note_word(word) { last random_bits returned (word) }
  claim before noise.note_word(_) {
    after noise.note_word returned _ { random_bits called }
  }

  claim before random_bits {
    after random_bits returned _ { noise.note_word called }
  }

  claim never uses noise.note_word except [noise.next_word]

  run.close(period, random_bits)
}

// A restart changes nothing, so the laws above hold across one too.
pub fn save_and_restore(run: Run) -> ProofOnly<Bool> fails Refusal {
  claim succeeds and result

  restored = Run.restore(run.save())
  proof_only(identical(restored, run))
}

spec fn can_answer(run: Run, chosen: [Text], start: Int, end: Int) -> Bool {
  0 <= start <= end <= run.closed()
    and run.plan.lists_all(chosen)
    and not run.overflows(range_list(0, run.plan.columns()), start, end)
    and not run.overflows(run.plan.columns_of(chosen), start, end)
}

// Whether `a` is `b` with one person's contributions too.
spec fn are_neighbors(a: Run, b: Run, person: Text) -> Bool {
  a.plan == b.plan
    and a.closed() == b.closed()
    and every other: Text { other == person or have_same_room(a, b, other) }
    and differ_by_shares(a, b)
    and all_shares(a, b) == a.spent_by(person)
    and differ_within_limits(a, b, person)
}

spec fn have_same_room(a: Run, b: Run, contributor: Text) -> Bool {
  a.spent_by(contributor) == b.spent_by(contributor) and every column: Int {
    every period: Int {
      period < a.closed()
        or a.used_by(contributor, column, period) == b.used_by(contributor, column, period)
    }
  }
}

spec fn differ_within_limits(a: Run, b: Run, person: Text) -> Bool {
  every column, category in a.plan.categories {
    every period: Int {
      added = a.counted_in(column, period) - b.counted_in(column, period)
      if category.limit is some(most) {
        added <= most and (period < a.closed() or added == a.used_by(person, column, period))
      }
    }
  }
}

spec fn difference(a: Run, b: Run, column: Int, start: Int, end: Int) -> Int {
  a.counted_over(column, start, end) - b.counted_over(column, start, end)
}

spec fn difference_in_columns(a: Run, b: Run, columns: Int, start: Int, end: Int) -> Int {
  if columns <= 0 { return 0 }
  difference_in_columns(a, b, columns - 1, start, end) + difference(a, b, columns - 1, start, end)
}

// How far apart two runs are in one column, over the whole horizon.
spec fn share(a: Run, b: Run, column: Int) -> Int { difference(a, b, column, 0, a.plan.periods) }

spec fn all_shares(a: Run, b: Run) -> Int {
  difference_in_columns(a, b, a.plan.columns(), 0, a.plan.periods)
}

spec fn differ_by_shares(a: Run, b: Run) -> Bool {
  every column: Int { differ_within(a, b, column, share(a, b, column)) }
}

spec fn differ_within(a: Run, b: Run, column: Int, most: Int) -> Bool {
  every start: Int {
    every end: Int { 0 <= difference(a, b, column, start, end) <= most }
  }
}

// Adds up how far apart two runs' exact totals are, over every block that has been given noise.
spec fn moved_in_trees(a: Run, b: Run, columns: Int) -> Int {
  if columns <= 0 { return 0 }
  moved_in_trees(a, b, columns - 1) + moved_in_levels(a, b, columns - 1, 63)
}

spec fn moved_in_levels(a: Run, b: Run, column: Int, levels: Int) -> Int {
  if levels <= 0 { return 0 }
  moved_in_levels(a, b, column, levels - 1) + moved_in_level(a, b, column, levels - 1, a.closed())
}

spec fn moved_in_level(a: Run, b: Run, column: Int, level: Int, end: Int) -> Int {
  if end <= 0 { return 0 }
  earlier = moved_in_level(a, b, column, level, end - 1)
  if not a.has_block(column, end, level) { return earlier }
  earlier + difference(a, b, column, end - (1 << level), end).abs()
}

proof fn ranges_move_by_their_shares(a: Run, b: Run, columns: Int, start: Int, end: Int) {
  require every column in 0..columns { difference(a, b, column, start, end) <= share(a, b, column) }
  claim difference_in_columns(a, b, columns, start, end)
    <= difference_in_columns(a, b, columns, 0, a.plan.periods)
}

proof fn trees_move_by_their_shares(a: Run, b: Run, columns: Int) {
  require differ_by_shares(a, b) and 0 <= columns <= a.plan.columns()
  claim moved_in_trees(a, b, columns)
    <= difference_in_columns(a, b, columns, 0, a.plan.periods) * blocks.level_count(a.plan.periods)

  if columns > 0 {
    trees_move_by_their_shares(a, b, columns - 1)
    levels_move_by_the_share(a, b, columns - 1, share(a, b, columns - 1), 63)
  }
}

proof fn levels_move_by_the_share(a: Run, b: Run, column: Int, most: Int, levels: Int) {
  require differ_within(a, b, column, most) and 0 <= levels <= 63
  claim moved_in_levels(a, b, column, levels)
    <= most * min(levels, blocks.level_count(a.plan.periods))

  if levels > 0 {
    levels_move_by_the_share(a, b, column, most, levels - 1)
    level_moves_once(a, b, column, most, levels - 1, a.closed())
  }
}

// The blocks of one level don't overlap, so together they move no further than the range they span.
proof fn level_moves_once(a: Run, b: Run, column: Int, most: Int, level: Int, end: Int) {
  require differ_within(a, b, column, most) and 0 <= level <= 62 and 0 <= end <= a.closed()
  decreases end
  claim moved_in_level(a, b, column, level, end)
    <= difference(a, b, column, 0, end - end % (1 << level))

  if end > 0 {
    level_moves_once(a, b, column, most, level, end - 1)

    // A block that ends here carries on from where the last one ended, in both runs.
    if end % (1 << level) == 0 {
      ranges_join(a, column, end - (1 << level), end)
      ranges_join(b, column, end - (1 << level), end)
    }
  }
}

proof fn ranges_join(run: Run, column: Int, middle: Int, end: Int) {
  require 0 <= middle <= end
  claim run.counted_over(column, 0, end)
    == run.counted_over(column, 0, middle) + run.counted_over(column, middle, end)
}

// If two runs differ in just one column and period, so do their totals over the ranges that have
// it.
proof fn totals_follow_periods(a: Run, b: Run, changed: Int, period: Int) {
  require every column: Int {
    every other: Int {
      (column == changed and other == period)
        or a.counted_in(column, other) == b.counted_in(column, other)
    }
  }

  claim every column: Int {
    every start: Int {
      every end: Int {
        difference(a, b, column, start, end)
          == if column == changed and start <= period < end {
            a.counted_in(column, period) - b.counted_in(column, period)
          } else {
            0
          }
      }
    }
  } by {
    range_follows_period(a, b, column, period, start, end)
  }
}

proof fn range_follows_period(a: Run, b: Run, column: Int, period: Int, start: Int, end: Int) {
  require every other in start..end {
    other == period or a.counted_in(column, other) == b.counted_in(column, other)
  }

  decreases end - start
  claim difference(a, b, column, start, end)
    == if start <= period < end {
      a.counted_in(column, period) - b.counted_in(column, period)
    } else {
      0
    }

  if start < end { range_follows_period(a, b, column, period, start, end - 1) }
}

// If just one column's share has changed, their sum has changed by as much.
proof fn shares_follow_columns(a: Run, b: Run, old_a: Run, old_b: Run, changed: Int, columns: Int) {
  require a.plan == old_a.plan and changed >= 0
  require every column in 0..columns {
    column == changed or share(a, b, column) == share(old_a, old_b, column)
  }

  claim difference_in_columns(a, b, columns, 0, a.plan.periods)
      - difference_in_columns(old_a, old_b, columns, 0, a.plan.periods)
    == if changed < columns { share(a, b, changed) - share(old_a, old_b, changed) } else { 0 }

  if columns > 0 {
    shares_follow_columns(a, b, old_a, old_b, changed, columns - 1)
  }
}

proof fn no_shares(a: Run, b: Run, columns: Int) {
  require every column in 0..columns { share(a, b, column) == 0 }
  claim difference_in_columns(a, b, columns, 0, a.plan.periods) == 0
}

proof fn same_totals_same_sums(a: Run, b: Run, columns: [Int], start: Int, end: Int) {
  require every column in columns {
    a.noisy_over(column, start, end) == b.noisy_over(column, start, end)
  }

  claim a.overflows(columns, start, end) == b.overflows(columns, start, end)
}

proof fn lines_add_up(run: Run, lines: [CategoryEstimate], chosen: [Text], start: Int, end: Int) {
  require lines.size <= run.plan.categories.size
  require every column, line in lines {
    line.name == run.plan.categories[column].name
      and line.total == run.noisy_over(column, start, end)
  }

  decreases lines.size
  claim lines.sum(line => line.total)
    == range_list(0, lines.size).sum(column => run.noisy_over(column, start, end))
  claim lines.filter(line => chosen.has(line.name)).sum(line => line.total)
    == range_list(0, lines.size)
      .filter(column => chosen.has(run.plan.categories[column].name))
      .sum(column => run.noisy_over(column, start, end))

  if lines.size > 0 {
    lines_add_up(run, lines[..lines.size - 1], chosen, start, end)
  }
}

// The proofs know nothing about what this returns, so they hold for any bits.
fn random_bits() -> u64 { Random.bytes(8).load_le64(0) }
