// Laws about whole runs. Each is a function that makes the real calls, and users can't import them.

import ./blocks
import ./bounds { max_levels }
import ./noise
import ./totals { CategoryEstimate, Estimate, Plan, Refusal, Run, no_limit }

const longest_horizon = Int.max_value()

pub data Contribution { contributor: Text, period: Int, amount: Int, category: Text? }
pub type Call = add(Contribution) | close(Int) | extend(Int) | restart

// With and without one person, the exact total of any range differs by no more than the cap, over
// all the categories together. It's no lower with them in any category.
pub fn with_and_without(
  plan: Plan,
  person: Text,
  calls: [Call],
  start: Int,
  end: Int,
) -> ProofOnly<Bool> fails Refusal {
  claim if succeeds { result } else { fails :not_random }

  (full, without) = run_both(plan, person, calls)
  proof ranges_move_by_their_shares(full, without, plan.columns(), start, end)
  proof_only(
    difference_in_columns(full, without, plan.columns(), start, end) <= plan.cap
      and every column: Int { difference(full, without, column, start, end) >= 0 }
  )
}

// With and without one person, a category's exact total for one period differs by no more than its
// limit.
pub fn limit_holds(plan: Plan, person: Text, calls: [Call], period: Int) -> ProofOnly<Bool>
    fails Refusal {
  claim if succeeds { result } else { fails :not_random }

  (full, without) = run_both(plan, person, calls)
  proof_only(
    every column,
    category in plan.categories {
      if category.limit != no_limit {
        full.counted_in(column, period) - without.counted_in(column, period) <= category.limit
      }
    },
  )
}

// With and without one person, divide the difference in each block of each category by the scale of
// its noise. Those add up to no more than epsilon, however the run is extended. That's the
// condition under which Laplace noise hides them.
pub fn scale_hides_one_person(plan: Plan, person: Text, calls: [Call]) -> ProofOnly<Bool>
    fails Refusal {
  claim if succeeds { result } else { fails :not_random }

  (full, without) = run_both(plan, person, calls)
  prove every parts: Int { is_within_epsilon(full, without, plan, parts) } by {
    if parts >= 1 { shares_are_within_epsilon(full, without, plan, parts) }
  }

  proof_only(every parts: Int { is_within_epsilon(full, without, plan, parts) })
}

// Makes the same calls on two runs, but leaves all of one person's contributions out of the second.
fn run_both(plan: Plan, person: Text, calls: [Call]) -> (Run, Run) fails Refusal {
  claim succeeds or fails :not_random
  claim if succeeds {
    result.0.plan.extends(plan)
      and result.0.plan == result.1.plan
      and result.0.closed() == result.1.closed()
      and differ_by_shares(result.0, result.1)
      and all_shares(result.0, result.1) <= plan.cap
      and differ_within_limits(result.0, result.1, person)
  }

  var full = Run.new(plan), without = Run.new(plan)
  proof totals_follow_periods(full, without, 0, 0)
  proof no_shares(full, without, plan.columns())
  for call in calls {
    invariant full.plan.extends(plan) and are_neighbors(full, without, person)

    match call {
      :add(contribution) => add_to_both(edit full, edit without, person, contribution)
      :close(period) => close_both(edit full, edit without, person, period)
      :extend(periods) => extend_both(edit full, edit without, person, periods)
      :restart => restart_both(edit full, edit without, person)
    }
  }

  (full, without)
}

fn add_to_both(edit full: Run, edit without: Run, person: Text, contribution: Contribution)
    fails Refusal {
  proved require are_neighbors(full, without, person)
  claim succeeds and full.plan == old full.plan and are_neighbors(full, without, person)

  Contribution { contributor, period, amount, category } = contribution
  _ = full.add(contributor, period, amount, category) catch _ { return }
  if contributor != person { _ = without.add(contributor, period, amount, category) }

  spec column = full.plan.column_of(category) else 0
  proof totals_follow_periods(full, old full, column, period)
  proof totals_follow_periods(without, old without, column, period)
  proof shares_follow_columns(full, without, old full, old without, column, full.plan.columns())
}

fn close_both(edit full: Run, edit without: Run, person: Text, period: Int) fails Refusal {
  proved require are_neighbors(full, without, person)
  claim if succeeds {
    full.plan == old full.plan and are_neighbors(full, without, person)
  } else {
    fails :not_random
  }

  full.close(period, random_bits) catch _ { return }
  without.close(period, random_bits)
  proof totals_follow_periods(full, old full, 0, period)
  proof totals_follow_periods(without, old without, 0, period)
  proof shares_follow_columns(full, without, old full, old without, 0, full.plan.columns())
}

fn extend_both(edit full: Run, edit without: Run, person: Text, periods: Int) fails Refusal {
  proved require are_neighbors(full, without, person)
  claim succeeds and full.plan.extends(old full.plan) and are_neighbors(full, without, person)

  full.extend(periods) catch _ { return }
  without.extend(periods)
  proof totals_follow_periods(full, old full, 0, 0)
  proof totals_follow_periods(without, old without, 0, 0)
  proof shares_follow_columns(full, without, old full, old without, 0, full.plan.columns())
}

fn restart_both(edit full: Run, edit without: Run, person: Text) fails Refusal {
  proved require are_neighbors(full, without, person)
  claim succeeds and full.plan == old full.plan and are_neighbors(full, without, person)

  save_and_restore(edit full)
  save_and_restore(edit without)
  proof totals_follow_periods(full, old full, 0, 0)
  proof totals_follow_periods(without, old without, 0, 0)
  proof shares_follow_columns(full, without, old full, old without, 0, full.plan.columns())
}

// Asks each kind of question about a range, makes any other calls, and asks again. The answers are
// still there, unchanged.
pub fn ask_twice(
  edit run: Run,
  calls: [Call],
  chosen: [Text],
  start: Int,
  end: Int,
) -> ProofOnly<Bool> fails Refusal {
  claim if can_answer(old run, chosen, start, end) { succeeds and result }

  first = answers(run, chosen, start, end)
  for call in calls {
    // An add, an extension or a restart touches no noisy block, and a close only makes new ones.
    invariant run.plan.extends(old run.plan) and run.closed() >= end
    invariant every column in 0..run.plan.columns() {
      run.noisy_over(column, start, end) == (old run).noisy_over(column, start, end)
    }

    match call {
      :add(Contribution { contributor, period, amount, category }) => {
        _ = run.add(contributor, period, amount, category) catch _ { continue }
      }
      :close(period) => run.close(period, random_bits) catch _ { continue }
      :extend(periods) => run.extend(periods) catch _ { continue }
      :restart => save_and_restore(edit run)
    }
  }

  proof same_totals_same_sums(run, old run, range_list(0, run.plan.columns()), start, end)
  proof same_totals_same_sums(run, old run, run.plan.columns_of(chosen), start, end)
  proof totals.extension_keeps_errors(
    run.plan,
    old run.plan,
    blocks.covering(start, end, run.plan.first_levels()),
  )
  second = answers(run, chosen, start, end)
  prove first.0.total == second.0.total and first.1.total == second.1.total
  prove identical(first.0, second.0)
  prove identical(first.1, second.1)
  prove every column, line in first.2 { identical(line, second.2[column]) }
  proof_only(identical(first, second))
}

fn answers(
  run: Run,
  chosen: [Text],
  start: Int,
  end: Int,
) -> (Estimate, Estimate, List<CategoryEstimate>) fails Refusal {
  (run.estimate(start, end), run.estimate_of(chosen, start, end), run.breakdown(start, end))
}

// For one range, the total of any categories is the sum of their lines in the breakdown. So is the
// total of them all.
pub fn categories_add_up(run: Run, chosen: [Text], start: Int, end: Int) -> ProofOnly<Bool>
    fails Refusal {
  claim if succeeds { result }

  (together, selected, lines) = answers(run, chosen, start, end)
  proof lines_add_up(run, lines, chosen, start, end)
  proof_only(
    selected.total == lines.filter(line => chosen.has(line.name)).sum(line => line.total)
      and (lines.is_empty() or together.total == lines.sum(line => line.total))
  )
}

// In any period, each word that the sampler reads is the caller's latest, unchanged. And the
// caller is asked once for each, so no word is used twice or passed over.
pub fn close_with_callers_bits(edit run: Run, period: Int) fails Refusal {
  claim before noise.note_word(word) { last random_bits returned (word) }
  claim before noise.note_word(_) {
    after noise.note_word returned _ { random_bits called }
  }

  claim before random_bits {
    after random_bits returned _ { noise.note_word called }
  }

  claim never uses noise.note_word except [noise.Sampler.next_word]

  run.close(period, random_bits)
}

// A restart changes nothing but the order of the run's Maps, so everyone has as much left of their
// cap and limits.
pub fn save_and_restore(edit run: Run) fails Refusal {
  claim succeeds and run.matches(old run) and run.closed() == (old run).closed()
  claim every person: Text { have_same_room(run, old run, person) }
  claim every column: Int {
    every period: Int {
      run.counted_in(column, period) == (old run).counted_in(column, period)
    }
  }

  saved = run.save()
  run = Run.restore(saved)
}

// A save shows what a run holds, and nothing of the order in which it came.
pub fn save_both(a: Run, b: Run) -> ProofOnly<Bool> {
  claim result

  (first, second) = (a.save(), b.save())
  prove if a.matches(b) { first == second } by { totals.only_one_save(a, b, first, second) }
  proof_only(first == second or not a.matches(b))
}

spec fn can_answer(run: Run, chosen: [Text], start: Int, end: Int) -> Bool {
  0 <= start <= end <= run.closed()
    and run.plan.lists_all(chosen)
    and not run.overflows(range_list(0, run.plan.columns()), start, end)
    and not run.overflows(run.plan.columns_of(chosen), start, end)
}

// Whether `a` is `b` with one person's contributions too.
spec fn are_neighbors(a: Run, b: Run, person: Text) -> Bool {
  a.plan == b.plan
    and a.closed() == b.closed()
    and every other: Text { other == person or have_same_room(a, b, other) }
    and differ_by_shares(a, b)
    and all_shares(a, b) == a.spent_by(person)
    and differ_within_limits(a, b, person)
}

spec fn have_same_room(a: Run, b: Run, contributor: Text) -> Bool {
  a.spent_by(contributor) == b.spent_by(contributor) and every column: Int {
    every period: Int {
      period < a.closed()
        or a.used_by(contributor, column, period) == b.used_by(contributor, column, period)
    }
  }
}

spec fn differ_within_limits(a: Run, b: Run, person: Text) -> Bool {
  every column, category in a.plan.categories {
    every period: Int {
      added = a.counted_in(column, period) - b.counted_in(column, period)
      if category.limit != no_limit {
        added <= category.limit
          and (period < a.closed() or added == a.used_by(person, column, period))
      }
    }
  }
}

spec fn difference(a: Run, b: Run, column: Int, start: Int, end: Int) -> Int {
  a.counted_over(column, start, end) - b.counted_over(column, start, end)
}

spec fn difference_in_columns(a: Run, b: Run, columns: Int, start: Int, end: Int) -> Int {
  if columns <= 0 { return 0 }
  difference_in_columns(a, b, columns - 1, start, end) + difference(a, b, columns - 1, start, end)
}

// How far apart two runs are in one column, over every period that any horizon could have.
spec fn share(a: Run, b: Run, column: Int) -> Int { difference(a, b, column, 0, longest_horizon) }

spec fn all_shares(a: Run, b: Run) -> Int {
  difference_in_columns(a, b, a.plan.columns(), 0, longest_horizon)
}

spec fn differ_by_shares(a: Run, b: Run) -> Bool {
  every column: Int { differ_within(a, b, column, share(a, b, column)) }
}

spec fn differ_within(a: Run, b: Run, column: Int, most: Int) -> Bool {
  every start: Int {
    every end: Int { 0 <= difference(a, b, column, start, end) <= most }
  }
}

// Claims have no fractions, so the privacy loss is counted in units of 1 / parts. It's exact when
// `parts` is a multiple of every scale's numerator.
spec fn is_within_epsilon(a: Run, b: Run, plan: Plan, parts: Int) -> Bool {
  parts < 1 or loss_in_trees(a, b, parts, plan.columns()) * 1_000_000 <= plan.epsilon.units * parts
}

// The loss from moving a block that `period` completes by 1, which is 1 / its scale.
spec fn weight(plan: Plan, parts: Int, period: Int) -> Int {
  if not (0 <= period <= Int.max_value()) { return 0 }
  scale = plan.noise_scale(period)
  parts * scale.denominator / scale.numerator
}

// The loss that each unit of the cap may cause, which is epsilon / cap.
spec fn allowance(plan: Plan, parts: Int) -> Int {
  parts * plan.epsilon.units / (plan.cap * 1_000_000)
}

// Adds up the loss over every block that has been given noise.
spec fn loss_in_trees(a: Run, b: Run, parts: Int, columns: Int) -> Int {
  if columns <= 0 { return 0 }
  loss_in_trees(a, b, parts, columns - 1)
    + loss_in_levels(a, b, parts, columns - 1, max_levels, a.closed())
}

spec fn loss_in_levels(a: Run, b: Run, parts: Int, column: Int, levels: Int, end: Int) -> Int {
  if levels <= 0 { return 0 }
  loss_in_levels(a, b, parts, column, levels - 1, end)
    + loss_in_level(a, b, parts, column, levels - 1, end)
}

spec fn loss_in_level(a: Run, b: Run, parts: Int, column: Int, level: Int, end: Int) -> Int {
  if end <= 0 { return 0 }
  earlier = loss_in_level(a, b, parts, column, level, end - 1)
  if not a.has_block(column, end, level) { return earlier }
  earlier + weight(a.plan, parts, end - 1) * difference(a, b, column, end - (1 << level), end).abs()
}

// Whether these periods all have the same levels, and begin with the first period that has them.
spec fn is_stage(plan: Plan, start: Int, end: Int) -> Bool {
  0 <= start <= end <= Int.max_value()
    and end <= 1 << plan.levels_at(start)
    and (start == 0 or start == 1 << (plan.levels_at(start) - 1))
}

proof fn ranges_move_by_their_shares(a: Run, b: Run, columns: Int, start: Int, end: Int) {
  require every column in 0..columns { difference(a, b, column, start, end) <= share(a, b, column) }
  claim difference_in_columns(a, b, columns, start, end)
    <= difference_in_columns(a, b, columns, 0, longest_horizon)
}

proof fn shares_are_within_epsilon(a: Run, b: Run, plan: Plan, parts: Int) {
  require a.plan.extends(plan) and differ_by_shares(a, b) and all_shares(a, b) <= plan.cap
  require parts >= 1
  claim is_within_epsilon(a, b, plan, parts)

  trees_move_by_their_shares(a, b, parts, plan.columns())
}

proof fn trees_move_by_their_shares(a: Run, b: Run, parts: Int, columns: Int) {
  require differ_by_shares(a, b) and parts >= 1 and 0 <= columns <= a.plan.columns()
  claim loss_in_trees(a, b, parts, columns)
    <= allowance(a.plan, parts) * difference_in_columns(a, b, columns, 0, longest_horizon)

  if columns > 0 {
    trees_move_by_their_shares(a, b, parts, columns - 1)
    stages_add_up(a, b, parts, columns - 1, a.closed())
  }
}

// A stage with more levels has as much more noise, so a unit of the cap costs the same in each.
proof fn stages_add_up(a: Run, b: Run, parts: Int, column: Int, end: Int) {
  require differ_by_shares(a, b) and parts >= 1 and 0 <= end <= a.closed()
  decreases end
  claim loss_in_levels(a, b, parts, column, max_levels, end)
    <= allowance(a.plan, parts) * difference(a, b, column, 0, end)

  if end > 0 {
    levels = a.plan.levels_at(end - 1)
    start = if levels == a.plan.first_levels() { 0 } else { 1 << (levels - 1) }
    prove start < end and a.plan.levels_at(start) == levels
    stages_add_up(a, b, parts, column, start)
    levels_move_by_the_share(a, b, parts, column, max_levels, start, end)
    weight_fits(a.plan, parts, start)
    ranges_join(a, column, 0, start, end)
    ranges_join(b, column, 0, start, end)
    prove difference(a, b, column, start, end) >= 0
  }
}

proof fn weight_fits(plan: Plan, parts: Int, period: Int) {
  require parts >= 1 and 0 <= period <= Int.max_value()
  claim weight(plan, parts, period) * plan.levels_at(period) <= allowance(plan, parts)
}

proof fn levels_move_by_the_share(
  a: Run,
  b: Run,
  parts: Int,
  column: Int,
  levels: Int,
  start: Int,
  end: Int,
) {
  require differ_by_shares(a, b) and parts >= 1 and 0 <= levels <= max_levels
  require is_stage(a.plan, start, end)
  claim loss_in_levels(a, b, parts, column, levels, end)
      - loss_in_levels(a, b, parts, column, levels, start)
    <= weight(a.plan, parts, start) * difference(a, b, column, start, end)
      * min(levels, a.plan.levels_at(start))

  if levels > 0 {
    levels_move_by_the_share(a, b, parts, column, levels - 1, start, end)
    level_moves_once(a, b, parts, column, levels - 1, start, end)
    if levels <= a.plan.levels_at(start) {
      spanned = end - end % (1 << (levels - 1))
      prove start % (1 << (levels - 1)) == 0
      ranges_join(a, column, start, spanned, end)
      ranges_join(b, column, start, spanned, end)
      prove difference(a, b, column, spanned, end) >= 0
    }
  }
}

// The blocks of one level don't overlap, so together they move no further than the range they span.
proof fn level_moves_once(
  a: Run,
  b: Run,
  parts: Int,
  column: Int,
  level: Int,
  start: Int,
  end: Int,
) {
  require differ_by_shares(a, b)
    and parts >= 1
    and 0 <= level < max_levels
    and is_stage(a.plan, start, end)
  decreases end
  claim loss_in_level(a, b, parts, column, level, end)
      - loss_in_level(a, b, parts, column, level, start)
    <= if level < a.plan.levels_at(start) {
      weight(a.plan, parts, start) * difference(a, b, column, start, end - end % (1 << level))
    } else {
      0
    }

  if end > start {
    level_moves_once(a, b, parts, column, level, start, end - 1)
    prove a.plan.levels_at(end - 1) == a.plan.levels_at(start)
    prove weight(a.plan, parts, end - 1) == weight(a.plan, parts, start) >= 0

    // A block that ends here carries on from where the last one ended, in both runs.
    if level < a.plan.levels_at(start) and end % (1 << level) == 0 {
      prove start % (1 << level) == 0
      ranges_join(a, column, start, end - (1 << level), end)
      ranges_join(b, column, start, end - (1 << level), end)
      prove end - 1 - (end - 1) % (1 << level) == end - (1 << level)
      prove difference(a, b, column, end - (1 << level), end) >= 0
      prove difference(a, b, column, start, end)
        == difference(a, b, column, start, end - (1 << level))
          + difference(a, b, column, end - (1 << level), end)
    } else {
      prove not a.has_block(column, end, level)
      prove if end % (1 << level) != 0 {
        end - 1 - (end - 1) % (1 << level) == end - end % (1 << level)
      }
    }
  }
}

proof fn ranges_join(run: Run, column: Int, start: Int, middle: Int, end: Int) {
  require start <= middle <= end
  claim run.counted_over(column, start, end)
    == run.counted_over(column, start, middle) + run.counted_over(column, middle, end)
}

// If two runs differ in just one column and period, so do their totals over the ranges that have
// it.
proof fn totals_follow_periods(a: Run, b: Run, changed: Int, period: Int) {
  require every column: Int {
    every other: Int {
      (column == changed and other == period)
        or a.counted_in(column, other) == b.counted_in(column, other)
    }
  }

  claim every column: Int {
    every start: Int {
      every end: Int {
        difference(a, b, column, start, end)
          == if column == changed and start <= period < end {
            a.counted_in(column, period) - b.counted_in(column, period)
          } else {
            0
          }
      }
    }
  } by {
    range_follows_period(a, b, column, period, start, end)
  }
}

proof fn range_follows_period(a: Run, b: Run, column: Int, period: Int, start: Int, end: Int) {
  require every other in start..end {
    other == period or a.counted_in(column, other) == b.counted_in(column, other)
  }

  decreases end - start
  claim difference(a, b, column, start, end)
    == if start <= period < end {
      a.counted_in(column, period) - b.counted_in(column, period)
    } else {
      0
    }

  if start < end { range_follows_period(a, b, column, period, start, end - 1) }
}

// If just one column's share has changed, their sum has changed by as much.
proof fn shares_follow_columns(a: Run, b: Run, old_a: Run, old_b: Run, changed: Int, columns: Int) {
  require changed >= 0
  require every column in 0..columns {
    column == changed or share(a, b, column) == share(old_a, old_b, column)
  }

  claim difference_in_columns(a, b, columns, 0, longest_horizon)
      - difference_in_columns(old_a, old_b, columns, 0, longest_horizon)
    == if changed < columns { share(a, b, changed) - share(old_a, old_b, changed) } else { 0 }

  if columns > 0 {
    shares_follow_columns(a, b, old_a, old_b, changed, columns - 1)
  }
}

proof fn no_shares(a: Run, b: Run, columns: Int) {
  require every column in 0..columns { share(a, b, column) == 0 }
  claim difference_in_columns(a, b, columns, 0, longest_horizon) == 0
}

proof fn same_totals_same_sums(a: Run, b: Run, columns: [Int], start: Int, end: Int) {
  require every column in columns {
    a.noisy_over(column, start, end) == b.noisy_over(column, start, end)
  }

  claim a.overflows(columns, start, end) == b.overflows(columns, start, end)
}

proof fn lines_add_up(run: Run, lines: [CategoryEstimate], chosen: [Text], start: Int, end: Int) {
  require lines.size <= run.plan.categories.size
  require every column, line in lines {
    line.name == run.plan.categories[column].name
      and line.total == run.noisy_over(column, start, end)
  }

  decreases lines.size
  claim lines.sum(line => line.total)
    == range_list(0, lines.size).sum(column => run.noisy_over(column, start, end))
  claim lines.filter(line => chosen.has(line.name)).sum(line => line.total)
    == range_list(0, lines.size)
      .filter(column => chosen.has(run.plan.categories[column].name))
      .sum(column => run.noisy_over(column, start, end))

  if lines.size > 0 {
    lines_add_up(run, lines[..lines.size - 1], chosen, start, end)
  }
}

// The proofs know nothing about what this returns, so they hold for any bits.
fn random_bits() -> u64 { Random.bytes(8).load_le64(0) }
