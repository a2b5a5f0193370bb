// The arithmetic of the privacy budget. It adds up the loss between two neighboring runs, over each
// level, stage and column.

part of proved

// Claims have no fractions, so the privacy loss is counted in units of 1 / parts. It's exact when
// `parts` is a multiple of every scale's numerator.
spec fn is_within_epsilon(a: Run, b: Run, plan: Plan, parts: Int) -> Bool {
  parts < 1 or loss_in_trees(a, b, parts, plan.columns()) * 1_000_000 <= plan.epsilon.units * parts
}

// The loss from moving a block that `period` completes by 1, which is 1 / its scale.
spec fn weight(plan: Plan, parts: Int, period: Int) -> Int {
  if not (0 <= period <= Int.max_value()) { return 0 }
  scale = plan.noise_scale(period)
  parts * scale.denominator / scale.numerator
}

// The loss that each unit of the cap may cause, which is epsilon / cap.
spec fn allowance(plan: Plan, parts: Int) -> Int {
  parts * plan.epsilon.units / (plan.cap * 1_000_000)
}

// Adds up the loss over every block that has been given noise.
spec fn loss_in_trees(a: Run, b: Run, parts: Int, columns: Int) -> Int {
  if columns <= 0 { return 0 }
  loss_in_trees(a, b, parts, columns - 1)
    + loss_in_levels(a, b, parts, columns - 1, max_levels, a.closed())
}

spec fn loss_in_levels(a: Run, b: Run, parts: Int, column: Int, levels: Int, end: Int) -> Int {
  if levels <= 0 { return 0 }
  loss_in_levels(a, b, parts, column, levels - 1, end)
    + loss_in_level(a, b, parts, column, levels - 1, end)
}

spec fn loss_in_level(a: Run, b: Run, parts: Int, column: Int, level: Int, end: Int) -> Int {
  if end <= 0 { return 0 }
  earlier = loss_in_level(a, b, parts, column, level, end - 1)
  if not a.has_block(column, end, level) { return earlier }
  earlier + weight(a.plan, parts, end - 1) * difference(a, b, column, end - (1 << level), end).abs()
}

// Whether these periods all have the same levels, and begin with the first period that has them.
spec fn is_stage(plan: Plan, start: Int, end: Int) -> Bool {
  0 <= start <= end <= Int.max_value()
    and end <= 1 << plan.levels_at(start)
    and (start == 0 or start == 1 << (plan.levels_at(start) - 1))
}

proof fn shares_are_within_epsilon(a: Run, b: Run, plan: Plan, parts: Int) {
  require a.plan.extends(plan) and differ_by_shares(a, b) and all_shares(a, b) <= plan.cap
  require parts >= 1
  claim is_within_epsilon(a, b, plan, parts)

  trees_move_by_their_shares(a, b, parts, plan.columns())
}

proof fn trees_move_by_their_shares(a: Run, b: Run, parts: Int, columns: Int) {
  require differ_by_shares(a, b) and parts >= 1 and 0 <= columns <= a.plan.columns()
  claim loss_in_trees(a, b, parts, columns)
    <= allowance(a.plan, parts) * difference_in_columns(a, b, columns, 0, longest_horizon)

  if columns > 0 {
    trees_move_by_their_shares(a, b, parts, columns - 1)
    stages_add_up(a, b, parts, columns - 1, a.closed())
  }
}

// A stage with more levels has as much more noise, so a unit of the cap costs the same in each.
proof fn stages_add_up(a: Run, b: Run, parts: Int, column: Int, end: Int) {
  require differ_by_shares(a, b) and parts >= 1 and 0 <= end <= a.closed()
  decreases end
  claim loss_in_levels(a, b, parts, column, max_levels, end)
    <= allowance(a.plan, parts) * difference(a, b, column, 0, end)

  if end > 0 {
    levels = a.plan.levels_at(end - 1)
    start = if levels == a.plan.first_levels() { 0 } else { 1 << (levels - 1) }
    prove start < end and a.plan.levels_at(start) == levels
    stages_add_up(a, b, parts, column, start)
    levels_move_by_the_share(a, b, parts, column, max_levels, start, end)
    weight_fits(a.plan, parts, start)
    ranges_join(a, column, 0, start, end)
    ranges_join(b, column, 0, start, end)
    prove difference(a, b, column, start, end) >= 0
  }
}

proof fn weight_fits(plan: Plan, parts: Int, period: Int) {
  require parts >= 1 and 0 <= period <= Int.max_value()
  claim weight(plan, parts, period) * plan.levels_at(period) <= allowance(plan, parts)
}

proof fn levels_move_by_the_share(
  a: Run,
  b: Run,
  parts: Int,
  column: Int,
  levels: Int,
  start: Int,
  end: Int,
) {
  require differ_by_shares(a, b) and parts >= 1 and 0 <= levels <= max_levels
  require is_stage(a.plan, start, end)
  claim loss_in_levels(a, b, parts, column, levels, end)
      - loss_in_levels(a, b, parts, column, levels, start)
    <= weight(a.plan, parts, start) * difference(a, b, column, start, end)
      * min(levels, a.plan.levels_at(start))

  if levels > 0 {
    levels_move_by_the_share(a, b, parts, column, levels - 1, start, end)
    level_moves_once(a, b, parts, column, levels - 1, start, end)
    if levels <= a.plan.levels_at(start) {
      spanned = end - end % (1 << (levels - 1))
      prove start % (1 << (levels - 1)) == 0
      ranges_join(a, column, start, spanned, end)
      ranges_join(b, column, start, spanned, end)
      prove difference(a, b, column, spanned, end) >= 0
    }
  }
}

// The blocks of one level don't overlap, so together they move no further than the range they span.
proof fn level_moves_once(
  a: Run,
  b: Run,
  parts: Int,
  column: Int,
  level: Int,
  start: Int,
  end: Int,
) {
  require differ_by_shares(a, b)
    and parts >= 1
    and 0 <= level < max_levels
    and is_stage(a.plan, start, end)
  decreases end
  claim loss_in_level(a, b, parts, column, level, end)
      - loss_in_level(a, b, parts, column, level, start)
    <= if level < a.plan.levels_at(start) {
      weight(a.plan, parts, start) * difference(a, b, column, start, end - end % (1 << level))
    } else {
      0
    }

  if end > start {
    level_moves_once(a, b, parts, column, level, start, end - 1)
    prove a.plan.levels_at(end - 1) == a.plan.levels_at(start)
    prove weight(a.plan, parts, end - 1) == weight(a.plan, parts, start) >= 0

    // A block that ends here carries on from where the last one ended, in both runs.
    if level < a.plan.levels_at(start) and end % (1 << level) == 0 {
      prove start % (1 << level) == 0
      ranges_join(a, column, start, end - (1 << level), end)
      ranges_join(b, column, start, end - (1 << level), end)
      prove end - 1 - (end - 1) % (1 << level) == end - (1 << level)
      prove difference(a, b, column, end - (1 << level), end) >= 0
      prove difference(a, b, column, start, end)
        == difference(a, b, column, start, end - (1 << level))
          + difference(a, b, column, end - (1 << level), end)
    } else {
      prove not a.has_block(column, end, level)
      prove if end % (1 << level) != 0 {
        end - 1 - (end - 1) % (1 << level) == end - end % (1 << level)
      }
    }
  }
}

proof fn ranges_join(run: Run, column: Int, start: Int, middle: Int, end: Int) {
  require start <= middle <= end
  claim run.counted_over(column, start, end)
    == run.counted_over(column, start, middle) + run.counted_over(column, middle, end)
}
