// Laws about whole runs. Each is a function that makes the real calls, and users can't import them.

import ./blocks
import ./noise
import ./totals { Plan, Refusal, Run }

pub data Contribution { contributor: Text, period: Int, amount: Int }
pub type Call = add(Contribution) | close(Int)

// With and without one person, the exact total of any range differs by no more than the cap.
pub fn with_and_without(
  plan: Plan,
  person: Text,
  calls: [Call],
  start: Int,
  end: Int,
) -> ProofOnly<Bool> fails Refusal {
  claim if succeeds { result } else { fails :not_random }

  (full, without) = run_both(plan, person, calls)
  proof_only(
    0 <= full.counted_over(0, start, end) - without.counted_over(0, start, end) <= plan.cap
  )
}

// With and without one person, the differences in all of the tree's blocks add up to no more than
// epsilon times the noise's scale. That's the condition under which Laplace noise hides them.
pub fn scale_hides_one_person(plan: Plan, person: Text, calls: [Call]) -> ProofOnly<Bool>
    fails Refusal {
  claim if succeeds { result } else { fails :not_random }

  (full, without) = run_both(plan, person, calls)
  scale = plan.noise_scale()
  proof levels_move_by_the_cap(full, without, 63)

  // This is moved <= epsilon * scale, with the fractions multiplied out.
  spec moved = moved_in_tree(full, without)
  proof_only(moved * scale.denominator * 1_000_000 <= plan.epsilon.units * scale.numerator)
}

// Makes the same calls on two runs, but leaves all of one person's contributions out of the second.
fn run_both(plan: Plan, person: Text, calls: [Call]) -> (Run, Run) fails Refusal {
  claim succeeds or fails :not_random
  claim if succeeds {
    result.0.plan == plan
      and result.0.closed() == result.1.closed()
      and differ_within(result.0, result.1, plan.cap)
  }

  var full = Run.new(plan), without = Run.new(plan)
  for call in calls {
    invariant full.plan == plan and without.plan == plan and full.closed() == without.closed()
    invariant every other: Text {
      other == person or full.spent_by(other) == without.spent_by(other)
    }

    invariant differ_within(full, without, full.spent_by(person))

    spec full_before = full
    spec without_before = without
    match call {
      :add(Contribution { contributor, period, amount }) => {
        _ = full.add(contributor, period, amount) catch _ { continue }
        if contributor != person { _ = without.add(contributor, period, amount) }
        proof totals_follow_periods(full, full_before, period)
        proof totals_follow_periods(without, without_before, period)
      }
      :close(period) => {
        full.close(period, random_bits) catch _ { continue }
        without.close(period, random_bits)
        proof totals_follow_periods(full, full_before, period)
        proof totals_follow_periods(without, without_before, period)
      }
    }
  }

  (full, without)
}

// Asks about a range, makes any other calls, and asks again. The answer is still there, unchanged.
pub fn ask_twice(edit run: Run, calls: [Call], start: Int, end: Int) -> ProofOnly<Bool>
    fails Refusal {
  claim if 0 <= start <= end <= (old run).closed() { succeeds and result }

  first = run.estimate(start, end)
  for call in calls {
    // An add touches no noisy block, and a close only makes new ones.
    invariant range_list(0, run.plan.columns()).sum(column => run.noisy_over(column, start, end))
      == first.total

    match call {
      :add(Contribution { contributor, period, amount }) => {
        _ = run.add(contributor, period, amount) catch _ { continue }
      }
      :close(period) => run.close(period, random_bits) catch _ { continue }
    }
  }

  second = run.estimate(start, end)
  proof_only(identical(first, second))
}

// In any period, each word that the sampler reads is the caller's latest, unchanged. And the
// caller is asked once for each, so no word is used twice or passed over.
pub fn close_with_callers_bits(edit run: Run, period: Int) fails Refusal {
  claim before noise.note_word(word) { last random_bits returned (word) }
  claim before noise.note_word(_) {
    after noise.note_word returned _ { random_bits called }
  }

  claim before random_bits {
    after random_bits returned _ { noise.note_word called }
  }

  claim never uses noise.note_word except [noise.next_word]

  run.close(period, random_bits)
}

// A restart changes nothing, so the laws above hold across one too.
pub fn save_and_restore(run: Run) -> ProofOnly<Bool> fails Refusal {
  claim succeeds and result

  restored = Run.restore(run.save())
  proof_only(identical(restored, run))
}

spec fn difference(a: Run, b: Run, start: Int, end: Int) -> Int {
  a.counted_over(0, start, end) - b.counted_over(0, start, end)
}

spec fn differ_within(a: Run, b: Run, most: Int) -> Bool {
  every start: Int {
    every end: Int { 0 <= difference(a, b, start, end) <= most }
  }
}

// Adds up how far apart two runs' exact totals are, over every block that has been given noise.
spec fn moved_in_tree(a: Run, b: Run) -> Int { moved_in_levels(a, b, 63) }

spec fn moved_in_levels(a: Run, b: Run, levels: Int) -> Int {
  if levels <= 0 { return 0 }
  moved_in_levels(a, b, levels - 1) + moved_in_level(a, b, levels - 1, a.closed())
}

spec fn moved_in_level(a: Run, b: Run, level: Int, end: Int) -> Int {
  if end <= 0 { return 0 }
  earlier = moved_in_level(a, b, level, end - 1)
  if not a.has_block(end, level) { return earlier }
  earlier + difference(a, b, end - (1 << level), end).abs()
}

proof fn levels_move_by_the_cap(a: Run, b: Run, levels: Int) {
  require differ_within(a, b, a.plan.cap) and 0 <= levels <= 63
  claim moved_in_levels(a, b, levels)
    <= a.plan.cap * min(levels, blocks.level_count(a.plan.periods))

  if levels > 0 {
    levels_move_by_the_cap(a, b, levels - 1)
    level_moves_once(a, b, levels - 1, a.closed())
  }
}

// The blocks of one level don't overlap, so together they move no further than the range they span.
proof fn level_moves_once(a: Run, b: Run, level: Int, end: Int) {
  require differ_within(a, b, a.plan.cap) and 0 <= level <= 62 and 0 <= end <= a.closed()
  decreases end
  claim moved_in_level(a, b, level, end) <= difference(a, b, 0, end - end % (1 << level))

  if end > 0 {
    level_moves_once(a, b, level, end - 1)

    // A block that ends here carries on from where the last one ended, in both runs.
    if end % (1 << level) == 0 {
      ranges_join(a, end - (1 << level), end)
      ranges_join(b, end - (1 << level), end)
    }
  }
}

proof fn ranges_join(run: Run, middle: Int, end: Int) {
  require 0 <= middle <= end
  claim run.counted_over(0, 0, end)
    == run.counted_over(0, 0, middle) + run.counted_over(0, middle, end)
}

// If two runs differ in just one period, so do their totals over the ranges that have it.
proof fn totals_follow_periods(a: Run, b: Run, period: Int) {
  require every other: Int {
    other == period or a.counted_in(0, other) == b.counted_in(0, other)
  }

  claim every start: Int {
    every end: Int {
      difference(a, b, start, end)
        == if start <= period < end { a.counted_in(0, period) - b.counted_in(0, period) } else { 0 }
    }
  }
}

// The proofs know nothing about what this returns, so they hold for any bits.
fn random_bits() -> u64 { Random.bytes(8).load_le64(0) }
