// Laws about whole runs. Each is a function that makes the real calls, and users can't import them.

import ./totals { Plan, Refusal, Run }

pub data Contribution { contributor: Text, period: Int, amount: Int }
pub type Call = add(Contribution) | close(Int)

// Makes the same calls on two runs, but leaves all of one person's contributions out of the second.
// Their exact totals then differ by no more than the cap, over any range of periods.
pub fn with_and_without(
  plan: Plan,
  person: Text,
  calls: [Call],
  start: Int,
  end: Int,
) -> ProofOnly<Bool> fails Refusal {
  claim if succeeds { result } else { fails :not_random }

  var full = Run.new(plan), without = Run.new(plan)
  for call in calls {
    invariant full.plan == plan and without.plan == plan and full.closed() == without.closed()
    invariant every other: Text {
      other == person or full.spent_by(other) == without.spent_by(other)
    }

    invariant 0
      <= full.counted_over(start, end) - without.counted_over(start, end)
      <= full.spent_by(person)

    spec full_before = full
    spec without_before = without
    match call {
      :add(Contribution { contributor, period, amount }) => {
        _ = full.add(contributor, period, amount) catch _ { continue }
        if contributor != person { _ = without.add(contributor, period, amount) }
        proof totals_follow_periods(full, full_before, period, start, end)
        proof totals_follow_periods(without, without_before, period, start, end)
      }
      :close(period) => {
        full.close(period, random_bits) catch _ { continue }
        without.close(period, random_bits)
        proof totals_follow_periods(full, full_before, period, start, end)
        proof totals_follow_periods(without, without_before, period, start, end)
      }
    }
  }

  proof_only(0 <= full.counted_over(start, end) - without.counted_over(start, end) <= plan.cap)
}

// Asks about a range, makes any other calls, and asks again. The answer is still there, unchanged.
pub fn ask_twice(edit run: Run, calls: [Call], start: Int, end: Int) -> ProofOnly<Bool>
    fails Refusal {
  claim if 0 <= start <= end <= (old run).closed() { succeeds and result }

  first = run.estimate(start, end)
  for call in calls {
    // An add touches no noisy block, and a close only makes new ones.
    invariant run.noisy_over(start, end) == first.total

    match call {
      :add(Contribution { contributor, period, amount }) => {
        _ = run.add(contributor, period, amount) catch _ { continue }
      }
      :close(period) => run.close(period, random_bits) catch _ { continue }
    }
  }

  second = run.estimate(start, end)
  proof_only(identical(first, second))
}

// A restart changes nothing, so the laws above hold across one too.
pub fn save_and_restore(run: Run) -> ProofOnly<Bool> fails Refusal {
  claim succeeds and result

  restored = Run.restore(run.save())
  proof_only(identical(restored, run))
}

// If two runs differ in just one period, so do their totals over the ranges that have it.
proof fn totals_follow_periods(a: Run, b: Run, period: Int, start: Int, end: Int) {
  require every other: Int {
    other == period or a.counted_in(other) == b.counted_in(other)
  }

  claim a.counted_over(start, end) - b.counted_over(start, end)
    == if start <= period < end { a.counted_in(period) - b.counted_in(period) } else { 0 }
}

// The proofs know nothing about what this returns, so they hold for any bits.
fn random_bits() -> u64 { Random.bytes(8).load_le64(0) }
